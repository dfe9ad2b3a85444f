// One slot's work: loading each cartridge that's put in it, while watching for it to be pulled.
import io
import tasks
import ./cache
import ./clerk { Paperwork }
import ./day { Cartridge, Load, PutBack }
import ./desk { Desk, plan_changed }
import ./rack { Contents }

const look_every = 500ms

pub data Slot { number: Int, folder: Path, cache_folder: Path }

// How the work on a slot's contents ended.
type Outcome =
  | settled      // There's nothing more to do until they're swapped.
  | interrupted  // A load was under way.
  | was_idle

type Step = load(Load) | keep_for_mail(label: Int)

// Runs until it's canceled.
pub fn Slot.tend(self) {
  claim never uses files except [rack.look, rack.holds_only, rack.fill]

  while rack.look(@folder) is some(contents) {
    @note_departures(contents)
    (outcome, has_changed) = tasks.race(() => @serve(contents), () => @wait_for_change(contents))
    match outcome {
      :settled => if not has_changed { _ = @wait_for_change(contents) }
      :interrupted => if contents is :cartridge(cartridge) {
        what = if tasks.is_canceled() { "wasn't finished in time" } else { "was pulled out early" }
        @say("{cartridge.serial} {what}; don't mail it")
      }
      :was_idle => {}
    }
  }
}

fn Slot.say(self, message: Str) { io.print_error("slot {@number}: {message}") }

// Returns false if it's canceled first.
fn Slot.wait_for_change(self, contents: Contents) -> Bool {
  while tasks.sleep(look_every) is :woke {
    now = rack.look(@folder) else break
    if now != contents { return true }

    // A cartridge may have been pulled before its label was out.
    @note_departures(contents)
  }

  false
}

fn Slot.note_departures(self, contents: Contents) {
  // Only a slot that's plainly empty, or plainly holds a cartridge, counts as seen.
  claim before Desk.see(slot, seen) {
    slot == @number and match contents {
      :empty => seen is none
      :cartridge(cartridge) => seen == cartridge.serial
      :unreadable(_) => false
    }
  }

  claim before Paperwork.add(job) {
    job is :note_left_slot(serial) and any Desk.see returned left { left.has(serial) }
  }

  in_slot: Text? = match contents {
    :empty => none
    :cartridge(cartridge) => cartridge.serial
    :unreadable(_) => return  // The labeled cartridge may still be there.
  }

  for serial in Desk.see(@number, in_slot) { Paperwork.add(:note_left_slot(serial)) }
}

fn Slot.serve(self, contents: Contents) -> Outcome {
  // A cartridge is only filled with the load that the plan has just chosen for it.
  claim before rack.fill(_, _, filled) {
    last Desk.start_load(_, offered) returned some(chosen)
      and chosen == filled
      and contents == :cartridge(offered)
  }

  match contents {
    :empty => {}
    :unreadable(problem) => @say("can't use this cartridge: {problem}")
    :cartridge(cartridge) => loop {
      match @wait_for_step(cartridge) else return :was_idle {
        :load(load) => if @carry_out(cartridge, load) is some(outcome) { return outcome }
        :keep_for_mail(label) => {
          @keep_for_mail(cartridge, label)
          break
        }
      }
    }
  }

  :settled
}

// A tag can be copied, so the serial alone doesn't show that this is the labeled cartridge.
fn Slot.keep_for_mail(self, cartridge: Cartridge, label: Int) {
  serial = cartridge.serial
  is_as_labeled = rack.holds_only(@folder, Desk.books_on(serial)) catch e {
    @note_put_back(serial, label)  // It may well be the labeled one.
    return @say("{serial} has label {label}, but can't be checked, so put it in again: {e}")
  }

  if not is_as_labeled {
    return @say("{serial} has the serial on label {label}, but not its books; don't mail it")
  }

  @note_put_back(serial, label)
  @say("{serial} already has label {label}; mail it")
}

// If the ledger's last word were that it had left, tomorrow's run would erase it.
fn Slot.note_put_back(self, serial: Str, label: Int) {
  claim before Paperwork.add(job) { job is :note_put_back(_) }

  back = PutBack { serial, label, slot: @number }
  if Desk.mark_put_back(back) { Paperwork.add(:note_put_back(back)) }
}

// Returns none if it's canceled.
fn Slot.wait_for_step(self, cartridge: Cartridge) -> Step? {
  if tasks.is_canceled() { return none }
  if @next_step(cartridge) is some(step) { return step }

  @say("nothing to put on {cartridge.serial} for now")
  :ok(step) = plan_changed.wait_for_item(() => @next_step(cartridge)) else return none
  step
}

fn Slot.next_step(self, cartridge: Cartridge) -> Step? {
  if Desk.label_on(cartridge.serial) is some(label) { return :keep_for_mail(label) }
  :load(try Desk.start_load(@number, cartridge))
}

// Returns none if a book couldn't be fetched, so that the cartridge needs another load.
fn Slot.carry_out(self, cartridge: Cartridge, load: Load) -> Outcome? {
  // No reader's books stay reserved: the load either goes for its label or is given up.
  claim Paperwork.add.calls.size + Desk.give_up.calls.size == 1
  claim before Desk.give_up(given_up, _) { given_up == load }
  claim before Paperwork.add(job) { job is :label(verified) and verified.contents() == load }

  // Once it's given up, another slot may load that cartridge and have it labeled.
  claim before rack.fill(_, _, _) { Desk.give_up never called }

  @say("loading {load.serial} with {load.books.size.with_noun("book", "books")} for {load.reader}")
  missing = cache.obtain(load.books) else {
    give_up(load, copy_failed: false)
    return :interrupted
  }

  if not missing.is_empty() {
    for book in missing { Desk.mark_unavailable(book.id) }
    give_up(load, copy_failed: false)
    return none
  }

  verified = rack.fill(@folder, @cache_folder, load) catch e {
    // A copy can fail from being pulled before the next look would have shown it.
    is_still_there = rack.look(@folder) == :cartridge(cartridge)
    give_up(load, copy_failed: is_still_there)
    if not is_still_there { return :interrupted }

    @say("{load.serial} failed, so set it aside: {e}")
    return :settled
  }

  Paperwork.add(:label(verified))
  :settled
}

fn give_up(load: Load, copy_failed: Bool) {
  Desk.give_up(load, copy_failed)
  plan_changed.wake_all()
}
