// The one task that writes the ledger and prints. The slots hand it their paperwork, so labels come
// out whole and in order, and pulling a cartridge can't interrupt one.
import io
import tasks
import time { Date }
import ./day { PutBack, Shipment }
import ./desk { Desk, plan_changed }
import ./ledger { Ledger, LeftSlot, Printed }
import ./paper
import ./rack { Verified }

const handed_in = tasks.Notify.new()

pub type Job = label(Verified) | note_left_slot(serial: Text) | note_put_back(PutBack)
pub type Tray { jobs: Deque<Job> }

pub shared port Paperwork = Tray { add, next }

pub fn Tray.new() -> Tray { Tray { jobs: Deque() } }

spec fn Tray.in_order(self) -> [Job] { range_list(0, @jobs.size).map(at => @jobs[at]) }

// The order matters: a cartridge that left and was put back mustn't go on record the other way
// round.
pub fn Tray.add(edit self, take job: Job) {
  claim identical(@in_order(), (old self).in_order() + [old job])

  @jobs.push_back(job)
  handed_in.wake_all()
}

pub fn Tray.next(edit self) -> Job? {
  claim identical((old self).in_order(), if result is some(job) { [job] + @in_order() } else { [] })

  @jobs.pop_front()
}

pub data Clerk { ledger: Ledger, records: Path, today: Date }

// Prints the labels that an earlier run recorded, and may not have printed before it was stopped.
pub fn Clerk.catch_up(edit self) {
  claim before Clerk.print_label(_, printed) { (old @ledger.unprinted).has(printed) }
  claim if succeeds { Clerk.print_label.calls.size == (old @ledger.unprinted).size }

  for shipment in copy @ledger.unprinted {
    @print_label(shipment)
    io.print_error("label {shipment.number} was left from the last run; discard any earlier copy")
  }
}

// Does the paperwork until it's canceled, and never stops partway through a job.
pub fn Clerk.work(edit self) {
  while handed_in.wait_for_item(() => Paperwork.next()) is :ok(job) {
    tasks.uncanceled(forever, () => @handle(job))
  }
}

// Empties the tray and prints the waiting list. The slots have to have stopped.
pub fn Clerk.finish(edit self) {
  // The list is made after the last label, and it's the plan's own list that's printed.
  claim before Desk.waiting_list() {
    last Paperwork.next returned none and Clerk.handle.calls.size == Paperwork.next.calls.size - 1
  }

  claim if succeeds {
    last Desk.waiting_list returned readers
      and last print_page(_, text) returned _
      and text == paper.waiting_list(@today, readers)
  }

  while Paperwork.next() is some(job) { @handle(job) }
  print_page("{@records}/waiting-{@today}.txt", paper.waiting_list(@today, Desk.waiting_list()))
}

fn Clerk.handle(edit self, job: Job) {
  // A cartridge only goes on record as having left if a slot said so, and never under an earlier
  // date, which would free it too soon.
  claim before Ledger.add(_, entry) {
    if entry is :left_slot(left) {
      job is :note_left_slot(serial) and left.serial == serial and left.date == old @today
    }
  }

  claim if succeeds and job is :label(_) { Clerk.ship.calls.size == 1 }
  claim if succeeds and job is :note_put_back(back) {
    any Ledger.add(_, entry) returned _ { entry == :put_back(back) }
  }

  match job {
    :label(verified) => @ship(verified)
    :note_left_slot(serial) => @ledger.add(:left_slot(LeftSlot { serial, date: @today }))
    :note_put_back(back) => @ledger.add(:put_back(back))
  }
}

fn Clerk.ship(edit self, verified: Verified) {
  // The label is for the load that was verified, and is on record before it's printed.
  claim before Clerk.print_label(_, printed) {
    printed.load == verified.contents()
      and printed.date == old @today
      and printed.number == old @ledger.last_number + 1
      and any Ledger.add(_, entry) returned _ { entry == :verified(printed) }
  }

  // Later volumes are only released once this label is out.
  claim before Desk.mark_sent(sent) { Clerk.print_label(shipment: sent) returned _ }

  claim if succeeds { Desk.mark_sent.calls.size == 1 }

  load = verified.contents()
  shipment = Shipment { number: @ledger.last_number + 1, date: @today, load }
  @ledger.add(:verified(shipment))
  @print_label(shipment)

  Desk.mark_sent(shipment)
  plan_changed.wake_all()
  io.print_error("slot {load.slot}: {load.serial} is ready to mail, with label {shipment.number}")
}

fn Clerk.print_label(edit self, shipment: Shipment) {
  claim before print_page(_, text) { text == paper.label(shipment) }

  // If it were on record as printed any sooner, a crash could lose the label.
  claim before Ledger.add(_, entry) {
    entry == :printed(Printed { number: shipment.number }) and print_page returned _
  }

  claim if succeeds { print_page.calls.size == 1 }

  print_page("{@records}/labels/{shipment.number}.txt", paper.label(shipment))
  @ledger.add(:printed(Printed { number: shipment.number }))
}

// The copy is for when the printer jams. A form feed ends the page.
fn print_page(copy_path: Path, text: Str) {
  claim if succeeds { io.write_stdout returned _ }

  io.save(copy_path, text)
  io.write_stdout("{text}\u{c}")
}
