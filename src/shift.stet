// One run, from reading the lists to the mail pickup. The slots, the fetchers and the clerk all
// work at once.
import clock
import error
import io
import tasks
import time { Date }
import ./cache { FetchList, Fetches }
import ./clerk { Clerk, Paperwork, Tray }
import ./day { Day }
import ./desk { Desk, plan_changed }
import ./ledger { Entry }
import ./library { Library, Lists }
import ./slots { Slot }

const retry_books_every = 5m

pub data Shift {
  lists: Path,
  archive: Path,
  rack: Path,
  records: Path,
  slots: Int,
  today: Date,
  stop_at: Moment,
}

// A cancel ends the shift early, just as the pickup would.
pub fn Shift.run(self) {
  // An earlier run's labels come before any later volume's, and every run ends with the list.
  claim before Shift.load_until_pickup(_) { Clerk.catch_up returned _ }
  claim if succeeds { Clerk.finish returned _ }

  var plan = Day.new(@read_library(), @today)
  @check_folders()
  _rack_lock = io.lock("{@rack}/", 0s) catch io.Error { reason: :busy, .. } { fail in_use(@rack) }

  io.make_folders("{@records}/labels")
  history = ledger.open("{@records}/ledger.jsonl", entry => {
    replay(edit plan, entry)
  }) catch io.Error { reason: :busy, .. } {
    fail in_use(@records)
  }

  // The archive may have changed since an earlier run left these.
  io.remove_tree(@cache_folder())
  io.make_folders(@cache_folder())

  var office = Clerk { ledger: history, records: @records, today: @today }
  with Desk = take plan, Fetches = FetchList.new(), Paperwork = Tray.new() {
    office.catch_up()
    tasks.cancel_when(() => office.work(), () => @load_until_pickup())
    tasks.uncanceled(forever, () => {
      office.finish()
      io.remove_tree(@cache_folder())
    })
  }
}

fn replay(edit plan: Day, entry: Entry) {
  // A cartridge is kept from its label, or from being put back, until the ledger says that it left
  // on an earlier day.
  claim every serial: Text {
    (plan.label_on(serial) is not none) == match entry {
      :verified(shipment) if shipment.load.serial == serial => true
      :put_back(back) if back.serial == serial => true
      :left_slot(left) if left.serial == serial and left.date < plan.today => false
      else => (old plan).label_on(serial) is not none
    }
  }

  claim if entry is :verified(shipment) {
    any Day.mark_sent(_, sent) returned _ { sent == shipment }
  }

  match entry {
    :verified(shipment) => plan.mark_sent(shipment)
    :left_slot(left) => plan.mark_left(left.serial, left.date)
    :put_back(back) => _ = plan.mark_put_back(back)
    :printed(_) => {}
  }
}

fn in_use(folder: Path) -> error.Error { error.other("another loader is using {folder.display()}") }

fn Shift.cache_folder(self) -> Path { "{@records}/cache" }

fn Shift.read_library(self) -> Library {
  library.parse(Lists {
    books: io.read_text("{@lists}/books.csv"),
    readers: io.read_text("{@lists}/readers.csv"),
    wishes: io.read_text("{@lists}/wishes.csv"),
    history: io.read_text("{@lists}/history.csv"),
  })
}

fn Shift.check_folders(self) {
  _ = io.Folder.open_to_read(@archive)
  for kept in [@lists, @archive, @records] { check_outside(kept, erased: @rack) }
  for kept in [@lists, @archive, @records, @rack] { check_outside(kept, erased: @cache_folder()) }
}

fn check_outside(kept: Path, erased: Path) {
  if io.is_within(kept, erased) {
    fail error.other("{kept.display()} can't be in {erased.display()}, which gets erased")
  }
}

fn Shift.load_until_pickup(self) {
  if Clock.now() >= @stop_at {
    return io.print_error("it's too close to pickup to load anything")
  }

  _ = tasks.race(
    () => { _ = clock.sleep_until(@stop_at, check_every: 1s) },
    () => tasks.each_index(@slots, at => @slot(at + 1).tend()),
    () => cache.run_fetchers(@archive, @cache_folder()),
    retry_books,
  )
}

fn Shift.slot(self, number: Int) -> Slot {
  Slot { number, folder: "{@rack}/{number}", cache_folder: @cache_folder() }
}

// An archive that was down for a while shouldn't cost readers their books for the whole day.
fn retry_books() {
  while tasks.sleep(retry_books_every) is :woke {
    Desk.retry_books()
    plan_changed.wake_all()
  }
}
