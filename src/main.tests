// These tests run the real main on a simulated machine, whose clock starts at 09:00 on 2027-03-01.
import exec { Script }
import server/scenarios {
  CommandResult, HostProcess, becomes_true, main_host, move_clock, power_loss, read_file,
  remove_file, run_command, set_disk_fault, start_command, wait, write_file,
}

with scenarios

const folders = "--library lists --archive archive --rack rack --slots 4 --records records"
const until_ten_past = "{folders} --pickup 09:01:10 --margin 1m"
const all_day = "{folders} --pickup 15:00"

const books_csv = """
  id,title,series,volume,bytes,file
  s1,Ebb,Sea,1,4,s1.mp3
  s2,Flow,Sea,2,4,s2.mp3
  s3,Calm,Sea,3,4,s3.mp3
  x,Poems,,,4,x.mp3
  """

// `wishes` has a word such as ann,s1 for each wish. Ann may have three cartridges a day, and Bo
// one.
fn with_library(wishes: Str, story: fn()) {
  scenarios.run(main, autostart: false, () => {
    Exec.register("dd", Script {})
    write_file("lists/books.csv", books_csv)
    write_file("lists/readers.csv", "id,name,address,cartridges\nann,Ann,Elm St,3\nbo,Bo,Oak St,1")
    write_file("lists/wishes.csv", "reader,book\n{wishes.replace(" ", "\n")}")
    write_file("lists/history.csv", "reader,book")
    write_file("rack/README", "")
    for id in ["s1", "s2", "s3", "x"] { write_file("archive/{id}.mp3", id.pad_end(4, '.')) }
    story()
  })
}

// Every book has 4 bytes.
fn insert(slot: Int, serial: Str, room_in_books: Int = 1) {
  tag = "\{\"serial\":\"{serial}\",\"capacity\":{room_in_books * 4}}"
  write_file("rack/{slot}/cartridge.json", tag)
}

fn move(from: Path, to: Path) {
  main_host().run_function(() => io.rename(from, to) catch e { panic("{e}") })
}

fn files_in(folder: Path) -> Text {
  main_host().run_function(() => io.list_names(folder).join(" ") catch e { "{e}" })
}

fn hears(loader: HostProcess, message: Str) -> Bool {
  becomes_true(5s, () => loader.stderr().contains(message))
}

fn stop(loader: HostProcess) {
  loader.signal(:term)
  expect loader.wait_for_exit(5s) == 143
}

test "a cartridge is erased, loaded and labeled" {
  with_library("bo,s2 bo,x bo,s1", () => {
    insert(2, "A", room_in_books: 2)
    write_file("rack/2/0001-old.mp3", "old")
    label = "Bo\nOak St\n\nLabel 1, 2027-03-01\nCartridge A, slot 2\n"
      + "1. Ebb, volume 1 [s1]\n2. Flow, volume 2 [s2]\n"
    expect run_command(until_ten_past) == CommandResult {
      stdout: "{label}\u{c}Still waiting on 2027-03-01: 0 readers\n\u{c}",
      stderr: "slot 2: loading A with 2 books for bo\nslot 2: A is ready to mail, with label 1\n",
    }

    expect files_in("rack/2") == "0001-s1.mp3 0002-s2.mp3 cartridge.json"
    expect read_file("rack/2/0002-s2.mp3") == "s2.." and read_file("records/labels/1.txt") == label
    expect read_file("records/cache/s1.mp3") is none
  })
}

test "a run that can't start says why, and touches no cartridge" {
  with_library("cy,x", () => {
    insert(1, "A")
    expect run_command(all_day) == CommandResult {
      exit_code: 1,
      stderr: "loader: wishes.csv: line 2: there's no reader cy\n",
    }

    expect run_command("{folders} --pickup 25:00").exit_code == 2

    write_file("lists/wishes.csv", "reader,book\nbo,x")
    expect run_command(all_day.replace("--records records", "--records rack/1")).stderr
      == "loader: \"rack/1\" can't be in rack, which gets erased\n"
    expect files_in("rack/1") == "cartridge.json"
  })
}

test "no folder that has to be kept may be in the cache" {
  with_library("bo,x", () => {
    (option, folder) = each(("--rack", "rack"), ("--archive", "archive"), ("--library", "lists"))
    write_file("records/cache/README", "")
    move("./{folder}", "records/cache/inner")
    before = files_in("records/cache/inner")

    refused = run_command(all_day.replace("{option} {folder}", "{option} records/cache/inner"))
    expect refused.exit_code == 1 and refused.stderr.ends_with("which gets erased\n")
    expect files_in("records/cache/inner") == before
  })
}

test "two runs never share a rack or a ledger" {
  with_library("bo,x", () => {
    write_file("other/README", "")
    first = start_command(all_day)
    wait(1s)
    for own in ["--rack rack", "--records records"] {
      second = run_command(all_day.replace(own, "{own.cut(' ').0} other"))
      expect second.exit_code == 1 and second.stderr.contains("another loader is using")
    }

    stop(first)
  })
}

test "the waiting list says what each reader is waiting for" {
  with_library("ann,s3 bo,x", () => {
    list = "Still waiting on 2027-03-01: 2 readers\n"
      + "Ann [ann]: Calm, volume 3 [s3] has to wait for Ebb, volume 1 [s1]\n"
      + "Bo [bo]: no cartridge was ready in time\n"
    expect run_command(until_ten_past) == CommandResult { stdout: "{list}\u{c}" }
    expect read_file("records/waiting-2027-03-01.txt") == list

    // A run that starts too late only prints.
    insert(1, "A")
    expect run_command("{folders} --pickup 08:00") == CommandResult {
      stdout: "{list}\u{c}",
      stderr: "it's too close to pickup to load anything\n",
    }
  })
}

test "a no-break space in a series' name doesn't let a later volume go first" {
  with_library("bo,s2", () => {
    books = books_csv.replace("Sea,1", "The Sea,1").replace("Sea,2", "The\u{a0}Sea,2")
    write_file("lists/books.csv", books)
    insert(1, "A")
    expect run_command(until_ten_past).stdout
      == "Still waiting on 2027-03-01: 1 reader\n"
        + "Bo [bo]: Flow, volume 2 [s2] has to wait for Ebb, volume 1 [s1]\n\u{c}"
  })
}

test "a book whose file has the longest name that's allowed can be sent" {
  with_library("bo,x", () => {
    name = "{"x".repeat(251)}.mp3"
    write_file("lists/books.csv", books_csv.replace("x.mp3", name))
    write_file("archive/{name}", "x...")
    insert(1, "A")
    expect shift_messages().ends_with("A is ready to mail, with label 1\n")
  })
}

// Each book now takes 2 s, between being copied and being read back.
fn slow_down_copies() { Exec.register("dd", Script { steps: [:sleep(2s)] }) }

test "a cartridge that's pulled early gets no label, and is erased when it's put back" {
  with_library("bo,s1 bo,s2 ann,x", () => {
    slow_down_copies()
    insert(1, "first")
    loader = start_command(all_day)
    expect hears(loader, "first is ready")

    insert(2, "A", room_in_books: 2)
    expect becomes_true(5s, () => read_file("rack/2/0002-s2.mp3") is not none)
    move("rack/2", "pulled")
    expect hears(loader, "slot 2: A was pulled out early; don't mail it")
    expect not loader.stdout().contains("Cartridge A")
    stop(loader)
    expect loader.stdout().contains("Bo [bo]: no cartridge was ready in time")

    write_file("lists/wishes.csv", "reader,book\nbo,x")
    move("pulled", "rack/3")
    _ = run_command(until_ten_past)
    expect files_in("rack/3") == "0001-x.mp3 cartridge.json"
  })
}

test "a cartridge that's swapped in between two looks doesn't get the first one's label" {
  with_library("bo,s1", () => {
    Exec.register("dd", Script { steps: [:sleep(200ms)] })
    insert(1, "A")
    loader = start_command(all_day)
    wait(150ms)
    expect Exec.calls.size == 1 and loader.stdout() == ""
    move("rack/1", "pulled")
    insert(1, "B")

    expect hears(loader, "B is ready to mail, with label 1")
    expect loader.stderr().contains("A was pulled out early")
    stop(loader)
  })
}

test "after a failed copy, the next cartridge starts the series again" {
  with_library("ann,s1 ann,s2", () => {
    slow_down_copies()
    insert(1, "A")
    loader = start_command(all_day)
    expect becomes_true(5s, () => Exec.calls.size == 1)
    insert(2, "B")
    write_file("rack/1/0001-s1.mp3", "s1.!")

    expect hears(loader, "slot 1: A failed, so set it aside: 0001-s1.mp3 read back wrong")
    expect loader.stderr().contains("slot 2: nothing to put on B for now")
    expect hears(loader, "B is ready to mail, with label 1")
    expect files_in("rack/2") == "0001-s1.mp3 cartridge.json"
    stop(loader)
    expect loader.stdout().contains("Ann [ann]: a copy failed")
  })
}

test "slots copy at the same time, and a book is fetched once" {
  with_library("ann,x bo,x", () => {
    slow_down_copies()
    insert(1, "A")
    loader = start_command(all_day)
    expect becomes_true(5s, () => Exec.calls.size == 1)
    remove_file("archive/x.mp3")
    insert(2, "B")

    expect becomes_true(5s, () => Exec.calls.size == 2) and loader.stdout() == ""
    expect hears(loader, "A is ready") and hears(loader, "B is ready")
    stop(loader)
  })
}

test "a volume that can't be fetched holds up its series, until the archive has it again" {
  with_library("ann,s1 ann,s2 ann,x", () => {
    remove_file("archive/s1.mp3")
    for slot in 1..=2 { insert(slot, "C{slot}", room_in_books: 3) }
    loader = start_command(all_day)
    expect hears(loader, "can't fetch book s1") and hears(loader, "with label 1")
    expect loader.stdout().ends_with("\n1. Poems [x]\n\u{c}")

    write_file("archive/s1.mp3", "s1..")
    wait(5m)
    expect hears(loader, "with label 2")
    expect loader.stdout().ends_with("\n1. Ebb, volume 1 [s1]\n2. Flow, volume 2 [s2]\n\u{c}")
    stop(loader)
  })
}

test "a copy that's still going at pickup is stopped, and its reader is listed" {
  with_library("bo,x", () => {
    Exec.register("dd", Script { steps: [:sleep(1h)] })
    insert(1, "A")
    loader = start_command(until_ten_past)
    expect loader.wait_for_exit(15s) == 0
    expect loader.stdout()
      == "Still waiting on 2027-03-01: 1 reader\nBo [bo]: no cartridge was ready in time\n\u{c}"
    expect loader.stderr().ends_with("slot 1: A wasn't finished in time; don't mail it\n")
  })
}

test "a slot or a book that stops answering holds up neither the other slots nor the waiting list" {
  with_library("ann,s1 bo,x", () => {
    slow_down_copies()
    insert(1, "A")
    (hung, after) = each<(Text, Duration)>(("archive/s1.mp3", 0s), ("rack/1", 1s))
    loader = start_command(until_ten_past)
    wait(after)
    set_disk_fault(:stalled(hung))
    insert(2, "B")

    expect loader.wait_for_exit(15s) == 0
    expect loader.stdout()
      == "Bo\nOak St\n\nLabel 1, 2027-03-01\nCartridge B, slot 2\n1. Poems [x]\n\u{c}"
        + "Still waiting on 2027-03-01: 1 reader\nAnn [ann]: no cartridge was ready in time\n\u{c}"
  })
}

test "a labeled cartridge whose tag can't be read isn't taken to have left" {
  with_library("bo,s1 bo,s2", () => {
    insert(1, "A")
    _ = shift_messages()
    write_file("rack/1/cartridge.json", "")
    expect shift_messages().starts_with("slot 1: can't use this cartridge")

    move_clock(24h)
    insert(1, "A")
    expect shift_messages() == "slot 1: A already has label 1; mail it\n"
  })
}

test "the ledger may name a reader who has left, and a book that the catalog has dropped" {
  with_library("bo,x", () => {
    insert(1, "A")
    _ = shift_messages()
    write_file("lists/books.csv", books_csv.replace("x,Poems,,,4,x.mp3", ""))
    write_file("lists/readers.csv", "id,name,address\nann,Ann,Elm St")
    write_file("lists/wishes.csv", "reader,book\nann,s1\nann,x")
    expect shift_messages() == "slot 1: A already has label 1; mail it\n"
  })
}

test "a labeled cartridge is kept until it has left, and reused when it comes back another day" {
  with_library("bo,s1 bo,s2", () => {
    insert(1, "A")
    _ = run_command(until_ten_past)

    // It missed the mail, and stayed in its slot overnight.
    move_clock(24h)
    expect shift_messages() == "slot 1: A already has label 1; mail it\n"
    move("rack/1", "mail")
    _ = shift_messages()
    move("mail", "rack/1")
    expect shift_messages() == "slot 1: A already has label 1; mail it\n"
    expect files_in("rack/1") == "0001-s1.mp3 cartridge.json"

    // It was put back, so it still hasn't been mailed.
    move_clock(24h)
    expect shift_messages() == "slot 1: A already has label 1; mail it\n"
    move("rack/1", "mail")
    _ = shift_messages()

    move_clock(24h)
    move("mail", "rack/1")
    expect shift_messages().contains("A is ready to mail, with label 2")
    expect files_in("rack/1") == "0001-s2.mp3 cartridge.json"
  })
}

test "a labeled cartridge that's reseated or moved, and stays in the rack overnight, is kept" {
  with_library("bo,s1 bo,s2", () => {
    insert(1, "A")
    loader = start_command(all_day)
    expect hears(loader, "A is ready")

    (slot, time_out_of_rack) = each((1, 1s), (2, 1s), (2, 0s))
    move("rack/1", "pulled")
    wait(time_out_of_rack)
    move("pulled", "rack/{slot}")
    expect hears(loader, "slot {slot}: A already has label 1; mail it")
    stop(loader)

    move_clock(24h)
    expect shift_messages() == "slot {slot}: A already has label 1; mail it\n"
    expect files_in("rack/{slot}") == "0001-s1.mp3 cartridge.json"
  })
}

test "a cartridge with a copy of a labeled one's tag isn't taken for it" {
  with_library("bo,s1 bo,s2", () => {
    insert(1, "A")
    loader = start_command(all_day)
    expect hears(loader, "A is ready")
    insert(2, "A")
    wait(1s)
    move("rack/2", "pulled")
    wait(1s)
    stop(loader)
    expect not loader.stderr().contains("; mail it")

    move_clock(24h)
    expect shift_messages() == "slot 1: A already has label 1; mail it\n"
    expect files_in("rack/1") == "0001-s1.mp3 cartridge.json"
  })
}

test "the staff are only told to mail a cartridge that has just what its label lists" {
  first = each<Text?>("s1..", "s1", none)
  second = each<Text?>("s2..", "s2...", none)
  has_extra = each(false, true)
  with_library("bo,s1 bo,s2", () => {
    insert(1, "A", room_in_books: 2)
    _ = shift_messages()
    move("rack/1", "labeled")

    insert(2, "A", room_in_books: 2)
    if first is some(text) { write_file("rack/2/0001-s1.mp3", text) }
    if second is some(text) { write_file("rack/2/0002-s2.mp3", text) }
    if has_extra { write_file("rack/2/0003-x.mp3", "x...") }
    before = files_in("rack/2")

    is_right = first == "s1.." and second == "s2.." and not has_extra
    messages = shift_messages()
    expect messages.contains("; mail it") == is_right
    expect messages.contains("don't mail it") != is_right and files_in("rack/2") == before
  })
}

test "a labeled cartridge that's put back and can't be checked is still kept" {
  with_library("bo,s1 bo,s2", () => {
    insert(1, "A")
    _ = shift_messages()
    move("rack/1", "rack/2")
    set_disk_fault(:stalled("rack/2/0001-s1.mp3"))
    expect shift_messages().starts_with("slot 2: A has label 1, but can't be checked")

    set_disk_fault(:ok)
    move_clock(24h)
    expect shift_messages() == "slot 2: A already has label 1; mail it\n"
  })
}

fn shift_messages() -> Text {
  loader = start_command(all_day)
  wait(2s)
  stop(loader)
  loader.stderr()
}

test "a label that the printer didn't take is printed by the next run" {
  with_library("bo,x", () => {
    insert(1, "A")
    loader = start_command(all_day)
    loader.close_output()
    expect loader.wait_for_exit(5s) == 1

    again = run_command(until_ten_past)
    expect again.stdout.contains("Label 1, 2027-03-01\nCartridge A, slot 1\n1. Poems [x]\n")
    expect not run_command(until_ten_past).stdout.contains("Label")
  })
}

const all_wishes = "ann,s3 ann,x ann,s1 ann,s2 bo,s2 bo,s1"

data Label { name: Text, number: Int, date: Text, serial: Text, books: List<Text> }

// Returns none for a waiting list.
fn read_label(page: Str) -> Label? {
  if not page.contains("\nLabel ") { return none }
  lines = page.lines()
  (number, date) = lines[3].trim_prefix("Label ").cut_text(", ")
  Label {
    name: lines[0],
    number: number.to_int() else panic("a label has a number"),
    date: date else panic("a label has a date"),
    serial: lines[4].cut(',').0.trim_prefix("Cartridge "),
    books: lines[5..].map(line => {
      copy (line.cut('[').1 else panic("each book has an id")).trim_suffix("]")
    }),
  }
}

fn Label.expect_is_on(self, folder: Path) {
  var names = List<Text>()
  for at, id in @books {
    names.push("000{at + 1}-{id}.mp3")
    expect read_file("{folder.display()}/{names[at]}") == id.pad_end(4, '.')
  }

  expect files_in(folder) == "{names.join(" ")} cartridge.json"
}

// Checks everything that was printed against what's on the cartridges, which are in these folders.
// A label may have been printed again after a crash, but only as an exact copy.
fn expect_right_mail(printed: Str, folders_by_serial: Map<Text, Path>) {
  var pages = Set<Text>(), serials = Set<Text>(), mailed = Map<Text, List<Text>>()
  for page in printed.split('\u{c}') {
    label = read_label(page) else continue
    if not pages.add(page) { continue }
    expect label.number == pages.size and serials.add(label.serial)
    label.expect_is_on(folders_by_serial[label.serial])
    mailed.get_or_insert(label.name, []).extend(label.books)
  }

  expect mailed["Ann"].filter(id => id != "x").join(" ") == "s1 s2 s3" and mailed["Ann"].size == 4
  expect mailed["Bo"].join(" ") == "s1 s2"
}

type Three = Int where 1 <= it <= 3
type Tenths = Int where 0 <= it <= 12
type Move = insert(slot: Three, cartridge: Three) | pull(slot: Three) | restart
type Moves = List<(Move, Tenths)> where it.size <= 12

test "however the staff swap cartridges, every label is right and every series is in order" (
  moves: Moves,
) {
  set_time_limit(120s)
  with_library(all_wishes, () => {
    Exec.register("dd", Script { steps: [:sleep(300ms)] })
    var places = Map<Text, Path>(), in_slot = Map<Int, Text>(), printed = ""
    for number in 1..=3 {
      insert(1, "C{number}", room_in_books: 2)
      places["C{number}"] = "./C{number}"
      move("rack/1", "./C{number}")
    }

    var loader = start_command(all_day)
    for (step, pause) in moves {
      match step {
        :insert(slot, number) => {
          serial = "C{number}"
          if in_slot.has(slot) or in_slot.values().has(serial) { continue }
          move("./{serial}", "rack/{slot}")
          in_slot[slot] = serial
        }
        :pull(slot) => if in_slot.swap_remove(slot) is some(serial) {
          move("rack/{slot}", "./{serial}")
        }
        :restart => {
          loader.signal(:kill)
          _ = loader.wait_for_exit(1s)
          printed += loader.stdout()
          loader = start_command(all_day)
        }
      }

      wait(100ms * pause)
    }

    // Fresh cartridges then take whatever is left.
    for slot, serial in in_slot { move("rack/{slot}", "./{serial}") }
    for slot in 1..=3 {
      insert(slot, "F{slot}", room_in_books: 4)
      places["F{slot}"] = "rack/{slot}"
    }

    wait(5s)
    stop(loader)
    expect loader.stdout().ends_with(": 0 readers\n\u{c}")
    expect_right_mail(printed + loader.stdout(), places)
  })
}

test "whatever crashes or fails, the next run finishes the day with the right labels" {
  set_time_limit(120s)
  with_library(all_wishes, () => {
    var places = Map<Text, Path>()
    for slot in 1..=6 {
      insert(slot, "C{slot}", room_in_books: 2)
      places["C{slot}"] = "rack/{slot}"
    }

    first = simulate(() => run_command("{folders} --pickup 09:00:02 --margin 0s"))

    // A failed fetch rightly leaves a cartridge part full, so there's one for each book if need be.
    write_file("lists/readers.csv", "id,name,address,cartridges\nann,Ann,Elm St,4\nbo,Bo,Oak St,2")
    second = start_command(all_day.replace("--slots 4", "--slots 6"))
    wait(2s)
    stop(second)
    expect second.stdout().ends_with(": 0 readers\n\u{c}")
    expect_right_mail(first.stdout + second.stdout(), places)
  })
}

// The tests below last several days. Cy has read s1 before, and nobody may have it all in one day.
data Member { name: Text, id: Text, per_day: Int, series: List<Text> }

const members: List<Member> = [
  Member { name: "Ann", id: "ann", per_day: 2, series: ["s1", "s2", "s3"] },
  Member { name: "Bo", id: "bo", per_day: 1, series: ["s1", "s2", "s3"] },
  Member { name: "Cy", id: "cy", per_day: 1, series: ["s2", "s3"] },
]

fn with_members(story: fn()) {
  with_library("ann,s3 ann,x ann,s1 ann,s2 bo,s1 bo,s2 bo,s3 bo,x cy,s1 cy,s3 cy,s2 cy,x", () => {
    rows = members.map(member => "{member.id},{member.name},Elm St,{member.per_day}")
    write_file("lists/readers.csv", "id,name,address,cartridges\n{rows.join("\n")}")
    write_file("lists/history.csv", "reader,book\ncy,s1")
    story()
  })
}

// What the staff can see for themselves: where the cartridges are, and what has been printed.
type MailRoom {
  day: Int = 1,
  in_slot: Map<Int, Text> = Map(),
  labels: List<Label> = [],
  unmailed: Map<Text, Label> = Map(),  // by serial
  seen_off: List<Label> = [],          // those that were taken out while a run was watching
}

fn MailRoom.today(self) -> Text { "2027-03-{@day.zero_pad(2)}" }

fn MailRoom.place_of(self, serial: Str) -> Path {
  for slot, inserted in @in_slot {
    if inserted == serial { return "rack/{slot}" }
  }

  "./{serial}"
}

fn make_cartridge(serial: Str, room_in_books: Int) {
  insert(9, serial, room_in_books)
  move("rack/9", "./{serial}")
}

fn MailRoom.insert(edit self, slot: Int, serial: Str) {
  if @in_slot.has(slot) or @in_slot.values().has(serial) { return }
  move("./{serial}", "rack/{slot}")
  @in_slot[slot] = serial
}

fn MailRoom.pull(edit self, slot: Int) {
  if @in_slot.swap_remove(slot) is some(serial) { move("rack/{slot}", "./{serial}") }
}

fn MailRoom.pull_all(edit self) {
  for slot in @in_slot.keys() { @pull(slot) }
}

fn MailRoom.books_of(self, member: Member) -> List<Text> {
  @labels.filter(label => label.name == member.name).flat_map(label => label.books)
}

fn MailRoom.labels_for(self, member: Member, date: Str) -> Int {
  @labels.count(label => label.name == member.name and label.date == date)
}

// Takes all that a run printed, and checks the rules against everything so far.
fn MailRoom.check_run(edit self, printed: Str, messages: Str) {
  for page in printed.split('\u{c}') {
    label = read_label(page) else continue
    if @labels.last() == label { continue }  // It was printed again after a crash.
    expect label.number == @labels.size + 1 and not @unmailed.has(label.serial)
    @labels.push(label)
    @unmailed[label.serial] = label
  }

  for serial, label in @unmailed { label.expect_is_on(@place_of(serial)) }
  for label in @seen_off {
    expect not messages.contains("already has label {label.number};")
  }

  for member in members {
    books = @books_of(member)
    volumes = books.filter(id => id != "x")
    expect volumes == member.series.first_items(volumes.size) and books.size - volumes.size <= 1
    for label in @labels { expect @labels_for(member, label.date) <= member.per_day }
  }
}

fn MailRoom.check_waiting_list(self, printed: Str) {
  owed = members.filter(member => {
    @books_of(member).size < member.series.size + 1
      and @labels_for(member, @today()) < member.per_day
  })

  list = printed.cut_text("Still waiting on {@today()}: ").1 else panic("there's no waiting list")
  names = list.trim_suffix("\u{c}").lines()[1..].map(line => copy line.cut(' ').0)
  expect names == owed.map(member => member.name)
}

fn MailRoom.close(edit self, loader: HostProcess) {
  stop(loader)
  @check_run(loader.stdout(), loader.stderr())
  @check_waiting_list(loader.stdout())
}

// The mail takes every labeled cartridge that's out of the rack, and they can be back by morning.
fn MailRoom.collect_mail(edit self, was_watched: Bool) {
  for serial in @unmailed.keys() {
    if @in_slot.values().has(serial) { continue }
    if @unmailed.swap_remove(serial) is some(label) and was_watched { @seen_off.push(label) }
  }
}

fn MailRoom.next_day(edit self) {
  move_clock(24h)
  @day += 1
}

// Three large cartridges have to take whatever is left.
fn MailRoom.expect_last_day_fills_every_wish(edit self) {
  @pull_all()
  for slot in 1..=3 {
    make_cartridge("F{slot}", room_in_books: 4)
    @insert(slot, "F{slot}")
  }

  loader = start_command(all_day)
  wait(3s)
  @close(loader)
  for member in members { expect @books_of(member).size == member.series.size + 1 }
}

type DayMove =
  | insert(slot: Three, cartridge: Three)
  | pull(slot: Three)
  | shift(from: Three, to: Three)
  | kill
  | cut_power

type Evening = mail_in_time | mail_after_closing | miss_the_mail | crash

type DayMoves = List<(DayMove, Tenths)> where it.size <= 5

data Workday { first: Three, moves: DayMoves, evening: Evening }

fn MailRoom.make_moves(edit self, edit loader: HostProcess, moves: DayMoves) {
  for (step, pause) in moves {
    match step {
      :insert(slot, number) => @insert(slot, "C{number}")
      :pull(slot) => @pull(slot)
      :shift(from, to) => if copy @in_slot.get(from) is some(serial) {
        @pull(from)
        wait(100ms * pause)
        @insert(to, serial)
      }
      :kill | :cut_power => {
        if step is :kill { loader.signal(:kill) } else { power_loss() }
        expect loader.wait_for_exit(1s) == 137
        @check_run(loader.stdout(), loader.stderr())
        loader = start_command(all_day)
      }
    }

    wait(100ms * pause)
  }
}

fn MailRoom.work(edit self, plan: Workday) {
  for slot in 1..=2 { @insert(slot, "C{(plan.first + slot) % 3 + 1}") }
  var loader = start_command(all_day)
  wait(200ms * plan.first)
  @make_moves(edit loader, plan.moves)

  // The slots have time to notice the last move.
  wait(1s)
  if plan.evening is :mail_in_time {
    @pull_all()
    wait(1s)
  }

  if plan.evening is :crash {
    power_loss()
    @check_run(loader.stdout(), loader.stderr())
  } else {
    @close(loader)
  }

  @collect_mail(was_watched: true)
  if plan.evening is :mail_after_closing {
    @pull_all()
    @collect_mail(was_watched: false)
  }

  @next_day()
}

test "over several days of swaps, crashes and returns, no labeled cartridge or volume is lost" (
  week: [Workday; 4],
) {
  set_time_limit(120s)
  with_members(() => {
    Exec.register("dd", Script { steps: [:sleep(300ms)] })
    for (serial, room) in [("C1", 1), ("C2", 1), ("C3", 2)] { make_cartridge(serial, room) }

    var room = MailRoom {}
    for plan in week { room.work(plan) }

    room.expect_last_day_fills_every_wish()
  })
}

test "whatever crashes or fails on a later day, series go on and unmailed cartridges are kept" {
  set_time_limit(120s)
  with_members(() => {
    var room = MailRoom {}
    for slot in 1..=2 {
      make_cartridge("C{slot}", room_in_books: 1)
      room.insert(slot, "C{slot}")
    }

    // C1 is mailed, and C2 misses the mail.
    first = start_command(all_day)
    wait(1s)
    room.pull(1)
    wait(1s)
    room.close(first)
    room.collect_mail(was_watched: true)
    room.next_day()

    // C2 is moved, and C1 comes back to take its place.
    room.pull(2)
    room.insert(1, "C2")
    room.insert(2, "C1")
    faulty = simulate(() => run_command("{folders} --pickup 09:00:05 --margin 0s"))
    room.check_run(faulty.stdout, faulty.stderr)

    again = start_command(all_day)
    wait(1s)
    room.close(again)
    expect room.labels.map(label => label.serial).sorted().join(" ") == "C1 C1 C2"
    room.next_day()

    last = start_command(all_day)
    wait(1s)
    room.close(last)
    expect room.labels.size == 3
  })
}

test "a signal that comes during slow paperwork loses no label" {
  with_members(() => {
    var room = MailRoom {}
    for slot in 1..=3 {
      make_cartridge("C{slot}", room_in_books: 1)
      room.insert(slot, "C{slot}")
    }

    Exec.register("dd", Script { steps: [:sleep(1s)] })
    loader = start_command(all_day)
    expect becomes_true(5s, () => Exec.calls.size == 3)
    set_disk_fault(:slow(100ms))
    expect becomes_true(5s, () => read_file("records/ledger.jsonl") != "")

    wait(100ms * each(0..8))
    room.close(loader)
    expect room.labels.size == 3
  })
}

// Makes the moves while three labels are on the way, and mails what's then out of the rack. Those
// cartridges are back the next day, and have to be used again, while the others have to be kept.
fn move_during_slow_paperwork(moves: DayMoves) {
  with_members(() => {
    var room = MailRoom {}
    for slot in 1..=3 {
      make_cartridge("C{slot}", room_in_books: 1)
      room.insert(slot, "C{slot}")
    }

    Exec.register("dd", Script { steps: [:sleep(1s)] })
    var loader = start_command(all_day)
    expect becomes_true(5s, () => Exec.calls.size == 3)
    set_disk_fault(:slow(300ms))
    expect becomes_true(9s, () => read_file("records/ledger.jsonl") != "")
    room.make_moves(edit loader, moves)
    wait(5s)
    set_disk_fault(:ok)
    wait(5s)
    room.close(loader)
    room.collect_mail(was_watched: true)

    room.next_day()
    for slot in 1..=3 {
      for number in 1..=3 { room.insert(slot, "C{number}") }
    }

    (labels, kept) = (room.labels.size, room.unmailed.size)
    again = start_command(all_day)
    wait(3s)
    room.close(again)
    expect room.labels.size - labels == 3 - kept
  })
}

test "a cartridge that's pulled while its label is on the way is seen to leave" {
  move_during_slow_paperwork([(:pull(1), 0), (:pull(2), 0), (:pull(3), 0)])
}

test "however cartridges move during slow paperwork, the ledger ends up agreeing with the rack" (
  moves: DayMoves,
) {
  set_time_limit(120s)
  move_during_slow_paperwork(moves)
}
