// These tests run the real main on a simulated machine, whose clock starts at 09:00 on 2027-03-01.
import exec { Script }
import server/scenarios {
  CommandResult, HostProcess, becomes_true, main_host, read_file, remove_file, run_command,
  start_command, wait, write_file,
}

with scenarios

const folders = "--library lists --archive archive --rack rack --slots 3 --records records"
const until_ten_past = "{folders} --pickup 09:01:10 --margin 1m"
const all_day = "{folders} --pickup 15:00"

const books_csv = """
  id,title,series,volume,bytes,file
  s1,Ebb,Sea,1,4,s1.mp3
  s2,Flow,Sea,2,4,s2.mp3
  s3,Calm,Sea,3,4,s3.mp3
  x,Poems,,,4,x.mp3
  """

// `wishes` has a word such as ann,s1 for each wish. Ann may have three cartridges a day, and Bo
// one.
fn with_library(wishes: Str, story: fn()) {
  scenarios.run(main, autostart: false, () => {
    Exec.register("dd", Script {})
    write_file("lists/books.csv", books_csv)
    write_file("lists/readers.csv", "id,name,address,cartridges\nann,Ann,Elm St,3\nbo,Bo,Oak St,1")
    write_file("lists/wishes.csv", "reader,book\n{wishes.replace(" ", "\n")}")
    write_file("lists/history.csv", "reader,book")
    write_file("rack/README", "")
    for id in ["s1", "s2", "s3", "x"] { write_file("archive/{id}.mp3", id.pad_end(4, '.')) }
    story()
  })
}

// Every book has 4 bytes.
fn insert(slot: Int, serial: Str, room_in_books: Int = 1) {
  tag = "\{\"serial\":\"{serial}\",\"capacity\":{room_in_books * 4}}"
  write_file("rack/{slot}/cartridge.json", tag)
}

fn move(from: Path, to: Path) {
  main_host().run_function(() => io.rename(from, to) catch e { panic("{e}") })
}

fn files_in(folder: Path) -> Text {
  main_host().run_function(() => io.list_names(folder).join(" ") catch e { "{e}" })
}

fn hears(loader: HostProcess, message: Str) -> Bool {
  becomes_true(5s, () => loader.stderr().contains(message))
}

fn stop(loader: HostProcess) {
  loader.signal(:term)
  expect loader.wait_for_exit(5s) == 143
}

test "a cartridge is erased, loaded and labeled" {
  with_library("bo,s2 bo,x bo,s1", () => {
    insert(2, "A", room_in_books: 2)
    write_file("rack/2/0001-old.mp3", "old")
    label = "Bo\nOak St\n\nLabel 1, 2027-03-01\nCartridge A, slot 2\n"
      + "1. Ebb, volume 1 [s1]\n2. Flow, volume 2 [s2]\n"
    expect run_command(until_ten_past) == CommandResult {
      stdout: "{label}\u{c}Still waiting on 2027-03-01: 0 readers\n\u{c}",
      stderr: "slot 2: loading A with 2 books for bo\nslot 2: A is ready to mail, with label 1\n",
    }

    expect files_in("rack/2") == "0001-s1.mp3 0002-s2.mp3 cartridge.json"
    expect read_file("rack/2/0002-s2.mp3") == "s2.." and read_file("records/labels/1.txt") == label
    expect read_file("records/cache/s1.mp3") is none
  })
}

test "a run that can't start says why, and touches no cartridge" {
  with_library("cy,x", () => {
    insert(1, "A")
    expect run_command(all_day) == CommandResult {
      exit_code: 1,
      stderr: "loader: wishes.csv: line 2: there's no reader cy\n",
    }

    expect run_command("{folders} --pickup 25:00").exit_code == 2

    write_file("lists/wishes.csv", "reader,book\nbo,x")
    expect run_command(all_day.replace("--records records", "--records rack/1")).stderr
      == "loader: \"rack/1\" can't be in rack, which gets erased\n"
    expect files_in("rack/1") == "cartridge.json"
  })
}

test "two runs never share a rack or a ledger" {
  with_library("bo,x", () => {
    write_file("other/README", "")
    first = start_command(all_day)
    wait(1s)
    for own in ["--rack rack", "--records records"] {
      second = run_command(all_day.replace(own, "{own.cut(' ').0} other"))
      expect second.exit_code == 1 and second.stderr.contains("another loader is using")
    }

    stop(first)
  })
}

test "the waiting list says what each reader is waiting for" {
  with_library("ann,s3 bo,x", () => {
    list = "Still waiting on 2027-03-01: 2 readers\n"
      + "Ann [ann]: Calm, volume 3 [s3] has to wait for Ebb, volume 1 [s1]\n"
      + "Bo [bo]: no cartridge was ready in time\n"
    expect run_command(until_ten_past) == CommandResult { stdout: "{list}\u{c}" }
    expect read_file("records/waiting-2027-03-01.txt") == list

    // A run that starts too late only prints.
    insert(1, "A")
    expect run_command("{folders} --pickup 08:00") == CommandResult {
      stdout: "{list}\u{c}",
      stderr: "it's too close to pickup to load anything\n",
    }
  })
}
