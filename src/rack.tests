import exec { FakeExec, FakeStreams, Script, Scripts }
import system { FakeDisk }
import ./samples { sample_load }

fn used_cartridge() -> FakeDisk {
  var disk = FakeDisk.new()
  for (path, text) in [
    ("cache/x.mp3", "xxxxx"),
    ("cache/y.mp3", "yyyyyyyyyy"),
    ("slot/cartridge.json", `{"serial":"A","capacity":20}`),
    ("slot/0001-y.mp3", "yy"),
    ("slot/bookmarks/old", ""),
  ] {
    disk.write_file(path, text)
  }

  disk
}

fn with_dd() -> FakeExec {
  var fake = FakeExec.new()
  fake.register("dd", Script {})
  fake
}

with Fs, Disk, FileInfo, FileControl = used_cartridge(),
  Exec, Scripts = with_dd(),
  Net = FakeStreams.new()

test "a slot is empty, unreadable or has a cartridge" {
  expect look("slot") == :cartridge(Cartridge { serial: "A", capacity: 20 })
  expect look("unmounted") == :empty
  io.make_folders("unmounted")
  expect look("unmounted") == :empty
  expect look("cache") is some(:unreadable(_))

  io.save(
    "slot/cartridge.json",
    each("", `{"serial":"A","capacity":-1}`, `{"serial":"","capacity":1}`),
  )
  expect look("slot") is some(:unreadable(_))
}

test "a cartridge ends up with its tag and its books, even if the power then fails" {
  expect fill("slot", "cache", sample_load("y x")).contents() == sample_load("y x")
  Disk.restart(each(0..5))
  expect io.list_names("slot") == ["0001-y.mp3", "0002-x.mp3", "cartridge.json"]
  expect Fs.files["slot/0001-y.mp3"] == "yyyyyyyyyy" and Exec.calls.size == 2
}

test "a cartridge that took another's place isn't touched" {
  expect fill("slot", "cache", sample_load("x", serial: "B")) fails Fault.swapped
  expect Fs.files.has("slot/bookmarks/old")
}

test "reading back notices a wrong byte, a wrong size, a lost file and an extra one" {
  books = sample_load("x").books
  _ = fill("slot", "cache", sample_load("x"))
  cartridge = io.Folder.open_to_edit("slot")
  for damaged in ["xxxxy", "xxxx", "xxxxxx"] {
    cartridge.save("0001-x.mp3", damaged)
    expect read_back(cartridge, "cache", books) fails Fault.differs("0001-x.mp3")
  }

  cartridge.save("0001-x.mp3", "xxxxx")
  if each(true, false) { cartridge.remove("0001-x.mp3") } else { cartridge.save("extra", "") }
  expect read_back(cartridge, "cache", books) fails Fault.wrong_files
}

test "every piece of a long book is compared" {
  var bytes = List.filled(piece_size + 1, u8(7))
  io.save("a", bytes)
  bytes[each(0, piece_size - 1, piece_size)] = 8
  io.save("b", bytes)
  expect is_copy(io.open("a"), io.open("a"), bytes.size)
  expect not is_copy(io.open("b"), io.open("a"), bytes.size)
}

test "a copy that could only be read back from memory isn't verified" {
  Exec.register("dd", Script { code: 1 })
  expect fill("slot", "cache", sample_load("x")) fails exec.RunError { .. }
}

test "it's the cartridge's own files that are dropped from memory" {
  _ = fill("slot", "cache", sample_load("y x"))
  expect Exec.calls.map(words => words.join(" ")) == [
    "dd iflag=nocache count=0 status=none if=./slot/0001-y.mp3",
    "dd iflag=nocache count=0 status=none if=./slot/0002-x.mp3",
  ]
}
