import system { FakeDisk }
import ./samples { january, sample_load }

with Fs, Disk, FileInfo, FileControl = FakeDisk.new()

fn shipment(number: Int) -> Shipment {
  Shipment { number, date: january(7), load: sample_load("s1 x") }
}

fn entries() -> List<Entry> {
  [
    :verified(shipment(1)),
    :printed(Printed { number: 1 }),
    :left_slot(LeftSlot { serial: "A", date: january(7) }),
    :put_back(PutBack { serial: "A", label: 1, slot: 2 }),
    :verified(shipment(2)),
  ]
}

fn write(some_entries: [Entry]) {
  var ledger = open("ledger", _ => {})
  for entry in some_entries { ledger.add(entry) }
}

fn replayed() -> List<Entry> {
  var all = List<Entry>()
  _ = open("ledger", entry => all.push(entry))
  all
}

test "the next run sees every entry, and knows which label is still to print" {
  write(entries())
  expect replayed() == entries()
  ledger = open("ledger", _ => {})
  expect ledger.last_number == 2 and ledger.unprinted == [shipment(2)]
}

test "a torn last entry is dropped, and the next one follows the entry before" {
  write(entries())
  size = Fs.files["ledger"].size
  lost = each(1, 2, 3, 100)
  Fs.files["ledger"].truncate(size - lost)

  write([:printed(Printed { number: 9 })])
  kept = if lost == 1 { 5 } else { 4 }  // An entry that only lost its newline is whole.
  expect replayed() == entries()[..kept] + [:printed(Printed { number: 9 })]
}

test "damage that no crash explains stops the run, and the file is kept" {
  text = each("oops\n" + `{"event":"printed","number":1}`, `{"event":"from a later version"}`)
  Fs.files["ledger"] = copy text.bytes
  expect replayed() fails Damaged { line: 1, .. }
  expect Fs.files["ledger"] == text.bytes
}

test "only one run has the ledger open" {
  _first = open("ledger", _ => {})
  expect replayed() fails io.Error { reason: :busy, .. }
}
