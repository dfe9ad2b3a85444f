// The lasting record of what has been sent, with one line of JSON for each event.
import io
import json { Json }
import time { Date }
import ./day { PutBack, Shipment }

// A shipment is recorded before its label is printed, so no label exists that a crash could make
// the program forget.
pub type Entry = verified(Shipment) | printed(Printed) | left_slot(LeftSlot) | put_back(PutBack)
pub data Printed { number: Int }
pub data LeftSlot { serial: Text, date: Date }

pub Entry is Json {
  is_saved = true
  tag = :member("event")
}

pub data Damaged { file: Text, line: Int, problem: Text }

pub Damaged is Shown {
  fn text(self) -> Text { "{@file}: line {@line} is damaged: {@problem}" }
}

pub unique type Ledger {
  log: io.Appender,
  pub readonly last_number: Int = 0,
  pub readonly unprinted: List<Shipment> = [],
}

// Passes each entry so far to `replay`. Fails with `busy` while another run has the ledger open.
pub fn open(path: Path, replay: fn(Entry)) -> Ledger {
  var ledger = Ledger { log: io.open_appender(path, wait: 0s) }
  var lines = io.reader(path), end: Size = 0, line_number = 0
  while lines.read_until('\n') is some(line) {
    line_number += 1
    next = end + line.size + 1

    // A crash can only have torn the last entry, which nothing had been done about yet.
    if next >= ledger.log.size and json.find_error(line, from_request: false) is not none { break }

    entry = json.decode_saved<Entry>(line) catch e {
      fail Damaged { file: path.display(), line: line_number, problem: "{e}" }
    }

    ledger.track(entry)
    replay(entry)
    end = next
  }

  if end > ledger.log.size { ledger.log.add("\n") } else { ledger.log.cut_to(end) }
  ledger.log.sync()
  ledger
}

// The entry is on the disk when this returns.
pub fn Ledger.add(edit self, entry: Entry) {
  claim if succeeds { io.Appender.sync returned _ }

  @log.add("{json.encode(entry)}\n")
  @log.sync()
  @track(entry)
}

fn Ledger.track(edit self, entry: Entry) {
  // A label is owed from when its shipment is recorded until its own number is recorded as printed.
  claim every shipment: Shipment {
    @unprinted.has(shipment) == match entry {
      :verified(added) if added == shipment => true
      :printed(label) if label.number == shipment.number => false
      else => (old @unprinted).has(shipment)
    }
  }

  match entry {
    :verified(shipment) => {
      @last_number = shipment.number
      @unprinted.push(shipment)
    }
    :printed(label) => @unprinted.retain(shipment => shipment.number != label.number)
    :left_slot(_) | :put_back(_) => {}
  }
}
