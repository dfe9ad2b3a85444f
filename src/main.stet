// loader --library DIR --archive DIR --rack DIR --slots N --records DIR --pickup HH:MM
//
// Loads the cartridges that are put in the rack, until the mail is picked up. Labels go to standard
// output, and messages for the staff to standard error.
import cli
import exec
import io
import sockets
import system
import time
import zone
import ./cache
import ./clerk
import ./day
import ./desk
import ./ledger
import ./paper
import ./rack
import ./shift { Shift }
import ./slots

// There's no other way to erase a cartridge, or to free one that's kept for the mail. So the claims
// on these functions hold of the whole program.
claim never uses rack.erase except [rack.fill_and_check]
claim never uses rack.fill except [slots.Slot.serve]
claim never uses day.Day.mark_left except [day.Day.see, shift.replay]
claim never uses desk.Desk.see except [slots.Slot.note_departures]
claim never uses ledger.Ledger.add except [clerk.Clerk.handle, clerk.Clerk.print_label]

claim never uses clerk.Paperwork.add except [
  slots.Slot.note_departures,
  slots.Slot.note_put_back,
  slots.Slot.carry_out,
]

// There's no other way to print a label, or to count a book as sent.
claim never uses Stdout except [clerk.print_page, cli.read, cli.report]
claim never uses paper.label except [clerk.Clerk.print_label]
claim never uses clerk.Clerk.print_label except [clerk.Clerk.ship, clerk.Clerk.catch_up]
claim never uses desk.Desk.mark_sent except [clerk.Clerk.ship, shift.replay]

// There's no other way to fetch a book.
claim never uses cache.fetch except [cache.run_fetcher]
claim never uses cache.Fetches.settle except [cache.run_fetcher]

// A child opens its own files. Opening one for it would hold up every task if its mount had hung,
// even inside `cores.without_blocking`.
claim never uses programs except [exec.output]

claim before exec.output(_, options, _, _, _, _) {
  options.input is :default and options.output is :default and options.error is :default
}

// How long the last paperwork may take after a signal.
const grace = 30s

// Fills talking book cartridges until the mail is picked up.
data Options {
  library: cli.File,       // the folder with books.csv, readers.csv, wishes.csv and history.csv
  archive: cli.File,       // the folder with a file for each book
  rack: cli.File,          // the folder where slot N's cartridge is mounted as N
  slots: SlotCount,        // how many slots the rack has
  records: cli.File,       // where to keep the ledger, and copies of what's printed
  pickup: time.TimeOfDay,  // when the mail goes today, in local time
  margin: Margin = 2m,     // how long before pickup to stop copying
}

Options is cli.Cli {
  library as "--library DIR"
  archive as "--archive DIR"
  rack as "--rack DIR"
  records as "--records DIR"
  pickup as "--pickup HH:MM"
  margin as "--margin DURATION"
}

type SlotCount = Int where it >= 1
type Margin = Duration where 0s <= it <= 24h

fn shift_for(options: Options) -> Shift {
  here = zone.local(system.time_zone())
  today = here.to_local(Clock.now()).date

  // If the clocks change around pickup, it's better to be ready early.
  pickup = match here.to_moment(zone.LocalTime { date: today, time: options.pickup }) {
    :unique(moment) | :ambiguous(moment, _) | :skipped(moment, _) => moment
  }

  Shift {
    lists: options.library.path(),
    archive: options.archive.path(),
    rack: options.rack.path(),
    records: options.records.path(),
    slots: options.slots,
    today,
    stop_at: pickup - options.margin,
  }
}

fn main() -> u8 {
  options = cli.read<Options>("loader") catch e { return cli.report(e) }
  (exit_code, received) = sockets.until_signal([:int, :term, :hup], grace, () => {
    shift_for(options).run() catch e {
      io.print_error("loader: {e}")
      return u8(1)
    }

    0
  })

  if received is some(signal) { Signals.exit_with_signal(signal) }
  exit_code
}
