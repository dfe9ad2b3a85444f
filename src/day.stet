// Decides whose books go on each cartridge, and keeps track of what each reader has been sent.
part terms, waiting

import json { Json }
import time { Date }
import ./catalog { Book, Catalog }
import ./library { Library, Line, Reader }
import ./loads

// `capacity` is the number of bytes that books may fill.
pub data Cartridge { serial: Line, capacity: Size }

pub Cartridge is Json

// The books for one cartridge, and the person who is to get them.
pub data Load {
  slot: Int,
  serial: Text,
  reader: Text,
  name: Text,
  address: List<Text>,
  books: List<Book>,
}

// A load that was verified and has a label.
pub data Shipment { number: Int, date: Date, load: Load }

type Account {
  reader: Reader,
  wishes: List<Text>,  // in reading order
  had: Set<Text>,      // the books that were read or sent, and never one that's still being copied
  sent_today: Int = 0,
  last_sent: Date? = none,
  failed_copies: Int = 0,
}

// A labeled cartridge that may not have been mailed yet, and so mustn't be erased. It has no slot
// while it's out of the rack.
type Outgoing { label: Int, slot: Int? }

// A labeled cartridge that's in the rack again, or in another slot, and so wasn't mailed after all.
pub data PutBack { serial: Text, label: Int, slot: Int }

pub type Day {
  pub readonly today: Date,
  catalog: Catalog,
  accounts: Map<Text, Account>,
  under_way: List<Load> = [],
  outgoing: Map<Text, Outgoing> = Map(),  // by serial
  last_books: Map<Text, List<Book>> = Map(),  // by serial, from its latest label
  largest_capacity: Size? = none,  // of the cartridges that were free to load
  nothing_fits_in: Size = 0,  // this capacity, until a load ends or books are retried
  unavailable: Set<Text> = Set(),  // the books that couldn't be fetched
}
  // The lists stay as they were read, so the claims below are about the library's own facts.
  claim every method {
    @today == old @today
      and identical(@catalog, old @catalog)
      and (every id, _ in old @accounts { @accounts.has(id) })
      and every id, account in @accounts {
        (old @accounts).get(id) is some(before)
          and identical(account.reader, before.reader)
          and account.wishes == before.wishes
      }
  }

  // Only a label makes a book or a cartridge count as sent. A failed copy never does.
  claim every method except [mark_sent] {
    every id, account in @accounts {
      (old @accounts).get(id) is some(before)
        and account.had == before.had
        and account.sent_today == before.sent_today
    }
  }

  // A load's books stay reserved until it's given up or sent.
  claim every method except [start_load, give_up, mark_sent] { @under_way == old @under_way }

  // Nobody would be over their allowance, even if every load that's under way got its label. One
  // with no load may be over it, since the allowance can be lowered between runs.
  claim every id, account in @accounts {
    loads_for(@under_way, id) == 0
      or account.sent_today + loads_for(@under_way, id) <= account.reader.cartridges_per_day
  }

  // A load is still right for its reader when its label comes, whatever other slots did meanwhile.
  claim every load in @under_way {
    @accounts.get(load.reader) is some(account) and account.may_be_sent(load, @catalog)
  }

  claim every load in @under_way {
    every other in @under_way { other == load or are_apart(load, other) }
  }

  // A cartridge that's kept for the mail is never being loaded, and only `mark_left` can free it.
  claim every load in @under_way { not @outgoing.has(load.serial) }
  claim every method except [mark_left] {
    every serial, _ in old @outgoing { @outgoing.has(serial) }
  }

  claim every method except [mark_sent, see, mark_left, mark_put_back] {
    identical(@outgoing, old @outgoing)
  }

  claim every method except [mark_sent] { identical(@last_books, old @last_books) }

  // The remembered search is never out of date.
  claim @nothing_fits_in == 0 or every id, account in @accounts {
    every wish in account.wishes {
      not account.could_take(id, wish, @nothing_fits_in, @catalog, @under_way, @unavailable)
    }
  }

pub fn Day.new(given: Library, today: Date) -> Day {
  claim result.today == today and identical(result.catalog, given.catalog)

  // Every reader starts with just their own details, wishes and history.
  claim every id, _ in given.readers { result.accounts.has(id) }
  claim every id, account in result.accounts {
    given.readers.get(id) is some(reader)
      and identical(account.reader, reader)
      and account.had == reader.has_read
      and account.sent_today == 0
      and every book: Text { account.wishes.has(book) == reader.wishes.has(book) }
  }

  var accounts = Map<Text, Account>()
  for id, reader in given.readers {
    wishes = loads.in_reading_order(given.catalog, reader.wishes)
    accounts[id] = Account { reader, wishes, had: reader.has_read }
  }

  Day { today, catalog: given.catalog, accounts }
}

// Chooses a load for the first reader in line who has one that fits. Its books are reserved until
// it's given up or sent.
pub fn Day.start_load(edit self, slot: Int, cartridge: Cartridge) -> Load? {
  claim if result is some(load) { load.slot == slot and @is_fit_to_send(load, cartridge) }
  claim if @outgoing.has(cartridge.serial) { result is none }

  // A free cartridge isn't left idle while anyone could be sent a book on it.
  claim if result is none and cartridge.capacity > 0 {
    @outgoing.has(cartridge.serial)
      or @under_way.any(load => load.serial == cartridge.serial)
      or not @could_serve_anyone(cartridge.capacity)
  }

  // Two slots never work on one cartridge, or on the same book for the same reader.
  claim if result is some(load) {
    every other in old @under_way { are_apart(load, other) }
  }

  claim @under_way == if result is some(load) { old @under_way + [load] } else { old @under_way }
  claim identical(@accounts, old @accounts)

  if @outgoing.has(cartridge.serial) { return none }
  if @under_way.any(load => load.serial == cartridge.serial) { return none }

  @largest_capacity = max(@largest_capacity else 0, cartridge.capacity)

  // A search that finds nothing visits every reader, so idle slots share the answer.
  if cartridge.capacity <= @nothing_fits_in { return none }
  load = @next_load(slot, cartridge) else {
    @nothing_fits_in = cartridge.capacity
    return none
  }

  @under_way.push(load)
  load
}

fn Day.next_load(self, slot: Int, cartridge: Cartridge) -> Load? {
  claim if result is some(load) { load.slot == slot and @is_fit_to_send(load, cartridge) }
  claim if result is some(load) {
    @has_allowance(load.reader)
      and every book in load.books { not @is_reserved(load.reader, book.id) }
  }

  claim if result is none { not @could_serve_anyone(cartridge.capacity) }

  for id in @line() {
    account = @accounts[id]
    books = loads.choose(@catalog, account.had, @open_wishes(id), cartridge.capacity)
    if books.is_empty() { continue }

    Reader { name, address, .. } = account.reader
    return Load { slot, serial: cartridge.serial, reader: id, name, address, books }
  }

  none
}

// Lists the readers who may have another cartridge today. Everyone gets one before anyone gets two,
// and whoever has gone longest without one is first. A reader keeps their place after one failed
// copy, but not after two, or a load that can't be copied would take every cartridge.
fn Day.line(self) -> List<Text> {
  claim every id in result { @has_allowance(id) }
  claim every id, _ in @accounts {
    if @has_allowance(id) { result.has(id) }
  }

  var line = List<((Int, Int, Int), Str)>()
  for id, account in @accounts {
    invariant every entry in line { @has_allowance(entry.1) }
    invariant every done, _ in @accounts {
      if not _rest.has(done) and @has_allowance(done) { line.any(entry => entry.1 == done) }
    }

    cartridges = account.sent_today + @under_way.count(load => load.reader == id)
    if cartridges >= account.reader.cartridges_per_day { continue }
    last_day: Int = if account.last_sent is some(date) {
      date.day_number()
    } else {
      Int.min_value()
    }

    line.push(((account.failed_copies / 2, cartridges, last_day), id))
  }

  line.sort_by(((place, _)) => place)
  line.map(((_, id)) => copy id)
}

// Returns the wishes that aren't filled, aren't being filled, and can be fetched.
fn Day.open_wishes(self, reader: Str) -> List<Book> {
  claim every book in result {
    @catalog.books.get(book.id) == book
      and @accounts[reader].wishes.has(book.id)
      and not @accounts[reader].had.has(book.id)
      and not @is_reserved(reader, book.id)
  }

  claim every id in @accounts[reader].wishes {
    @accounts[reader].had.has(id)
      or @unavailable.has(id)
      or @is_reserved(reader, id)
      or if @catalog.books.get(id) is some(book) { result.has(book) }
  }

  account = @accounts[reader]
  var open = List<Book>()
  for id in account.wishes {
    if account.had.has(id) or @unavailable.has(id) or @is_reserved(reader, id) { continue }
    if @catalog.books.get(id) is some(book) { open.push(book) }
  }

  open
}

fn Day.is_reserved(self, reader: Str, id: Str) -> Bool {
  @under_way.any(load => load.reader == reader and load.books.any(book => book.id == id))
}

// Frees the books of a load that won't be sent.
pub fn Day.give_up(edit self, load: Load, copy_failed: Bool) {
  claim @under_way == (old @under_way).filter(other => other.serial != load.serial)

  @under_way.retain(other => other.serial != load.serial)
  @nothing_fits_in = 0
  if copy_failed { @accounts[load.reader].failed_copies += 1 }
}

// Takes a load that's under way, or one from the ledger before any is.
// allow(slow-guard): there's at most one load under way for each slot.
pub fn Day.mark_sent(edit self, shipment: Shipment) {
  require @under_way.is_empty() or @under_way.has(shipment.load)

  // Just these books count as sent, and just to this reader.
  claim every id, account in @accounts {
    (old @accounts).get(id) is some(before) and every book: Text {
      account.had.has(book)
        == (before.had.has(book)
          or (id == shipment.load.reader and shipment.load.books.any(sent => sent.id == book)))
    }
  }

  // A cartridge counts once, against its own reader and its own day.
  claim every id, account in @accounts {
    (old @accounts).get(id) is some(before)
      and account.sent_today
        == before.sent_today
          + if id == shipment.load.reader and shipment.date == @today { 1 } else { 0 }
  }

  // A new label never takes its reader over their allowance.
  claim if (old @under_way).has(shipment.load)
      and @accounts.get(shipment.load.reader) is some(account) {
    account.sent_today <= account.reader.cartridges_per_day
  }

  claim @under_way == (old @under_way).filter(other => other.serial != shipment.load.serial)

  // This cartridge is now kept for the mail, and the others stay as they were.
  claim @outgoing.get(shipment.load.serial)
    == Outgoing { label: shipment.number, slot: shipment.load.slot }
  claim every other: Text {
    other == shipment.load.serial or @outgoing.get(other) == (old @outgoing).get(other)
  }

  claim @books_on(shipment.load.serial) == shipment.load.books
  claim every other: Text {
    other == shipment.load.serial or @books_on(other) == (old self).books_on(other)
  }

  load = shipment.load
  @under_way.retain(other => other.serial != load.serial)
  @nothing_fits_in = 0
  @outgoing[load.serial] = Outgoing { label: shipment.number, slot: load.slot }
  @last_books[load.serial] = load.books

  // An old shipment's reader may have left the library.
  edit account = @accounts.get(load.reader) else return
  add_ids(edit account.had, load.books)
  account.last_sent = shipment.date
  if shipment.date == @today { account.sent_today += 1 }
}

fn add_ids(edit ids: Set<Text>, books: [Book]) {
  claim every id: Text {
    ids.has(id) == ((old ids).has(id) or books.any(book => book.id == id))
  }

  for book in books { ids.add(book.id) }
}

// Returns the number of the cartridge's label, if it may still be waiting for the mail.
pub fn Day.label_on(self, serial: Str) -> Int? { @outgoing.get(serial)?.label }

// Returns the books that the cartridge's latest label lists.
pub fn Day.books_on(self, serial: Str) -> List<Book> { @last_books.get(serial) else [] }

// Takes note of what's in a slot, and returns the labeled cartridges that this shows have left it.
pub fn Day.see(edit self, slot: Int, in_slot: Text?) -> List<Text> {
  claim every serial: Text {
    result.has(serial)
      == ((old @outgoing).get(serial) is some(cartridge)
        and cartridge.slot == slot
        and in_slot != serial)
  }

  claim every serial: Text {
    result.has(serial) or @outgoing.get(serial) == (old @outgoing).get(serial)
  }

  var left = List<Text>()
  for serial, cartridge in @outgoing {
    if cartridge.slot == slot and in_slot != serial { left.push(serial) }
  }

  for serial in left { @mark_left(serial, @today) }
  left
}

// A cartridge that left its slot before today has been mailed, so it's free to use when it's back.
pub fn Day.mark_left(edit self, serial: Str, date: Date) {
  claim @outgoing.has(serial) == ((old @outgoing).has(serial) and date >= @today)
  claim every other: Text {
    other == serial or @outgoing.get(other) == (old @outgoing).get(other)
  }

  if date < @today {
    @outgoing.swap_remove(serial)
  } else if edit @outgoing.get(serial) is some(cartridge) {
    cartridge.slot = none
  }
}

// Keeps the cartridge until it leaves this slot too. Returns false if it was already known to be
// there. It has to be one that's being kept, unless this is from the ledger.
pub fn Day.mark_put_back(edit self, back: PutBack) -> Bool {
  require @under_way.is_empty() or @outgoing.has(back.serial)

  claim @outgoing.get(back.serial) == Outgoing { label: back.label, slot: back.slot }
  claim result == (@outgoing.get(back.serial) != (old @outgoing).get(back.serial))
  claim every other: Text {
    other == back.serial or @outgoing.get(other) == (old @outgoing).get(other)
  }

  kept = Outgoing { label: back.label, slot: back.slot }
  if @outgoing.get(back.serial) == kept { return false }
  @outgoing[back.serial] = kept
  true
}

// Keeps a book that couldn't be fetched out of new loads, until `retry_books`.
pub fn Day.mark_unavailable(edit self, book: Str) { @unavailable.add(book) }

pub fn Day.retry_books(edit self) {
  @unavailable.clear()
  @nothing_fits_in = 0
}
