// The terms that Day's claims are written in. None of this runs, and it shares no code with the
// decisions that it judges.
part of day

import ./catalog { comes_before }

// The load is addressed to this reader. Its books are the catalog's own entries, wished for, new to
// the reader, and in order after what they've had.
spec fn Account.may_be_sent(self, load: Load, books: Catalog) -> Bool {
  load.name == @reader.name
    and load.address == @reader.address
    and not load.books.is_empty()
    and (every book in load.books { books.books.get(book.id) == book })
    and loads.keeps_series_order(books, @had, load.books)
    and (every i in 0..load.books.size {
      every j in 0..i { load.books[j].id != load.books[i].id }
    })
    and every book in load.books { @wishes.has(book.id) and not @had.has(book.id) }
}

// The load is right for its reader, and fits on this cartridge whole.
spec fn Day.is_fit_to_send(self, load: Load, cartridge: Cartridge) -> Bool {
  account = @accounts.get(load.reader) else return false
  account.may_be_sent(load, @catalog)
    and load.serial == cartridge.serial
    and load.books.sum(book => book.size) <= cartridge.capacity
}

// The two loads are on different cartridges, and don't have the same book for the same reader.
spec fn are_apart(one: Load, other: Load) -> Bool {
  one.serial != other.serial
    and (one.reader != other.reader or every book in one.books {
      every theirs in other.books { theirs.id != book.id }
    })
}

spec fn loads_for(under_way: [Load], reader: Str) -> Int {
  under_way.count(load => load.reader == reader)
}

spec fn Day.has_allowance(self, reader: Str) -> Bool {
  account = @accounts.get(reader) else return false
  account.sent_today + loads_for(@under_way, reader) < account.reader.cartridges_per_day
}

// The wish could go first on a cartridge of this capacity, for the reader whose id is given.
spec fn Account.could_take(
  self,
  id: Str,
  wish: Str,
  capacity: Int,
  books: Catalog,
  under_way: [Load],
  unavailable: Set<Text>,
) -> Bool {
  book = books.books.get(wish) else return false
  @sent_today + loads_for(under_way, id) < @reader.cartridges_per_day
    and book.size <= capacity
    and not @had.has(wish)
    and not unavailable.has(wish)
    and (every load in under_way {
      load.reader != id or every other in load.books { other.id != wish }
    })
    and every _, other in books.books {
      if comes_before(other, book) { @had.has(other.id) }
    }
}

spec fn Day.could_serve_anyone(self, capacity: Int) -> Bool {
  any id, account in @accounts {
    any wish in account.wishes {
      account.could_take(id, wish, capacity, @catalog, @under_way, @unavailable)
    }
  }
}
