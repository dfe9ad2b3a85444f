// A small library for tests. s1 to s4 are a series, and each of them has 10 bytes.
import time { Date }
import ./catalog { Book, Catalog, Volume }
import ./day { Load }
import ./library { Library, Reader }

pub fn sample_catalog() -> Catalog {
  var all = [("x", 5), ("y", 10), ("huge", 1000)].map(((id, size)) => sample_book(id, size))
  for number in [3, 1, 4, 2] {
    all.push(Book { ..sample_book("s{number}", 10), volume: Volume { series: "sea", number } })
  }

  var books = Catalog.new()
  for book in all {
    books.add(book) catch _ { panic("the samples all differ") }
  }

  books
}

fn sample_book(id: Str, size: Size) -> Book {
  Book { id, title: "Book {id}", file: "{id}.mp3", size }
}

pub fn ids(words: Str) -> List<Text> { words.words().map(word => copy word) }

pub fn names(books: [Book]) -> Text { books.map(book => book.id).join(" ") }

pub fn january(day: Int) -> Date { Date.of(2027, 1, day) else panic("January has 31 days") }

pub fn reader(id: Str, wishes: Str, cartridges_per_day: Size = 1) -> Reader {
  Reader {
    id,
    name: id.upper_ascii(),
    address: ["1 Elm St"],
    cartridges_per_day,
    wishes: ids(wishes),
  }
}

pub fn sample_library(readers: [Reader]) -> Library {
  Library { catalog: sample_catalog(), readers: Map.of(readers, each => (each.id, each)) }
}

pub fn sample_load(books: Str, serial: Str = "A") -> Load {
  all = sample_catalog().books
  Load {
    slot: 1,
    serial,
    reader: "ann",
    name: "Ann Lee",
    address: ["1 Elm St", "Avon"],
    books: ids(books).map(id => all[id]),
  }
}
