// A small catalog for tests. s1 to s4 are a series, and each of them has 10 bytes.
import ./catalog { Book, Catalog, Volume }

pub fn sample_catalog() -> Catalog {
  var all = [("x", 5), ("y", 10), ("huge", 1000)].map(((id, size)) => sample_book(id, size))
  for number in [3, 1, 4, 2] {
    all.push(Book { ..sample_book("s{number}", 10), volume: Volume { series: "sea", number } })
  }

  var books = Catalog.new()
  for book in all {
    books.add(book) catch _ { panic("the samples all differ") }
  }

  books
}

fn sample_book(id: Str, size: Size) -> Book {
  Book { id, title: "Book {id}", file: "{id}.mp3", size }
}

pub fn ids(words: Str) -> List<Text> { words.words().map(word => copy word) }

pub fn names(books: [Book]) -> Text { books.map(book => book.id).join(" ") }
