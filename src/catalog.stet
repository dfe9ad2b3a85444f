// The books that the library can send, and the order of each series.

// `series` is the same text for every volume of a series, however its name was typed.
pub data Volume { series: Text, number: Int }

pub data Book { id: Text, title: Text, file: Text, size: Size, volume: Volume? = none }

pub type Catalog { pub readonly books: Map<Text, Book>, by_series: Map<Text, List<Book>> }
  claim every id, book in @books { book.id == id }

  // The index has every volume, and nothing else.
  claim every _, book in @books {
    if book.volume is some(volume) {
      @by_series.get(volume.series) is some(listed) and listed.has(book)
    }
  }
  claim every _, listed in @by_series {
    every book in listed { @books.get(book.id) == book }
  }

pub type Clash = same_id | same_volume

pub fn Catalog.new() -> Catalog { Catalog { books: Map(), by_series: Map() } }

pub fn Catalog.add(edit self, book: Book) {
  if @books.has(book.id) { fail Clash.same_id }
  if book.volume is some(volume) {
    if @series_of(book).any(other => other.volume == volume) { fail Clash.same_volume }
    @by_series.get_or_insert(volume.series, []).push(book)
  }

  @books[book.id] = book
}

fn Catalog.series_of(self, book: Book) -> [Book] {
  volume = book.volume else return []
  @by_series.get(volume.series) else return []
}

// Returns the volumes that have to be read before this book, from the first.
pub fn Catalog.volumes_before(self, book: Book) -> List<Book> {
  claim every _, other in @books {
    if comes_before(other, book) { result.has(other) }
  }

  claim every other in result { @books.get(other.id) == other and comes_before(other, book) }

  volume = book.volume else return []
  earlier = @series_of(book).filter(other => {
    other.volume is some(theirs)
      and theirs.series == volume.series
      and theirs.number < volume.number
  })

  earlier.sorted_by(other => other.volume?.number else 0)
}

pub spec fn comes_before(earlier: Book, later: Book) -> Bool {
  earlier.volume is some(a)
    and later.volume is some(b)
    and a.series == b.series
    and a.number < b.number
}
