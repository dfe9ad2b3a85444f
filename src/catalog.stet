// The books that the library can send, and the order of each series.

// `series` is the same text for every volume of a series, however its name was typed.
pub data Volume { series: Text, number: Int }

pub data Book { id: Text, title: Text, file: Text, size: Size, volume: Volume? = none }

// A book that's in no series counts as volume 0.
pub fn Book.number(self) -> Int { @volume?.number else 0 }

// Each list in `by_series` is in reading order.
pub type Catalog { pub readonly books: Map<Text, Book>, by_series: Map<Text, List<Book>> }
  claim every id, book in @books { book.id == id }

  // The index has every volume, and nothing else.
  claim every _, book in @books {
    if book.volume is some(volume) {
      @by_series.get(volume.series) is some(listed) and listed.has(book)
    }
  }
  claim every _, listed in @by_series {
    every book in listed { @books.get(book.id) == book }
  }

pub type Clash = same_id | same_volume

pub fn Catalog.new() -> Catalog { Catalog { books: Map(), by_series: Map() } }

pub fn Catalog.add(edit self, book: Book) {
  if @books.has(book.id) { fail Clash.same_id }
  if book.volume is some(volume) {
    if @series_of(book).any(other => other.volume == volume) { fail Clash.same_volume }
    edit listed = @by_series.get_or_insert(volume.series, [])
    listed.insert(listed.partition_point(other => other.number() < volume.number), book)
  }

  @books[book.id] = book
}

fn Catalog.series_of(self, book: Book) -> [Book] {
  volume = book.volume else return []
  @by_series.get(volume.series) else return []
}

// Returns the first volume that has to be read before this book, and isn't in `had` or `load`.
pub fn Catalog.first_missing(self, book: Book, had: Set<Text>, load: [Book] = []) -> Book? {
  claim if result is some(other) {
    @books.get(other.id) == other
      and comes_before(other, book)
      and not had.has(other.id)
      and not load.has(other)
  }

  claim if result is none {
    every _, other in @books {
      if comes_before(other, book) { had.has(other.id) or load.has(other) }
    }
  }

  volume = try book.volume
  @series_of(book).first_where(other => {
    other.volume is some(theirs)
      and theirs.number < volume.number
      and theirs.series == volume.series
      and not had.has(other.id)
      and not load.has(other)
  })
}

pub spec fn comes_before(earlier: Book, later: Book) -> Bool {
  earlier.volume is some(a)
    and later.volume is some(b)
    and a.series == b.series
    and a.number < b.number
}
