// Chooses the books for one cartridge from one reader's wishes.
import ./catalog { Book, Catalog, comes_before }

// Each earlier volume is one that the reader has had, or is earlier on this same cartridge.
pub spec fn keeps_series_order(books: Catalog, had: Set<Text>, load: [Book]) -> Bool {
  every at in 0..load.size {
    every _, other in books.books {
      if comes_before(other, load[at]) { had.has(other.id) or load[..at].has(other) }
    }
  }
}

// Takes the wishes in order, and skips any that doesn't fit or that has to wait for an earlier
// volume. `had` is what the reader has read or been sent. A volume that's being copied in another
// slot mustn't be in it, since that copy may yet fail.
pub fn choose(books: Catalog, had: Set<Text>, wishes: [Book], capacity: Size) -> List<Book> {
  claim keeps_series_order(books, had, result)
  claim result.sum(book => book.size) <= capacity
  claim every book in result { wishes.has(book) }
  claim every i in 0..result.size {
    every j in 0..i { result[j].id != result[i].id }
  }

  // No wish is left out while it could have been added.
  claim every wish in wishes {
    result.any(book => book.id == wish.id)
      or wish.size > capacity - result.sum(book => book.size)
      or any _, other in books.books { comes_before(other, wish) and not had.has(other.id) }
  }

  var load = List<Book>(), room = capacity
  for wish in wishes {
    if wish.size > room or load.any(book => book.id == wish.id) { continue }
    if books.first_missing(wish, had, load) is none {
      load.push(wish)
      room -= wish.size
    }
  }

  load
}

// Moves each wish's earlier volumes ahead of it, if they're wished for too, so that `choose` can
// put them on one cartridge. It drops repeats.
pub fn in_reading_order(books: Catalog, wishes: [Text]) -> List<Text> {
  claim every id: Text { result.has(id) == wishes.has(id) }

  var unplaced = volumes_by_series(books, wishes), ordered = Set<Text>()
  for at, id in wishes {
    invariant every placed in ordered { wishes.has(placed) }
    invariant every done in wishes[..at] { ordered.has(done) }
    invariant are_among(unplaced, wishes)

    if books.books.get(id)?.volume is some(volume)
        and edit unplaced.get(volume.series) is some(series) {
      while series.last() is some(first) and first.number() < volume.number {
        invariant every placed in ordered { wishes.has(placed) }
        invariant every done in wishes[..at] { ordered.has(done) }
        invariant every book in series { wishes.has(book.id) }

        ordered.add(first.id)
        _ = series.pop()
      }
    }

    ordered.add(id)
  }

  ordered.keys()
}

spec fn are_among(by_series: Map<Text, List<Book>>, ids: [Text]) -> Bool {
  every _, series in by_series {
    every book in series { ids.has(book.id) }
  }
}

// Each series' list has its latest volume first.
fn volumes_by_series(books: Catalog, ids: [Text]) -> Map<Text, List<Book>> {
  claim are_among(result, ids)

  var by_series = Map<Text, List<Book>>()
  for id in ids {
    if books.books.get(id) is some(book) and book.volume is some(volume) {
      by_series.get_or_insert(volume.series, []).push(book)
    }
  }

  for _, edit series in by_series { series.sort_by(book => -book.number()) }
  by_series
}
