// Chooses the books for one cartridge from one reader's wishes.
import ./catalog { Book, Catalog, comes_before }

// Each earlier volume is one that the reader has had, or is earlier on this same cartridge.
pub spec fn keeps_series_order(books: Catalog, had: Set<Text>, load: [Book]) -> Bool {
  every at in 0..load.size {
    every _, other in books.books {
      if comes_before(other, load[at]) { had.has(other.id) or load[..at].has(other) }
    }
  }
}

// Takes the wishes in order, and skips any that doesn't fit or that has to wait for an earlier
// volume. `had` is what the reader has read or been sent. A volume that's being copied in another
// slot mustn't be in it, since that copy may yet fail.
pub fn choose(books: Catalog, had: Set<Text>, wishes: [Book], capacity: Size) -> List<Book> {
  claim keeps_series_order(books, had, result)
  claim result.sum(book => book.size) <= capacity
  claim every book in result { wishes.has(book) }
  claim every i in 0..result.size {
    every j in 0..i { result[j].id != result[i].id }
  }

  // No wish is left out while it could have been added.
  claim every wish in wishes {
    result.any(book => book.id == wish.id)
      or wish.size > capacity - result.sum(book => book.size)
      or any _, other in books.books { comes_before(other, wish) and not had.has(other.id) }
  }

  var load = List<Book>(), room = capacity
  for wish in wishes {
    if wish.size > room or load.any(book => book.id == wish.id) { continue }
    if books.volumes_before(wish).all(earlier => had.has(earlier.id) or load.has(earlier)) {
      load.push(wish)
      room -= wish.size
    }
  }

  load
}

// Moves each wish's earlier volumes ahead of it, if they're wished for too, so that `choose` can
// put them on one cartridge. It drops repeats.
pub fn in_reading_order(books: Catalog, wishes: [Text]) -> List<Text> {
  claim every id: Text { result.has(id) == wishes.has(id) }

  wished = Set.of(wishes)
  var ordered = Set<Text>()
  for at, id in wishes {
    invariant every placed in ordered { wishes.has(placed) }
    invariant every done in wishes[..at] { ordered.has(done) }

    if ordered.has(id) { continue }
    before = if books.books.get(id) is some(book) { books.volumes_before(book) } else { [] }
    for earlier in before {
      invariant every placed in ordered { wishes.has(placed) }
      invariant every done in wishes[..at] { ordered.has(done) }

      if wished.has(earlier.id) { ordered.add(earlier.id) }
    }

    ordered.add(id)
  }

  ordered.keys()
}
