import ./samples { ids, names, sample_catalog }

fn chosen(wishes: Str, capacity: Size, had: Str = "") -> Text {
  books = sample_catalog()
  ordered = in_reading_order(books, ids(wishes)).map(id => books.books[id])
  names(choose(books, Set.of(ids(had)), ordered, capacity))
}

test "wishes are taken in order, and a smaller one fills the room that's left" {
  expect chosen("y s1 x", 25) == "y s1 x"
  expect chosen("y s1 x", 19) == "y x"
  expect chosen("huge x", 999) == "x"
  expect chosen("x", 4) == ""
  expect chosen("", 100) == ""
}

test "a volume waits for every earlier one" {
  expect chosen("s2", 100) == ""
  expect chosen("s2", 100, had: "s1") == "s2"
  expect chosen("s3", 100, had: "s2") == ""
  expect chosen("s1 s2 s4", 100) == "s1 s2"
}

test "a wish for a late volume brings the earlier wishes forward" {
  expect chosen("s3 y s2 s1", 30) == "s1 s2 s3"
  expect chosen("s3 y s2 s1", 15) == "s1"
}

expect in_reading_order(sample_catalog(), ids("x s2 gone x s1")) == ids("x s1 s2 gone")

type Pick = Int where 0 <= it < 7

test "a wish only moves to go just ahead of a later volume" (picks: List<Pick>) {
  all = ids("s1 s2 s3 s4 x y gone")
  wishes = picks.map(pick => all[pick])
  var expected = List<Text>()
  for pick in picks {
    for earlier in all[..if pick < 4 { pick } else { 0 }] {
      if wishes.has(earlier) { expected.push_unique(earlier) }
    }

    expected.push_unique(all[pick])
  }

  expect in_reading_order(sample_catalog(), wishes) == expected
}
