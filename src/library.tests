const book_header = "id,title,series,volume,bytes,file\n"

fn lists() -> Lists {
  Lists {
    books: "{book_header}s2,Two, the  SEA ,2,20,s2.mp3\ns1,One,The Sea,1,10,s1.mp3\nx,X,,,5,x.mp3\n",
    readers: "id,name,address,cartridges\nann,Ann,\"1 Elm St\r\nAvon\",2\nbo,Bo,2 Oak St,\n",
    wishes: "reader,book\nann,s2\nann,unknown\nann,x\n",
    history: "reader,book\nann,s1\nformer,s1\n",
  }
}

fn problem(given: Lists) -> Text {
  _ = parse(given) catch e { return "{e}" }
  "accepted"
}

fn book_problem(rows: Str) -> Text { problem(Lists { ..lists(), books: "{book_header}{rows}" }) }

test "the four lists are joined" {
  library = parse(lists())
  expect library.readers["ann"] == Reader {
    id: "ann",
    name: "Ann",
    address: ["1 Elm St", "Avon"],
    cartridges_per_day: 2,
    wishes: ["s2", "unknown", "x"],
    has_read: Set.of<Text>(["s1"]),
  }

  expect library.readers["bo"].cartridges_per_day == 1
}

test "a series is one series, however its name is typed" {
  books = parse(lists()).catalog
  expect books.first_missing(books.books["s2"], Set()) == books.books["s1"]
  expect books.first_missing(books.books["s1"], Set()) is none
  expect books.first_missing(books.books["x"], Set()) is none
}

fn are_one_series(one: Str, other: Str) -> Bool {
  rows = "a,A,{one},1,1,a\nb,B,{other},2,1,b"
  books = parse(Lists { ..lists(), books: "{book_header}{rows}" }).catalog
  books.first_missing(books.books["b"], Set()) == books.books["a"]
}

// Control characters are left out, since a list that has one is refused.
fn chars_where(is_wanted: fn(Char) -> Bool) -> List<Char> {
  var chars = List<Char>()
  for code in 0x20..=0xffff {
    if Char.of(u32(code)) is some(c) and is_wanted(c) { chars.push(c) }
  }

  chars
}

test "no kind of space, and nothing invisible, splits a series in two" {
  for space in chars_where(c => c.is_space()) {
    expect are_one_series("The Sea", "{space}The{space}Sea{space}")
  }

  for hidden in chars_where(unicode.is_default_ignorable) {
    expect are_one_series("The Sea", "{hidden} The {hidden} S{hidden}ea{hidden}")
  }

  expect not are_one_series("The Sea", each("The Seas", "Thes Ea", "The Séa"))
}

test "no kind of space, and nothing invisible, around an id makes it another id" {
  for c in chars_where(c => c.is_space() or unicode.is_default_ignorable(c)) {
    library = parse(Lists {
      books: "{book_header}x{c},X,,,5,x.mp3",
      readers: "id,name,address\n{c}ann,Ann,Elm St",
      wishes: "reader,book\nann{c},{c}x",
      history: "reader,book\n{c}ann{c},{c}x{c}",
    })

    ann = library.readers["ann"]
    expect library.catalog.books.has("x") and ann.wishes == ["x"] and ann.has_read.has("x")
  }
}

test "a book that would leave a series' order in doubt is refused" {
  expect book_problem("a,A,Sea,,1,a")
    == "books.csv: line 2: a series and a volume have to be given together"
  expect book_problem("a,A,Sea,1,1,a\nb,B,sea,1,1,b")
    == "books.csv: line 3: another book is the same volume of that series"
  expect book_problem("a,A,,,1,a\na,B,,,1,b") == "books.csv: line 3: book a is listed twice"
}

test "a bad size, file or title is refused" {
  expect book_problem("a,A,,,0,a").contains("bytes")
  expect book_problem("a,A,,,99999999999999999999,a").contains("bytes")
  expect book_problem("a,A,,,1,a\nb,B,,,1,a") == "books.csv: line 3: another book has the file a"
  expect book_problem("a,A,,,1,../a").contains("with no folder")
  expect book_problem("a,\"A\nB\",,,1,a").contains("control characters")
}

test "a name or an address that could start a new label is refused" {
  row = each("ann,A\u{c}B,Elm St", "ann,Ann,Elm\u{c}St", "ann,Ann,\"Elm St\nA\rB\"", "ann,Ann,")
  refusal = problem(Lists { ..lists(), readers: "id,name,address\n{row}" })
  expect refusal.starts_with("readers.csv: ")
}

test "a list that's cut off inside quotes is refused" {
  expect problem(Lists { ..lists(), history: each("\"reader,book", "reader,book\nann,\"s1") })
    .starts_with("history.csv: ")
}

test "a reader has to be listed exactly once" {
  expect problem(Lists { ..lists(), wishes: "reader,book\ncy,x" })
    == "wishes.csv: line 2: there's no reader cy"
  expect problem(Lists { ..lists(), readers: "id,name,address\nann,A,B\nann,C,D" })
    == "readers.csv: line 3: reader ann is listed twice"
}

test "a list with no header isn't taken for an empty one" {
  expect problem(Lists { ..lists(), history: "ann,s1\n" })
    == "history.csv: there's no column reader"
  expect problem(Lists { ..lists(), history: "" }) == "history.csv: there's no column reader"
}
