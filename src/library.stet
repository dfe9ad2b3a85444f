// Reads the library's four lists: its books, its readers, their wishes and what they've read.
import csv
import unicode
import ./catalog { Book, Catalog, Volume }

pub data Reader {
  id: Text,
  name: Text,
  address: List<Text>,
  cartridges_per_day: Size = 1,
  wishes: List<Text> = [],  // book ids, the most wanted first
  has_read: Set<Text> = Set(),
}

pub data Library { catalog: Catalog, readers: Map<Text, Reader> }

// The text of each CSV file.
pub data Lists { books: Text, readers: Text, wishes: Text, history: Text }

pub data BadList { file: Text, problem: Text }

pub BadList is Shown {
  fn text(self) -> Text { "{@file}: {@problem}" }
}

// These are printed on labels, where a control character could start a new line or a new label.
pub type Line = Text where is_line(it), "can't be blank or have control characters"
type Address = Text where is_address(it), "can't be blank or have control characters"
type FileName = Text where is_file_name(it), "must be a file's name, with no folder"
type BookSize = Size where it > 0

fn is_line(text: Str) -> Bool {
  not text.is_blank() and text.bytes.all(byte => byte >= ' ' and byte != 0x7f)
}

fn is_address(text: Str) -> Bool {
  not text.is_blank() and text.lines().all(line => line.is_blank() or is_line(line))
}

fn is_file_name(text: Str) -> Bool {
  is_line(text) and not text.has('/') and text != "." and text != ".."
}

data BookRow {
  id: Line,
  title: Line,
  series: Line?,
  volume: Size?,
  bytes: BookSize,
  file: FileName,
}

data ReaderRow { id: Line, name: Line, address: Address, cartridges: Size? }
data PairRow { reader: Line, book: Line }
BookRow is csv.Csv
ReaderRow is csv.Csv
PairRow is csv.Csv

data BadRow { problem: Text }

pub fn parse(lists: Lists) -> Library {
  var books = Catalog.new(), readers = Map<Text, Reader>()
  var files = Set<Text>()
  each_row<BookRow>("books.csv", lists.books, row => {
    if not files.add(row.file) {
      fail BadRow { problem: "another book has the file {row.file}" }
    }

    add_book(edit books, row)
  })

  each_row<ReaderRow>("readers.csv", lists.readers, row => add_reader(edit readers, row))

  // A wish for an unknown book can go on the waiting list, but an unknown reader's would be lost.
  each_row<PairRow>("wishes.csv", lists.wishes, row => {
    edit reader = readers.get(id_of(row.reader))
      else fail BadRow { problem: "there's no reader {row.reader}" }
    reader.wishes.push(id_of(row.book))
  })

  // Histories go back to readers who have left.
  each_row<PairRow>("history.csv", lists.history, row => {
    if edit readers.get(id_of(row.reader)) is some(reader) { reader.has_read.add(id_of(row.book)) }
  })

  Library { catalog: books, readers }
}

fn each_row<Row: csv.Csv + Owned>(file: Str, text: Str, add: fn(Row) fails BadRow) {
  options = csv.RecordOptions { allow_missing: ["cartridges"], trim_cells: true }
  var rows = csv.named_reader(text, ',') catch e { fail BadList { file, problem: "{e}" } }
  for column in csv.column_names<Row>() {
    if not rows.names.has(column) and not options.allow_missing.has(column) {
      fail BadList { file, problem: "there's no column {column}" }
    }
  }

  while rows.next() catch e { fail BadList { file, problem: "{e}" } } {
    row = rows.decode<Row>(options) catch e { fail BadList { file, problem: "{e}" } }
    add(row) catch e {
      fail BadList { file, problem: "line {rows.line}: {e.problem}" }
    }
  }
}

fn add_book(edit books: Catalog, row: BookRow) {
  volume: Volume? = match (row.series, row.volume) {
    (some(series), some(number)) => Volume { series: series_key(series), number }
    (none, none) => none
    else => fail BadRow { problem: "a series and a volume have to be given together" }
  }

  books.add(Book {
    id: id_of(row.id),
    title: row.title,
    file: row.file,
    size: row.bytes,
    volume,
  }) catch e {
    fail BadRow {
      problem: match e {
        :same_id => "book {row.id} is listed twice"
        :same_volume => "another book is the same volume of that series"
      },
    }
  }
}

// Two spellings of one series would let a later volume slip past an earlier one.
fn series_key(name: Str) -> Text { unicode.words(unicode.name_key(visible(name))).join(" ") }

// Pasted text can have a no-break space at its end, which trimming a cell leaves.
fn id_of(cell: Str) -> Text { unicode.trim(visible(cell)) }

fn visible(text: Str) -> Text {
  unicode.split_where(text, unicode.is_default_ignorable).join("")
}

fn add_reader(edit readers: Map<Text, Reader>, row: ReaderRow) {
  id = id_of(row.id)
  if readers.has(id) { fail BadRow { problem: "reader {id} is listed twice" } }
  readers[id] = Reader {
    id,
    name: row.name,
    address: row.address.lines().filter(line => not line.is_blank()).map(line => copy line),
    cartridges_per_day: row.cartridges else 1,
  }
}
