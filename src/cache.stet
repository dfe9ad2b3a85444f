// Fetches each book from the archive once, into a folder that all the slots copy from. The fetches
// have tasks of their own, so pulling one cartridge doesn't stop a fetch that others are waiting
// for.
import cores
import file_details
import io
import tasks
import ./catalog { Book }

// With a few at a time, the first cartridges can start while later ones' books are on their way.
const fetches_at_once = 4

const wanted = tasks.Notify.new()
const settled = tasks.Notify.new()

pub type Progress = pending | fetched | failed

pub type FetchList { progress: Map<Text, Progress>, queue: Deque<Book> }

pub shared port Fetches = FetchList { want, next, settle, has_reached }

pub fn FetchList.new() -> FetchList { FetchList { progress: Map(), queue: Deque() } }

spec fn FetchList.queued(self) -> [Book] { range_list(0, @queue.size).map(at => @queue[at]) }

pub fn FetchList.want(edit self, book: Book) {
  // A book is only queued if it's new, or if its last fetch failed.
  claim if (old @progress).get(book.id) is some(:pending | :fetched) { identical(self, old self) }

  claim if (old @progress).get(book.id) is none | some(:failed) {
    @progress.get(book.id) == :pending and @queued() == (old self).queued() + [book]
  }

  claim every other: Text {
    other == book.id or @progress.get(other) == (old @progress).get(other)
  }

  if @progress.get(book.id) is some(:pending | :fetched) { return }
  @progress[book.id] = :pending
  @queue.push_back(book)
  wanted.wake_all()
}

pub fn FetchList.next(edit self) -> Book? {
  // Each queued book goes to one fetcher.
  claim (old self).queued() == if result is some(book) { [book] + @queued() } else { [] }
  claim identical(@progress, old @progress)

  @queue.pop_front()
}

pub fn FetchList.settle(edit self, book: Book, is_fetched: Bool) {
  claim @progress.get(book.id) == if is_fetched { Progress.fetched } else { Progress.failed }
  claim every other: Text {
    other == book.id or @progress.get(other) == (old @progress).get(other)
  }

  claim @queued() == (old self).queued()

  @progress[book.id] = if is_fetched { :fetched } else { :failed }
  settled.wake_all()
}

pub fn FetchList.has_reached(self, book: Book, progress: Progress) -> Bool {
  @progress.get(book.id) == progress
}

// Waits for the books, and returns those that couldn't be fetched, or none if it's canceled.
pub fn obtain(books: [Book]) -> List<Book>? {
  for book in books { Fetches.want(book) }
  if not settled.wait_until(() => not books.any(book => Fetches.has_reached(book, :pending))) {
    return none
  }

  books.filter(book => Fetches.has_reached(book, :failed))
}

pub fn path_of(cache: Path, book: Book) -> Path { "{cache}/{book.file}" }

// Fetches the books that are asked for, until it's canceled.
pub fn run_fetchers(archive: Path, cache: Path) {
  tasks.each_index(fetches_at_once, _ => run_fetcher(archive, cache))
}

fn run_fetcher(archive: Path, cache: Path) {
  // A book is fetched once for each time that it's taken from the queue.
  claim before fetch(_, _, book) { last Fetches.next returned some(taken) and taken == book }
  claim before fetch(_, _, _) { fetch.calls.size < Fetches.next.calls.size }

  // Slots only copy a book whose fetch succeeded.
  claim before Fetches.settle(book, is_fetched) {
    if is_fetched { last fetch(_, _, book) returned _ }
  }

  while wanted.wait_for_item(() => Fetches.next()) is :ok(book) {
    cores.without_blocking(() => fetch(archive, cache, book)) catch e {
      if tasks.is_canceled() { return }
      io.print_error("can't fetch book {book.id}: {e}")
      Fetches.settle(book, false)
      continue
    }

    Fetches.settle(book, true)
  }
}

data WrongSize { found: Int, expected: Int }

WrongSize is Shown {
  fn text(self) -> Text { "it has {@found} bytes, and the catalog says {@expected}" }
}

fn fetch(archive: Path, cache: Path, book: Book) {
  source = file_details.open_regular_file("{archive}/{book.file}")
  io.save_with(path_of(cache, book), add => source.fail_if_changed(() => {
    found = source.size()
    if found != book.size { fail WrongSize { found, expected: book.size } }
    source.read_with(piece => add(piece))
  }))
}
