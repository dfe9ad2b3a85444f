// Looks at the slots, and erases, copies and reads back their cartridges. Slot N is the folder
// RACK/N, which is missing or empty while no cartridge is mounted there.
import cores
import exec
import io
import json { Json }
import ./cache
import ./catalog { Book }
import ./day { Cartridge, Load }

// A cartridge names itself in this file, which is the only thing that erasing leaves.
const tag_name = "cartridge.json"

const piece_size = 1 << 20

pub type Contents = empty | unreadable(problem: Text) | cartridge(Cartridge)

// Only `fill` can make one of these, and a label can't be had without one.
pub type Verified { load: Load }

pub fn Verified.contents(self) -> Load { @load }

pub type Fault = swapped | wrong_files | differs(file: Text)

pub Fault is Shown {
  fn text(self) -> Text {
    match self {
      :swapped => "it's no longer in its slot"
      :wrong_files => "it doesn't list the files that were copied"
      :differs(file) => "{file} read back wrong"
    }
  }
}

// Returns none if it's canceled. A slot that has stopped answering holds up only its own task.
pub fn look(slot: Path) -> Contents? {
  claim never uses files except [files.read]

  cores.without_blocking(() => contents_of(slot)) catch _ { none }
}

fn contents_of(slot: Path) -> Contents {
  {
    folder = io.Folder.open_to_read(slot) catch io.Error { reason: :missing, .. } { return :empty }
    if folder.list_names().is_empty() { :empty } else { :cartridge(read_tag(folder)) }
  } catch e {
    :unreadable("{e}")
  }
}

fn read_tag(folder: io.Folder) -> Cartridge { json.decode<Cartridge>(folder.read(tag_name)) }

// Goes by the files' names and sizes, since the books may not have been fetched in this run.
pub fn holds_only(slot: Path, books: [Book]) -> Bool {
  claim never uses files except [files.read]

  cores.without_blocking(() => {
    cartridge = io.Folder.open_to_read(slot)
    if not lists_only(cartridge, books) { return false }
    for at, book in books {
      if cartridge.open(name_on_cartridge(at, book)).size() != book.size { return false }
    }

    true
  })
}

// Fails unless the cartridge ends up with the load's books, and nothing else.
pub fn fill(slot: Path, cache_folder: Path, load: Load) -> Verified {
  claim if succeeds { result.contents() == load }

  cores.without_blocking(() => fill_and_check(slot, cache_folder, load))
}

fn fill_and_check(slot: Path, cache_folder: Path, load: Load) -> Verified {
  // Only the load's own cartridge is erased, and never one that has taken its place.
  claim before erase(erased) {
    last read_tag(erased) returned tag and tag.serial == load.serial
  }

  // Whatever happened to the cartridge before, it's erased before anything is copied to it.
  claim before copy_books(_, _, _) { erase returned _ }

  // What's read back was just copied, and doesn't come from memory.
  claim before drop_from_memory(_) { copy_books(books: load.books) returned _ }
  claim before read_back(_, _, _) {
    copy_books(books: load.books) returned _
      and drop_from_memory.calls.size == load.books.size
      and drop_from_memory never failed
  }

  // Nothing is written once the reading back has begun.
  claim before erase(_) { read_back never called }
  claim before copy_books(_, _, _) { read_back never called }
  claim if succeeds {
    result.load == load and read_back(books: load.books) returned _
  }

  // It was still in its slot at the end.
  claim before contents_of(_) { read_back returned _ }
  claim if succeeds {
    last contents_of returned :cartridge(seen) and seen.serial == load.serial
  }

  // Every write and read-back uses this one handle, so none can land on the slot's next cartridge.
  cartridge = io.Folder.open_to_edit(slot)
  if read_tag(cartridge).serial != load.serial { fail Fault.swapped }

  erase(cartridge)
  copy_books(cartridge, cache_folder, load.books)
  for at, book in load.books { drop_from_memory("{slot}/{name_on_cartridge(at, book)}") }
  read_back(cartridge, cache_folder, load.books)

  if contents_of(slot) is not :cartridge(now) or now.serial != load.serial { fail Fault.swapped }
  Verified { load }
}

// Players go by the order of the names. A long one loses its start, and keeps its extension.
fn name_on_cartridge(at: Int, book: Book) -> Text {
  claim result.size <= 255

  number = "{(at + 1).zero_pad(4)}-"
  number + book.file.last_bytes(255 - number.size)
}

fn erase(cartridge: io.Folder) {
  for name in cartridge.list_names() {
    if name != tag_name { cartridge.remove_tree(name) }
  }
}

fn copy_books(cartridge: io.Folder, cache_folder: Path, books: [Book]) {
  for at, book in books {
    target = cartridge.create_new(name_on_cartridge(at, book), none)
    io.open(cache.path_of(cache_folder, book)).read_with(piece => target.add(piece))
    target.sync()
  }

  cartridge.sync()
}

// The system keeps what was just written in memory, and would answer a read from there, however bad
// the cartridge is. The standard library has no call to stop that, but GNU dd has. It reads
// nothing.
fn drop_from_memory(file: Path) {
  _ = exec.output("dd iflag=nocache count=0 status=none if={exec.any_argument(file)}")
}

fn read_back(cartridge: io.Folder, cache_folder: Path, books: [Book]) {
  // No book is skipped, and none that differs is let through.
  claim if succeeds {
    is_copy.calls.size == books.size and every is_copy returned is_same { is_same }
  }

  if not lists_only(cartridge, books) { fail Fault.wrong_files }

  for at, book in books {
    name = name_on_cartridge(at, book)
    original = io.open(cache.path_of(cache_folder, book))
    if not is_copy(cartridge.open(name), original, book.size) { fail Fault.differs(name) }
  }
}

fn lists_only(cartridge: io.Folder, books: [Book]) -> Bool {
  var expected: List<Text> = [tag_name]
  for at, book in books { expected.push(name_on_cartridge(at, book)) }
  cartridge.list_names().sorted() == expected.sorted()
}

fn is_copy(file: io.File, original: io.File, size: Size) -> Bool {
  if file.size() != size { return false }
  for at in 0..size by piece_size {
    count = min(piece_size, size - at)
    piece = file.read_exact(at, count) else return false
    if original.read_exact(at, count) != piece { return false }
  }

  true
}
