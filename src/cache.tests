import system { FakeDisk, FakeLog }
import ./samples { names, sample_load }

fn archive() -> FakeDisk {
  var disk = FakeDisk.new()
  disk.files["archive/x.mp3"] = copy "xxxxx".bytes
  disk.files["archive/y.mp3"] = copy "yyyyyyyyyy".bytes
  disk.files["archive/s1.mp3"] = copy "short".bytes
  disk
}

with Fs, Disk, FileInfo, FileControl = archive(), Fetches = FetchList.new(), Log = FakeLog.new()

fn with_fetchers(story: fn()) {
  io.make_folders("cache")
  tasks.cancel_when(story, () => run_fetchers("archive", "cache"))
}

fn missing(books: Str) -> Text {
  names(obtain(sample_load(books).books) else panic("canceled"))
}

test "slots that want the same books at once share one fetch of each" {
  with_fetchers(() => {
    simulate(only: [], () => tasks.each_index(3, _ => { expect missing("x y") == "" }))
    expect missing("y") == ""
  })

  expect Fetches.settle.calls.size == 2 and Fs.files["cache/y.mp3"] == "yyyyyyyyyy"
}

test "a book that's missing or the wrong size isn't cached, and can be asked for again" {
  with_fetchers(() => {
    expect missing("s1 x s2") == "s1 s2"
    expect io.list_names("cache") == ["x.mp3"] and missing("s2") == "s2"

    Fs.files["archive/s1.mp3"] = copy "0123456789".bytes
    expect missing("s1") == ""
  })
}
