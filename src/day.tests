import ./samples { ids, january, names, reader, sample_library, sample_load }

fn day_with(readers: [Reader]) -> Day { Day.new(sample_library(readers), january(7)) }

fn Day.insert(edit self, serial: Line, capacity: Size = 20, slot: Int = 1) -> Load? {
  @start_load(slot, Cartridge { serial, capacity })
}

fn Day.must_load(edit self, serial: Line) -> Load {
  @insert(serial) else panic("there's no load for {serial}")
}

fn Day.send(edit self, load: Load, day: Int = 7) {
  @mark_sent(Shipment { number: 1, date: january(day), load })
}

fn summary(load: Load?) -> Text {
  if load is some(chosen) { "{chosen.reader}: {names(chosen.books)}" } else { "nothing" }
}

test "later volumes wait while earlier ones are being copied, and after that copy fails" {
  var day = day_with([reader("ann", "s1 s2 s3 s4", 3)])
  first = day.must_load("A")
  expect summary(first) == "ann: s1 s2" and summary(day.insert("B")) == "nothing"

  day.give_up(first, copy_failed: true)
  second = day.must_load("B")
  expect summary(second) == "ann: s1 s2"

  day.send(second)
  expect summary(day.insert("C")) == "ann: s3 s4"
}

test "everyone gets one cartridge before anyone gets two, up to their allowance" {
  var day = day_with([reader("ann", "x y s1", 2), reader("bo", "x y"), reader("away", "x", 0)])
  expect ["A", "B", "C", "D"].map(serial => summary(day.insert(serial, 10)))
    == ["ann: x", "bo: x", "ann: y", "nothing"]
}

test "whoever has gone longest without a cartridge is first" {
  var day = day_with([reader("ann", "y s1 s2 x"), reader("bo", "y s1 s2 x"), reader("cy", "x")])
  (to_ann, to_bo) = (day.must_load("A"), day.must_load("B"))
  day.send(to_bo, day: 2)
  day.send(to_ann, day: 5)
  expect ["C", "D", "E"].map(serial => summary(day.insert(serial)))
    == ["cy: x", "bo: s2 x", "ann: s2 x"]
}

test "a first cartridge comes before a second, even for someone who has never had one before" {
  var day = day_with([reader("new", "x y", 2), reader("ann", "s1 s2")])
  day.send(sample_load("s1", serial: "old"), day: 6)
  expect ["A", "B", "C"].map(serial => summary(day.insert(serial, 10)))
    == ["new: x", "ann: s2", "new: y"]
}

test "a reader whose wishes don't fit is passed over, and keeps their place" {
  var day = day_with([reader("ann", "huge"), reader("bo", "x"), reader("cy", "x")])
  expect summary(day.insert("A")) == "bo: x"
  expect summary(day.insert("B", 1000)) == "ann: huge"
}

test "a cartridge isn't loaded in a second slot until its first load has ended" {
  var day = day_with([reader("ann", "x"), reader("bo", "x")])
  first = day.must_load("A")
  expect day.insert("A", slot: 2) is none
  day.give_up(first, copy_failed: false)
  expect summary(day.insert("A", slot: 2)) == "ann: x"
}

test "a reader whose allowance was lowered since this morning's labels gets no more" {
  var day = day_with([reader("ann", "x y s1"), reader("bo", "x")])
  day.send(sample_load("x", serial: "A"))
  day.send(sample_load("y", serial: "B"))
  expect summary(day.insert("C")) == "bo: x" and day.insert("D") is none
}

test "a cartridge that nothing fits on doesn't stop a larger one" {
  var day = day_with([reader("ann", "y")])
  expect day.insert("A", 9) is none and summary(day.insert("B", 10)) == "ann: y"
}

test "a load that keeps failing doesn't hold up other readers" {
  var day = day_with([reader("ann", "y"), reader("bo", "x")])
  for copy_failed in [false, false, true, true] {
    load = day.must_load("A")
    expect load.reader == "ann"
    day.give_up(load, copy_failed)
  }

  expect summary(day.insert("A")) == "bo: x" and summary(day.insert("B")) == "ann: y"
}

test "a volume that can't be fetched holds up the rest of its series" {
  var day = day_with([reader("ann", "s1 s2 x", 2)])
  day.mark_unavailable("s1")
  expect summary(day.insert("A")) == "ann: x"
  day.retry_books()
  expect summary(day.insert("B")) == "ann: s1 s2"
}

test "a book that was read isn't sent, and opens the way for the next" {
  var day = day_with([Reader { ..reader("ann", "s1 s2"), has_read: Set.of(ids("s1")) }])
  expect summary(day.insert("A")) == "ann: s2"
}

test "a labeled cartridge isn't loaded again on the day that it leaves its slot" {
  var day = day_with([reader("ann", "x"), reader("bo", "x")])
  day.send(day.must_load("A"), day: 5)
  expect day.see(1, "A").is_empty() and day.see(2, none).is_empty()
  expect day.label_on("A") == 1 and day.insert("A") is none

  in_slot = each<Text?>(none, "B")
  expect day.see(1, in_slot) == ids("A") and day.see(1, in_slot).is_empty()
  expect day.insert("A") is none
}

test "a labeled cartridge that's moved to another slot has to leave that one" {
  var day = day_with([reader("ann", "x"), reader("bo", "x")])
  day.send(day.must_load("A"))
  back = PutBack { serial: "A", label: 1, slot: 2 }
  expect day.see(2, "A").is_empty() and day.mark_put_back(back) and not day.mark_put_back(back)
  expect day.see(1, none).is_empty() and day.see(2, none) == ids("A")
  expect day.insert("A") is none
}

test "a cartridge that left its slot on an earlier day has come back, and is used again" {
  var day = day_with([reader("ann", "x"), reader("bo", "x")])
  day.send(day.must_load("A"), day: 5)
  day.mark_left("A", january(6))
  expect day.label_on("A") is none and summary(day.insert("A")) == "bo: x"
}

test "a cartridge is kept if the clock has been set back since it left" {
  var day = day_with([reader("ann", "x"), reader("bo", "x")])
  day.send(day.must_load("A"), day: 30)
  day.mark_left("A", january(31))
  expect day.label_on("A") == 1 and day.insert("A") is none
}

fn Day.reasons(self) -> List<(Text, Reason)> { @waiting_list().map(each => (each.id, each.reason)) }

test "a reader waits while they have an unfilled wish and are owed a cartridge" {
  var day = day_with([
    reader("served", "s1 s2 s3"),
    reader("owed", "s1 s2 s3", 2),
    reader("filled", "x", 2),
    reader("away", "x", 0),
    reader("no_wishes", ""),
  ])
  for serial in ["A", "B", "C"] { day.send(day.must_load(serial)) }
  expect day.reasons() == [("owed", :no_cartridge)]
}

test "each waiting reader has a reason" {
  var day = day_with([
    reader("a", "s2 x"),
    reader("b", "huge"),
    reader("c", "y"),
    reader("d", "gone"),
    reader("e", "s4"),
  ])
  day.give_up(day.must_load("A"), copy_failed: true)
  day.mark_unavailable("y")
  books = day.catalog.books
  expect day.reasons() == [
    ("a", :copy_failed),
    ("b", :too_large(books["huge"])),
    ("c", :not_fetched(books["y"])),
    ("d", :not_in_catalog("gone")),
    ("e", :needs(books["s1"], books["s4"])),
  ]
}

test "a book is only called too large if none of the day's cartridges could hold it" {
  var day = day_with([reader("ann", "y")])
  day.give_up(day.must_load("A"), copy_failed: false)
  expect day.insert("small", 5) is none and day.reasons() == [("ann", :no_cartridge)]
}

type Few = Int where 0 <= it < 4
type Step = insert(slot: Few, tens: Few) | spoil(slot: Few) | label(slot: Few) | lose(Few) | retry

test "however loads overlap and fail, each reader gets the series once and in order" (
  steps: List<Step>,
) {
  var day = day_with([reader("ann", "s4 x s2 s1 s3", 9), reader("bo", "y s1 s2 s3 s4", 9)])
  var slots = Map<Int, Load>(), mailed = Map<Text, List<Text>>(), count = 0

  // These last steps fill whatever wishes are left.
  var ending: List<Step> = [:label(0), :label(1), :label(2), :label(3), :retry]
  for _ in 0..10 { ending.extend([:insert(0, 1), :label(0)]) }

  for step in steps + ending {
    match step {
      :insert(slot, tens) => if not slots.has(slot) {
        count += 1
        if day.insert("C{count}", tens * 10, slot) is some(load) { slots[slot] = load }
      }
      :spoil(slot) => if slots.swap_remove(slot) is some(load) { day.give_up(load, true) }
      :label(slot) => if slots.swap_remove(slot) is some(load) {
        day.send(load)
        mailed.get_or_insert(load.reader, []).append(load.books.map(book => book.id))
      }
      :lose(volume) => day.mark_unavailable("s{volume + 1}")
      :retry => day.retry_books()
    }
  }

  for id in ["ann", "bo"] {
    expect mailed[id].size == 5
    expect mailed[id].filter(book => book.starts_with("s")) == ids("s1 s2 s3 s4")
  }
}
