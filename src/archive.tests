fn Archive.add_read(edit self, name: Name, size: Size, errors: Errors = 0) -> Size {
  @add(name, Delivery { errors, line: Frozen.of(List.filled(size - 1, u8('A')) + ['\n']) })
}

// The numbers after the first of these are kept, up to the second.
fn Archive.range(self, name: Name) -> (Size, Size) {
  (@newest_dropped(name, max_errors), @newest(name))
}

test "each sample's reads are numbered from 1, whether or not they're kept" {
  var archive = Archive(each(0, 1, 1_000))
  names: List<Name> = ["oak", "elm", "oak", "oak", "elm"]
  var numbers = List<Size>()
  for name in names { numbers.push(archive.add_read(name, 31)) }
  expect numbers == [1, 1, 2, 3, 2] and archive.newest("ash") == 0
}

test "a read is kept while it and all later ones fit" {
  (keep_bytes, oak, elm) =
    each((0, 3, 1), (30, 3, 1), (31, 2, 1), (92, 2, 0), (93, 1, 0), (124, 0, 0))
  var archive = Archive(keep_bytes)
  names: List<Name> = ["oak", "oak", "elm", "oak"]
  for name in names { _ = archive.add_read(name, 31) }
  expect archive.range("oak") == (oak, 3) and archive.range("elm") == (elm, 1)
}

test "a read that's too large to keep leaves nothing kept" {
  var archive = Archive(100)
  _ = archive.add_read("oak", 31)
  _ = archive.add_read("elm", 101)
  _ = archive.add_read("oak", 31)
  expect archive.range("oak") == (1, 2) and archive.range("elm") == (1, 1)
}

test "a removed sample's reads still take room, and aren't its successor's" {
  var archive = Archive(93)
  names: List<Name> = ["elm", "oak", "oak"]
  for name in names { _ = archive.add_read(name, 31) }
  archive.forget("oak")
  expect archive.range("oak") == (0, 0) and archive.store?.names.size() == 1

  for _ in 0..3 { _ = archive.add_read("oak", 31) }
  expect archive.range("oak") == (0, 3) and archive.range("elm") == (1, 1)
}

// Returns the number that ends each line.
fn Stretch.numbers(self) -> List<Int> {
  @bytes.utf8_lossy().lines().filter_map(line => line.words().last()?.to_int())
}

test "a replay has the sample's later reads that are within its errors" {
  var archive = Archive(1_000)
  for errors in 0..=3 {
    _ = archive.add_read("oak", 3, errors)
    _ = archive.add_read("elm", 4)
  }

  stretch = archive.replay("oak", 2, Cursor { after: 1 }) else panic("they're all kept")
  expect stretch.bytes == "AA 2\nAA 3\n" and stretch.cursor.after == 4
}

test "a replay only fails for a dropped read that it's owed" {
  var archive = Archive(31)
  for errors in [0, 2, 1] { _ = archive.add_read("oak", 31, errors) }
  expect archive.replay("oak", 1, Cursor { after: 0 }) is none
  expect archive.replay("oak", 2, Cursor { after: 1 }) is none
  expect archive.replay("oak", 1, Cursor { after: 1 })?.numbers() == [3]
}

test "a stretch looks through only so many pages, though it finds nothing" {
  var archive = Archive(1 << 30)
  for _ in 0..max_stretch_pages { _ = archive.add_read("elm", 64 << 10) }
  _ = archive.add_read("oak", 31)
  first = archive.replay("oak", 0, Cursor { after: 0 }) else panic("it's kept")
  expect first.bytes.is_empty() and archive.replay("oak", 0, first.cursor)?.numbers() == [1]
}

type Event = oak(is_large: Bool, has_error: Bool) | elm(is_large: Bool) | replay
type Events = List<Event> where it.size <= 40
type Pages = Int where 1 <= it <= 6

// The slow model keeps every read, and adds up the later ones to tell whether one counts as kept.
test "a replay that reads overtake has no gap or repeat, and fails just when it's lost one" (
  events: Events,
  pages: Pages,
) {
  keep_bytes = pages * 70_000
  var archive = Archive(keep_bytes), cursor = Cursor { after: 0 }
  var sizes = List<Int>(), owed = List<(Int, Size)>()  // Each has its number and its position.
  for event in events + List.filled(8, Event.replay) {
    match event {
      :oak(is_large, has_error) => {
        size = if is_large { 40_000 } else { 31 }
        number = archive.add_read("oak", size, Int(has_error))
        if not has_error { owed.push((number, sizes.size)) }
        sizes.push(size)
      }
      :elm(is_large) => {
        size = if is_large { 70_000 } else { 31 }
        _ = archive.add_read("elm", size)
        sizes.push(size)
      }
      :replay => {
        is_lost = owed.any(((_, position)) => sizes[position..].sum() > keep_bytes)
        stretch = archive.replay("oak", 0, cursor) else {
          expect is_lost
          return
        }

        numbers = stretch.numbers()
        expect not is_lost and numbers == owed.first_items(numbers.size).map(each => each.0)
        owed.remove_range(0, numbers.size)

        // A real replay ends once it has caught up, so the next one starts afresh.
        after = stretch.cursor.after
        cursor = if after == archive.newest("oak") { Cursor { after } } else { stretch.cursor }
      }
    }
  }

  expect owed.is_empty()
}
