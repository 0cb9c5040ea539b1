// Numbers each sample's reads, and keeps the latest for laboratories that resume.
import shared_state { Table, Visitor }
import ./delivery { Delivery, add_numbered }
import ./samples { Name }
import ./tags { Errors, max_errors }
import ./tape { Assigned, Page, SeriesId, Tape }

// A stretch of a replay ends once it suits one write, or has looked through this many pages. So it
// takes under a millisecond.
const stretch_size = 64 << 10
const max_stretch_pages = 64

data Series {
  id: SeriesId,  // The position of its first read, which tells it apart on the tape.
  count: Size = 0,

  // For each allowance of errors, the number of the newest read within it that's no longer kept.
  dropped: [Size; max_errors + 1] = [0; max_errors + 1],
}

data Store {
  keep_bytes: Size,
  tape: Tape = Tape(),
  names: Table<SeriesId, Name> = Table(),  // This has a row for each series.
}

pub type Archive {
  series: Table<Name, Series> = Table(),  // A sample has one from its first read until its removal.

  // Each table slows every change a little, so a broker that keeps nothing does without these.
  store: Store?,
}

pub fn Archive.new(keep_bytes: Size) -> Archive {
  Archive { store: if keep_bytes > 0 { Store { keep_bytes } } else { none } }
}

pub fn Archive.visit_tables(edit self, edit visitor: Visitor) {
  @series.visit(edit visitor)
  edit store = @store else return
  store.tape.visit_tables(edit visitor)
  store.names.visit(edit visitor)
}

// The number of the sample's newest read, or 0.
pub fn Archive.newest(self, name: Name) -> Size { @series.get(name)?.count else 0 }

// The number of the sample's newest read that's within these errors and no longer kept, or 0.
pub fn Archive.newest_dropped(self, name: Name, errors: Errors) -> Size {
  (@series.get(name) else return 0).dropped[errors]
}

// Gives the read its sample's next number, which it returns.
pub fn Archive.add(edit self, name: Name, delivery: Delivery) -> Size {
  edit series = @series.get_or_insert(name, Series { id: SeriesId(@store?.tape.end else 0) })
  series.count += 1
  number = series.count
  edit store = @store else {
    series.note_dropped(number, delivery.errors)
    return number
  }

  if number == 1 { store.names.put(series.id, name) }
  store.tape.push(Assigned {
    series: series.id,
    number,
    errors: delivery.errors,
    line: delivery.line,
  })

  while store.tape.bytes > store.keep_bytes {
    oldest = store.tape.drop_oldest()
    owner = store.names.get(oldest.series) else continue
    @series.at_to_edit(owner).note_dropped(oldest.number, oldest.errors)
  }

  number
}

fn Series.note_dropped(edit self, number: Size, errors: Errors) {
  for allowed in errors..max_errors + 1 { @dropped[allowed] = number }
}

// The sample's reads stay on the tape until their turn comes, but no name leads to them.
pub fn Archive.forget(edit self, name: Name) {
  series = @series.get(name) else return
  if edit @store is some(store) { store.names.remove(series.id) }
  @series.remove(name)
}

// ## Replaying

// A replay has dealt with the numbers up to `after`, and the next isn't on the tape before
// `position`.
pub data Cursor { after: Size, position: Size = 0 }

// The lines for some of a replay, and where it has got to with those.
pub data Stretch { bytes: List<u8> = [], cursor: Cursor }

// Takes a replay a little further. It returns none if a read that's owed is no longer kept.
pub fn Archive.replay(self, name: Name, errors: Errors, from: Cursor) -> Stretch? {
  if @newest_dropped(name, errors) > from.after { return none }

  // Any others that have been dropped have too many errors.
  after = max(from.after, @newest_dropped(name, max_errors))
  var stretch = Stretch { cursor: Cursor { ..from, after } }
  series = @series.get(name) else return stretch
  store = @store else return stretch
  for _ in 0..max_stretch_pages {
    if stretch.cursor.after == series.count or stretch.bytes.size >= stretch_size { break }
    stretch.add_page(store.tape.page_from(stretch.cursor.position).value, series.id, errors)
  }

  stretch
}

fn Stretch.add_page(edit self, page: Page, id: SeriesId, errors: Errors) {
  for entry in page.entries {
    if entry.series != id or entry.number <= @cursor.after { continue }
    if entry.errors <= errors { add_numbered(edit @bytes, page.line(entry), entry.number) }
    @cursor.after = entry.number
  }

  @cursor.position = page.end()
}
