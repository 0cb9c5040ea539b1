// Numbers each sample's reads, and keeps the latest for laboratories that resume.
import shared_state { Table, Visitor }
import ./delivery { Delivery, add_numbered, with_number }
import ./samples { Name }
import ./tags { Errors, max_errors }
import ./tape { Assigned, Page, SeriesId, Tape, size_of }

// A stretch of a replay ends once it suits one write, or has looked through this many pages. So it
// takes under a millisecond.
const stretch_size = 64 << 10
const max_stretch_pages = 64

// What the claims know of a read, whether or not it's still kept.
pub data Past { errors: Errors, line: List<u8>, position: Size }

data Series {
  id: SeriesId,  // The position of its first read, which tells it apart on the tape.
  count: Size = 0,

  // For each allowance of errors, the number of the newest read within it that's no longer kept.
  dropped: [Size; max_errors + 1] = [0; max_errors + 1],

  reads: ProofOnly<List<Past>> = proof_only([]),  // Read number n is at n - 1.
}

data Store {
  keep_bytes: Size,
  tape: Tape = Tape(),
  names: Table<SeriesId, Name> = Table(),  // This has a row for each series.
}

pub type Archive {
  series: Table<Name, Series> = Table(),  // A sample has one from its first read until its removal.

  // Each table slows every change a little, so a broker that keeps nothing does without these.
  store: Store?,
}
  claim every name: Name {
    if @series.get(name) is some(series) { series.count == series.reads.size > 0 }
  }

  claim if @store is some(store) { store.is_indexed_by(@series) and store.keeps_just_enough() }
  claim every name: Name {
    if @series.get(name) is some(series) { series.knows_dropped(@first_kept()) }
  }

  claim every name: Name {
    if @store is none and @series.get(name) is some(series) {
      every past in series.reads { past.position == 0 }
    }
  }

  // What `keeps` goes by: the limit never changes, and only a new read adds to the history.
  claim every method { @keep_bytes() == (old self).keep_bytes() }
  claim every method except [add] { @history() == (old self).history() }

// Without a store, every read is at position 0.
spec fn Archive.first_kept(self) -> Int { @store?.tape.start else 1 }

// Whether `dropped` is what its comment says, if the tape's reads are kept from `first_kept` on.
spec fn Series.knows_dropped(self, first_kept: Int) -> Bool {
  every allowed in 0..=max_errors {
    newest = @dropped[allowed]
    newest <= @reads.size
      and (newest == 0
        or (@reads[newest - 1].position < first_kept and @reads[newest - 1].errors <= allowed))
      and every at in newest..@reads.size {
        @reads[at].position >= first_kept or @reads[at].errors > allowed
      }
  }
}

// Whether ids and names lead to each other, and the next position is free to be a new series' id.
spec fn Store.is_indexed_by(self, all: Table<Name, Series>) -> Bool {
  (every name: Name {
    if all.get(name) is some(series) {
      @names.get(series.id) == name and series.is_on(@tape.history)
    }
  })
    and (every id: SeriesId {
      if @names.get(id) is some(name) { all.get(name)?.id == id }
    })
    and every assigned in @tape.history { Int(assigned.series) < @tape.history.size }
}

// Whether the tape's reads that have this id are just the series' own, in order.
spec fn Series.is_on(self, history: [Assigned]) -> Bool {
  Int(@id) < history.size
    and (every at, past in @reads {
      past.position < history.size
        and history[past.position].series == @id
        and history[past.position].number == at + 1
        and history[past.position].errors == past.errors
        and history[past.position].line.value == past.line
    })
    and (every position, assigned in history {
      if assigned.series == @id {
        1 <= assigned.number <= @reads.size and @reads[assigned.number - 1].position == position
      }
    })
    and every later in 0..@reads.size {
      every earlier in 0..later { @reads[earlier].position < @reads[later].position }
    }
}

spec fn Store.keeps_just_enough(self) -> Bool {
  @tape.bytes <= @keep_bytes and @has_dropped_no_more()
}

spec fn Store.has_dropped_no_more(self) -> Bool {
  @tape.start == 0 or size_of(@tape.history[@tape.start - 1..]) > @keep_bytes
}

// The reads that the sample has had since it was registered. Number n is at n - 1.
pub spec fn Archive.reads(self, name: Name) -> [Past] {
  series = @series.get(name) else return []
  series.reads
}

pub spec fn Archive.keep_bytes(self) -> Int { @store?.keep_bytes else 0 }

// Every sample's reads, even a removed one's, by their positions. It's empty if nothing is kept.
spec fn Archive.history(self) -> [Assigned] {
  store = @store else return []
  store.tape.history
}

// Whether the read and all later ones, of any sample, come to `keep_bytes` at most.
pub spec fn Archive.keeps(self, past: Past) -> Bool {
  past.position < @history().size and size_of(@history()[past.position..]) <= @keep_bytes()
}

// Whether all the sample's reads above this number are kept, of those that are within these errors.
pub spec fn Archive.keeps_after(self, name: Name, errors: Int, after: Int) -> Bool {
  every at, past in @reads(name) { at < after or past.errors > errors or @keeps(past) }
}

proof fn kept_from_start(archive: Archive, name: Name) {
  claim every past in archive.reads(name) {
    archive.keeps(past) == (past.position >= archive.first_kept())
  }

  if archive.store is some(store) {
    prove every position in 0..store.tape.history.size {
      (size_of(store.tape.history[position..]) <= store.keep_bytes)
        == (position >= store.tape.start)
    } by {
      later_is_smaller(store.tape.history, position, store.tape.start - 1)
    }
  }
}

proof fn later_is_smaller(history: [Assigned], earlier: Int, later: Int) {
  claim if 0 <= earlier <= later <= history.size {
    size_of(history[later..]) <= size_of(history[earlier..])
  }
}

pub fn Archive.new(keep_bytes: Size) -> Archive {
  claim every name: Name { result.reads(name).is_empty() }
  claim result.keep_bytes() == keep_bytes

  Archive { store: if keep_bytes > 0 { Store { keep_bytes } } else { none } }
}

pub fn Archive.visit_tables(edit self, edit visitor: Visitor) {
  claim every name: Name { @reads(name) == (old self).reads(name) }
  claim @end() == (old self).end()

  @series.visit(edit visitor)
  edit store = @store else return
  store.tape.visit_tables(edit visitor)
  store.names.visit(edit visitor)
}

// The position of the next read.
pub fn Archive.end(self) -> Size { @store?.tape.end else 0 }

// The number of the sample's newest read, or 0.
pub fn Archive.newest(self, name: Name) -> Size {
  claim result == @reads(name).size

  @series.get(name)?.count else 0
}

// The number of the sample's newest read that's within these errors and no longer kept, or 0.
pub fn Archive.newest_dropped(self, name: Name, errors: Errors) -> Size {
  claim result <= @reads(name).size
  claim every after: Size { @keeps_after(name, errors, after) == (after >= result) }

  proof kept_from_start(self, name)
  (@series.get(name) else return 0).dropped[errors]
}

// Gives the read its sample's next number, which it returns.
pub fn Archive.add(edit self, name: Name, delivery: Delivery) -> Size {
  claim @reads(name)
    == (old self).reads(name)
      + [Past { errors: delivery.errors, line: delivery.line.value, position: (old self).end() }]
  claim result == @reads(name).size and @end() >= (old self).end()
  claim every other: Name { other == name or @reads(other) == (old self).reads(other) }
  claim if @keep_bytes() > 0 {
    @history().size == (old self).end() + 1
      and @history()[..(old self).end()] == (old self).history()
      and @history()[(old self).end()].line.value == delivery.line.value
  }

  position = @end()
  edit series = @series.get_or_insert(name, Series { id: SeriesId(position) })
  series.count += 1
  series.reads = proof_only(
    series.reads + [Past { errors: delivery.errors, line: delivery.line.value, position }]
  )
  number = series.count
  edit store = @store else {
    series.note_dropped(number, delivery.errors)
    return number
  }

  if number == 1 { store.names.put(series.id, name) }
  store.tape.push(Assigned {
    series: series.id,
    number,
    errors: delivery.errors,
    line: delivery.line,
  })

  store.drop_excess(edit @series)
  number
}

fn Store.drop_excess(edit self, edit all: Table<Name, Series>) {
  proved require @is_indexed_by(all) and @has_dropped_no_more()
  proved require every name: Name {
    if all.get(name) is some(series) { series.knows_dropped(@tape.start) }
  }

  claim @is_indexed_by(all) and @keeps_just_enough()
  claim @tape.history == old @tape.history and @keep_bytes == old @keep_bytes
  claim only_drops(all, old all, @tape.start)

  while @tape.bytes > @keep_bytes {
    invariant @is_indexed_by(all) and @has_dropped_no_more()
    invariant @tape.history == old @tape.history and @keep_bytes == old @keep_bytes
    invariant only_drops(all, old all, @tape.start)

    oldest = @tape.drop_oldest()
    owner = @names.get(oldest.series) else continue
    all.at_to_edit(owner).note_dropped(oldest.number, oldest.errors)
  }
}

// Whether each series is as it was, except that it knows of the reads that have been dropped.
spec fn only_drops(
  now: Table<Name, Series>,
  earlier: Table<Name, Series>,
  first_kept: Int,
) -> Bool {
  every name: Name {
    if now.get(name) is some(series) {
      earlier.get(name) is some(was) and series.is_like(was) and series.knows_dropped(first_kept)
    } else {
      earlier.get(name) is none
    }
  }
}

spec fn Series.is_like(self, other: Series) -> Bool {
  @id == other.id and @count == other.count and @reads == other.reads
}

fn Series.note_dropped(edit self, number: Size, errors: Errors) {
  claim @is_like(old self)
  claim every allowed in 0..=max_errors {
    @dropped[allowed] == if allowed >= errors { number } else { (old @dropped)[allowed] }
  }

  for allowed in errors..max_errors + 1 { @dropped[allowed] = number }
}

// The sample's reads stay on the tape until their turn comes, but no name leads to them.
pub fn Archive.forget(edit self, name: Name) {
  claim @reads(name).is_empty() and @end() == (old self).end()
  claim every other: Name { other == name or @reads(other) == (old self).reads(other) }

  series = @series.get(name) else return
  if edit @store is some(store) { store.names.remove(series.id) }
  @series.remove(name)
}

// ## Replaying

// A replay has dealt with the numbers up to `after`, and the next isn't on the tape before
// `position`.
pub data Cursor { after: Size, position: Size = 0 }

pub spec fn Cursor.is_within(self, reads: [Past], end: Int) -> Bool {
  @after <= reads.size
    and @position <= end
    and (@after == reads.size or @position <= reads[@after].position)
}

// The lines for the reads that are numbered above `after` and up to `through`, and within `errors`.
pub spec fn owed(reads: [Past], errors: Int, after: Int, through: Int) -> [u8] {
  decreases through

  if through <= after or not (1 <= through <= reads.size) { return [] }
  past = reads[through - 1]
  owed(reads, errors, after, through - 1)
    + if past.errors <= errors { with_number(past.line, through) } else { [] }
}

// Two stretches, or two replays, come to just what one would, whatever reads came between them.
pub proof fn stretches_join(
  reads: [Past],
  later: [Past],
  errors: Int,
  after: Size,
  middle: Size,
  through: Size,
) {
  require reads.is_prefix_of(later), after <= middle <= reads.size, middle <= through <= later.size
  claim owed(reads, errors, after, middle) + owed(later, errors, middle, through)
    == owed(later, errors, after, through)
  decreases through

  if through > middle {
    stretches_join(reads, later, errors, after, middle, through - 1)
  } else if middle > after {
    stretches_join(reads, later, errors, after, middle - 1, middle - 1)
  }
}

proof fn nothing_owed(reads: [Past], errors: Int, after: Int, through: Int) {
  require every at, past in reads { not (after <= at < through) or past.errors > errors }
  claim owed(reads, errors, after, through).is_empty()
  decreases through

  if through > max(after, 0) { nothing_owed(reads, errors, after, through - 1) }
}

// The lines for some of a replay, and where it has got to with those. The last stretch is the one
// that reaches the sample's newest number.
pub data Stretch { bytes: List<u8> = [], cursor: Cursor, is_last: Bool }

// Takes a replay a little further. It returns none if a read that's owed is no longer kept.
pub fn Archive.replay(self, name: Name, errors: Errors, from: Cursor) -> Stretch? {
  proved require from.is_within(@reads(name), @end())
  claim (result is not none) == @keeps_after(name, errors, from.after)
  claim if result is some(stretch) {
    stretch.bytes == owed(@reads(name), errors, from.after, stretch.cursor.after)
      and stretch.cursor.after >= from.after
      and stretch.cursor.is_within(@reads(name), @end())
      and stretch.is_last == (stretch.cursor.after == @reads(name).size)
  }

  if @newest_dropped(name, errors) > from.after { return none }

  // Any others that have been dropped have too many errors.
  after = max(from.after, @newest_dropped(name, max_errors))
  proof kept_from_start(self, name)
  proof nothing_owed(@reads(name), errors, from.after, after)

  var stretch = Stretch { cursor: Cursor { ..from, after }, is_last: after == @newest(name) }
  series = @series.get(name) else return stretch
  store = @store else return stretch
  for _ in 0..max_stretch_pages {
    invariant stretch.cursor.after >= after
      and stretch.cursor.is_within(series.reads, store.tape.end)
    invariant stretch.bytes == owed(series.reads, errors, from.after, stretch.cursor.after)

    if stretch.is_last or stretch.bytes.size >= stretch_size { break }
    page = store.tape.page_from(stretch.cursor.position)
    stretch.add_page(
      page.value,
      series,
      errors,
      proof_only(store.tape.history),
      proof_only(from.after),
    )
  }

  stretch
}

// Adds what the page has of the series. `first` is the number that the stretch began after.
fn Stretch.add_page(
  edit self,
  page: Page,
  series: Series,
  errors: Errors,
  history: ProofOnly<List<Assigned>>,
  first: ProofOnly<Size>,
) {
  proved require page.agrees_with(history) and series.is_on(history)
  proved require first <= @cursor.after < series.reads.size
  proved require page.start <= series.reads[@cursor.after].position
  proved require @bytes == owed(series.reads, errors, first, @cursor.after)
  claim @bytes == owed(series.reads, errors, first, @cursor.after)
  claim @cursor.after >= old @cursor.after and @cursor.is_within(series.reads, history.size)
  claim @is_last == (@cursor.after == series.count)

  for at, entry in page.entries {
    invariant old @cursor.after <= @cursor.after <= series.reads.size
    invariant @cursor.after == series.reads.size
      or page.start + at <= series.reads[@cursor.after].position

    if entry.series != series.id or entry.number <= @cursor.after { continue }

    // There's no gap, since the series is in order and its next read isn't before this position.
    prove entry.number == @cursor.after + 1
    if entry.errors <= errors { add_numbered(edit @bytes, page.line(entry), entry.number) }
    @cursor.after = entry.number
  }

  @cursor.position = page.end()
  @is_last = @cursor.after == series.count
}
