// The latest assigned reads of all the samples, oldest first. A read's position is how many came
// before it.
//
// A gigabyte can be 60 million reads. With a row for each, they'd take ten times that, and growing
// the table would pause everyone. So they're packed into pages, which never change.
import shared_state { Table, Visitor }
import ./tags { Errors }

// A page ends with the read that brings its lines to this size.
const page_size = 64 << 10

// A series is the reads that a sample has between being registered and being removed.
pub type SeriesId = distinct Int

pub data Assigned { series: SeriesId, number: Size, errors: Errors, line: Frozen<List<u8>> }

// A read, and where its line is in its page. It takes 24 bytes, which memory.stet relies on.
pub data Entry { series: SeriesId, number: Size, size: u32, offset: u16, errors: u8 }

pub data Page { start: Size, entries: List<Entry>, lines: List<u8> }

pub fn Page.end(self) -> Size { @start + @entries.size }

pub fn Page.line(self, entry: Entry) -> [u8] {
  @lines[entry.offset..Int(entry.offset) + entry.size]
}

// Whether the page has just the reads that are at its positions in `history`.
pub spec fn Page.agrees_with(self, history: [Assigned]) -> Bool {
  @start + @entries.size <= history.size
    and every at in 0..@entries.size { is_packed(history[@start + at], @entries[at], @lines) }
}

spec fn is_packed(assigned: Assigned, entry: Entry, lines: [u8]) -> Bool {
  entry.describes(assigned)
    and entry.offset + entry.size <= lines.size
    and lines[entry.offset..entry.offset + entry.size] == assigned.line.value
}

pub spec fn Entry.describes(self, assigned: Assigned) -> Bool {
  @series == assigned.series
    and @number == assigned.number
    and @errors == assigned.errors
    and @size == assigned.line.value.size
}

pub spec fn size_of(reads: [Assigned]) -> Int { reads.sum(each => each.line.value.size) }

pub type Tape {
  // The reads at these positions are kept, and their lines come to this many bytes.
  pub readonly start: Size = 0,
  pub readonly end: Size = 0,
  pub readonly bytes: Size = 0,

  // Each page is filed under its start. The first may begin with reads that have been dropped.
  pages: Table<Size, Frozen<Page>> = Table(),
  first_page: Size = 0,

  // The reads that will make up the next page, by their positions.
  loose: Table<Size, Assigned> = Table(),
  next_page: Size = 0,
  loose_bytes: Size = 0,

  // Every read that has been pushed.
  pub readonly history: ProofOnly<List<Assigned>> = proof_only([]),
}
  claim @first_page <= @start <= @end == @history.size and @next_page <= @end
  claim @bytes == size_of(@history[@start..])
  claim every position in @next_page..@end { @loose.get(position) == @history[position] }
  claim every position: Size {
    if @pages.get(position) is some(page) {
      page.start == position and page.value.agrees_with(@history)
    }
  }

pub fn Tape.new() -> Tape {
  claim result.history.is_empty()

  Tape {}
}

pub fn Tape.visit_tables(edit self, edit visitor: Visitor) {
  claim @history == old @history and @start == old @start

  @pages.visit(edit visitor)
  @loose.visit(edit visitor)
}

pub fn Tape.push(edit self, assigned: Assigned) {
  claim @history == old @history + [assigned] and @start == old @start

  @history = proof_only(@history + [assigned])
  @loose.put(@end, assigned)
  @end += 1
  @bytes += assigned.line.value.size
  @loose_bytes += assigned.line.value.size
  if @loose_bytes < page_size { return }

  @pages.put(@next_page, Frozen.of(@pack_loose()))
  for position in @next_page..@end { @loose.remove(position) }
  @next_page = @end
  @loose_bytes = 0
}

fn Tape.pack_loose(self) -> Page {
  claim result.start == @next_page and result.agrees_with(@history)

  var entries = List<Entry>(), lines = List<u8>()
  entries.reserve(@end - @next_page)
  lines.reserve(@loose_bytes)
  for position in @next_page..@end {
    invariant entries.size == position - @next_page

    assigned = @loose.at(position)
    entries.push(assigned.entry(offset: u16(lines.size)))
    lines.extend(assigned.line.value)
  }

  Page { start: @next_page, entries, lines }
}

fn Assigned.entry(self, offset: u16) -> Entry {
  Entry {
    series: @series,
    number: @number,
    size: u32(@line.value.size),
    offset,
    errors: u8(@errors),
  }
}

// Stops keeping the oldest read, and returns it. Its page is freed along with its last read.
pub fn Tape.drop_oldest(edit self) -> Entry {
  require @start < @end
  claim @history == old @history and @start == old @start + 1
  claim result.describes(@history[old @start])

  oldest = if @start >= @next_page {
    @loose.at(@start).entry(offset: 0)
  } else {
    @pages.at(@first_page).entries[@start - @first_page]
  }

  @start += 1
  @bytes -= oldest.size
  if @pages.get(@first_page)?.value.end() == @start {
    @pages.remove(@first_page)
    @first_page = @start
  }

  oldest
}

// Returns the page that starts at `position`, which is 0 or where an earlier page ended. If that
// page has been freed, it returns the oldest one. The newest page may not be full, or may be empty.
pub fn Tape.page_from(self, position: Size) -> Frozen<Page> {
  claim result.value.agrees_with(@history) and result.start <= max(position, @start)

  start = max(position, @first_page)
  if start == @next_page { Frozen.of(@pack_loose()) } else { @pages.at(start) }
}
