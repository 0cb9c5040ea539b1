// Numbers each sample's reads, and keeps the latest for laboratories that resume.
import shared_state { Table, Visitor }
import ./delivery { Delivery }
import ./samples { Name }
import ./tags { Errors, max_errors }
import ./tape { Assigned, SeriesId, Tape }

data Series {
  id: SeriesId,  // The position of its first read, so no two series have the same.
  count: Size = 0,

  // For each allowance of errors, the number of the newest read within it that's no longer kept.
  dropped: [Size; max_errors + 1] = [0; max_errors + 1],
}

pub type Archive {
  pub readonly keep_bytes: Size,
  tape: Tape = Tape(),

  // A sample has a row in each of these from its first read until it's removed.
  series: Table<Name, Series> = Table(),
  names: Table<SeriesId, Name> = Table(),
}

pub fn Archive.new(keep_bytes: Size) -> Archive { Archive { keep_bytes } }

pub fn Archive.visit_tables(edit self, edit visitor: Visitor) {
  @tape.visit_tables(edit visitor)
  @series.visit(edit visitor)
  @names.visit(edit visitor)
}

// The number of the sample's newest read, or 0.
pub fn Archive.newest(self, name: Name) -> Size { @series.get(name)?.count else 0 }

// The number of the sample's newest read that's within these errors and no longer kept, or 0.
pub fn Archive.newest_dropped(self, name: Name, errors: Errors) -> Size {
  (@series.get(name) else return 0).dropped[errors]
}

// Gives the read its sample's next number, which it returns.
pub fn Archive.add(edit self, name: Name, delivery: Delivery) -> Size {
  edit series = @series.get_or_insert(name, Series { id: SeriesId(@tape.end) })
  if series.count == 0 { @names.put(series.id, name) }
  series.count += 1
  number = series.count
  assigned = Assigned { series: series.id, number, errors: delivery.errors, line: delivery.line }

  // This is a shortcut, so that a broker that keeps nothing doesn't pay for the tape.
  if @keep_bytes == 0 {
    series.note_dropped(number, assigned.errors)
    @tape.skip()
    return number
  }

  @tape.push(assigned)
  while @tape.bytes > @keep_bytes {
    oldest = @tape.drop_oldest()
    owner = @names.get(oldest.series) else continue
    @series.at_to_edit(owner).note_dropped(oldest.number, oldest.errors)
  }

  number
}

fn Series.note_dropped(edit self, number: Size, errors: Errors) {
  for allowed in errors..max_errors + 1 { @dropped[allowed] = number }
}

// The sample's reads stay on the tape until their turn comes, but no name leads to them.
pub fn Archive.forget(edit self, name: Name) {
  @names.remove((@series.get(name) else return).id)
  @series.remove(name)
}
