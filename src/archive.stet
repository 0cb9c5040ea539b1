// Numbers each sample's reads, and keeps the latest for laboratories that resume.
import shared_state { Table, Visitor }
import ./delivery { Delivery }
import ./samples { Name }
import ./tags { Errors, max_errors }
import ./tape { Assigned, SeriesId, Tape }

data Series {
  id: SeriesId,  // The position of its first read, which tells it apart on the tape.
  count: Size = 0,

  // For each allowance of errors, the number of the newest read within it that's no longer kept.
  dropped: [Size; max_errors + 1] = [0; max_errors + 1],
}

data Store {
  keep_bytes: Size,
  tape: Tape = Tape(),
  names: Table<SeriesId, Name> = Table(),  // This has a row for each series.
}

pub type Archive {
  series: Table<Name, Series> = Table(),  // A sample has one from its first read until its removal.

  // Each table slows every change a little, so a broker that keeps nothing does without these.
  store: Store?,
}

pub fn Archive.new(keep_bytes: Size) -> Archive {
  Archive { store: if keep_bytes > 0 { Store { keep_bytes } } else { none } }
}

pub fn Archive.visit_tables(edit self, edit visitor: Visitor) {
  @series.visit(edit visitor)
  edit store = @store else return
  store.tape.visit_tables(edit visitor)
  store.names.visit(edit visitor)
}

// The number of the sample's newest read, or 0.
pub fn Archive.newest(self, name: Name) -> Size { @series.get(name)?.count else 0 }

// The number of the sample's newest read that's within these errors and no longer kept, or 0.
pub fn Archive.newest_dropped(self, name: Name, errors: Errors) -> Size {
  (@series.get(name) else return 0).dropped[errors]
}

// Gives the read its sample's next number, which it returns.
pub fn Archive.add(edit self, name: Name, delivery: Delivery) -> Size {
  edit series = @series.get_or_insert(name, Series { id: SeriesId(@store?.tape.end else 0) })
  series.count += 1
  number = series.count
  edit store = @store else {
    series.note_dropped(number, delivery.errors)
    return number
  }

  if number == 1 { store.names.put(series.id, name) }
  store.tape.push(Assigned {
    series: series.id,
    number,
    errors: delivery.errors,
    line: delivery.line,
  })

  while store.tape.bytes > store.keep_bytes {
    oldest = store.tape.drop_oldest()
    owner = store.names.get(oldest.series) else continue
    @series.at_to_edit(owner).note_dropped(oldest.number, oldest.errors)
  }

  number
}

fn Series.note_dropped(edit self, number: Size, errors: Errors) {
  for allowed in errors..max_errors + 1 { @dropped[allowed] = number }
}

// The sample's reads stay on the tape until their turn comes, but no name leads to them.
pub fn Archive.forget(edit self, name: Name) {
  series = @series.get(name) else return
  if edit @store is some(store) { store.names.remove(series.id) }
  @series.remove(name)
}
