// A read whose line is its number's last digit, repeated.
fn nth(number: Size, size: Size) -> Assigned {
  line = Frozen.of(List.filled(size, u8('0' + number % 10)))
  Assigned { series: SeriesId(number % 3), number, errors: number % 4, line }
}

// Reads the pages in turn, and leaves out the reads that have been dropped.
fn Tape.kept(self) -> List<Assigned> {
  var kept = List<Assigned>(), position: Size = 0
  while position < @end {
    page = @page_from(position).value
    for at, entry in page.entries {
      if page.start + at < @start { continue }
      line = Frozen.of(copy page.line(entry))
      kept.push(Assigned { series: entry.series, number: entry.number, errors: entry.errors, line })
    }

    position = page.end()
  }

  kept
}

test "a page ends with the read that fills it, and is freed with that read" {
  var tape = Tape()
  for number, size in [page_size - 1, 1 << 20, 17] { tape.push(nth(number, size)) }
  expect tape.page_from(0).value.end() == 2 and tape.page_from(2).value.end() == 3
  expect tape.pages.size() == 1 and tape.loose.size() == 1

  expect tape.drop_oldest().number == 0 and tape.page_from(0).start == 0
  expect tape.drop_oldest().number == 1 and tape.page_from(0).start == 2
  expect tape.pages.is_empty() and tape.bytes == 17
}

table Change | size: Size {
  drop       | 0
  tiny       | 17
  third      | page_size / 3
  nearly     | page_size - 17
  over       | page_size + 1
}

type Changes = List<Change> where it.size <= 24

test "a tape holds what a plain list does" (changes: Changes) {
  var tape = Tape(), plain = List<Assigned>()
  for number, change in changes {
    if change is not :drop {
      tape.push(nth(number, change.size))
      plain.push(nth(number, change.size))
    } else if not plain.is_empty() {
      expect tape.drop_oldest().number == plain.remove(0).number
    }

    expect tape.bytes == plain.sum(each => each.line.value.size)
  }

  expect tape.kept() == plain
}
