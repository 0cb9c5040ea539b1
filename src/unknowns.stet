// Counts the commonest unknown pairs of tags in a fixed amount of memory, although noise keeps
// bringing new ones. This is the Misra-Gries algorithm.
//
// A new pair that finds the table full is dropped, and starts a purge of the rarest pairs. No pair
// that's outside the table has been seen more times than there have been purges, and there's at
// most one purge for every `capacity + 1` reads.
import shared_state { Table, Visitor }
import ./tags { Pair }

// A pair was seen `reads` times since it entered the table, and up to `missed` times before.
pub data Count { reads: Size, missed: Size }

pub fn Count.at_most(self) -> Int { @reads + @missed }

pub data Unknown { tags: Pair, count: Count }

pub type Unknowns {
  pub readonly capacity: Size,
  purges: Size = 0,
  counts: Table<Pair, Count> = Table(),

  // Every pair that has been added, and the same rows as `counts` in a form that can be added up.
  pub readonly history: ProofOnly<List<Pair>> = proof_only([]),
  rows: ProofOnly<SpecMap<Pair, Count>> = proof_only(SpecMap<Pair, Count>()),
}
  claim @counts.size() <= @capacity

  // A pair's true count is within its row's bounds. One that has no row is rare.
  claim every seen: Pair {
    if @counts.get(seen) is some(count) {
      count.reads <= @history.count_of(seen) <= count.at_most() and count.missed <= @purges
    } else {
      @history.count_of(seen) <= @purges
    }
  }

  // Each purge uses up `capacity + 1` reads, and the rest are in the table.
  claim every seen: Pair {
    if @counts.get(seen) is some(count) { count.at_most() > @purges }
  }
  claim @purges * (@capacity + 1) + surplus(@rows, @purges) == @history.size
  claim are_same(@counts, @rows)

spec fn surplus(rows: SpecMap<Pair, Count>, purges: Int) -> Int {
  rows.entry_list().sum(row => row.value.reads + row.value.missed - purges)
}

spec fn are_same(counts: Table<Pair, Count>, rows: SpecMap<Pair, Count>) -> Bool {
  counts.size() == rows.size() and every seen: Pair { counts.get(seen) == rows.get(seen) }
}

pub fn Unknowns.new(capacity: Size = 10_000) -> Unknowns {
  claim result.capacity == capacity and result.history.is_empty()

  Unknowns { capacity }
}

pub fn Unknowns.visit_tables(edit self, edit visitor: Visitor) {
  claim @history == old @history and @capacity == old @capacity

  @counts.visit(edit visitor)
}

pub fn Unknowns.add(edit self, seen: Pair) {
  claim @history == old @history + [seen] and @capacity == old @capacity

  @history = proof_only(@history + [seen])
  if edit @counts.get_to_edit(seen) is some(count) {
    count.reads += 1
    @rows = proof_only(@rows.with_entry(seen, count))
  } else if @counts.size() < @capacity {
    count = Count { reads: 1, missed: @purges }
    @counts.put(seen, count)
    @rows = proof_only(@rows.with_entry(seen, count))
  } else {
    @purges += 1
    purge(edit @counts, edit @rows, @purges)
  }
}

// Removes the pairs that can't have been seen more times than there have been purges.
fn purge(
  edit counts: Table<Pair, Count>,
  edit rows: ProofOnly<SpecMap<Pair, Count>>,
  purges: Size,
) {
  proved require are_same(counts, rows)
  proved require every seen: Pair {
    if counts.get(seen) is some(count) { count.at_most() >= purges }
  }

  claim are_same(counts, rows) and counts.size() <= (old counts).size()
  claim surplus(rows, purges) == surplus(old rows, purges)
  claim every seen: Pair {
    if (old counts).get(seen) is some(count) and count.at_most() > purges {
      counts.get(seen) == count
    } else {
      counts.get(seen) is none
    }
  }

  rare = counts.keys_where((_, count) => count.at_most() <= purges)
  prove every seen in rare {
    counts.get(seen) is some(count) and count.at_most() == purges
  }

  prove every seen: Pair {
    if counts.get(seen) is some(count) and count.at_most() <= purges { rare.has(seen) }
  }

  for at, seen in rare {
    invariant are_same(counts, rows) and counts.size() <= (old counts).size()
    invariant surplus(rows, purges) == surplus(old rows, purges)
    invariant every each: Pair {
      if rare[..at].has(each) {
        counts.get(each) is none
      } else {
        counts.get(each) == (old counts).get(each)
      }
    }

    prove if rows.get(seen) is some(count) { count.reads + count.missed == purges }
    counts.remove(seen)
    rows = proof_only(rows.without(seen))
  }
}

// Returns up to `limit` pairs, the commonest first. Ties are in alphabetical order.
pub fn Unknowns.commonest(self, limit: Size) -> List<Unknown> {
  // A count is never overstated, and is short by no more than one read in `capacity + 1`.
  claim every unknown in result {
    unknown.count.reads <= @history.count_of(unknown.tags) <= unknown.count.at_most()
      and @is_nearly_as_common(unknown.count.reads, unknown.tags)
  }

  // A pair that's commoner than that is only left out of a full list that's shorter than the table,
  // and for others that are commoner or nearly as common.
  claim every seen: Pair {
    if @history.count_of(seen) * (@capacity + 1) > @history.size {
      any unknown in result { unknown.tags == seen }
        or (result.size == limit < @capacity
          and every unknown in result { @is_nearly_as_common(unknown.count.reads, seen) })
    }
  }

  claim result.size <= limit
  claim every at in 1..result.size { result[at - 1].count.reads >= result[at].count.reads }

  // A count is short by at most one for each purge, and purges are this rare.
  prove @purges * (@capacity + 1) <= @history.size

  var all = @ranked()
  all.truncate(limit)
  prove every seen: Pair {
    if @counts.get(seen) is some(count) {
      any unknown in all { unknown.tags == seen }
        or (all.size == limit < @capacity
          and every unknown in all { unknown.count.reads >= count.reads })
    }
  }

  all
}

fn Unknowns.ranked(self) -> List<Unknown> {
  claim result.size == @counts.size()
  claim every unknown in result { @counts.get(unknown.tags) == unknown.count }
  claim every seen: Pair {
    if @counts.has(seen) {
      any unknown in result { unknown.tags == seen }
    }
  }

  claim every later in 0..result.size {
    every earlier in 0..later { result[earlier].count.reads >= result[later].count.reads }
  }

  pairs = @counts.keys()
  if pairs.size != @counts.size() { panic("a Table has one key for each row") }
  prove every seen: Pair {
    if @counts.has(seen) { pairs.has(seen) }
  }

  var all = pairs.map(seen => Unknown { tags: seen, count: @counts.at(seen) })
  prove every at in 0..pairs.size { all[at].tags == pairs[at] }
  prove every seen: Pair {
    if @counts.has(seen) {
      any unknown in all { unknown.tags == seen }
    }
  }

  all.sort_by(unknown => (-unknown.count.reads, unknown.tags.first[..], unknown.tags.second[..]))
  all
}

// Whether `reads` is short of the pair's true count by no more than one read in `capacity + 1`.
spec fn Unknowns.is_nearly_as_common(self, reads: Int, seen: Pair) -> Bool {
  (@history.count_of(seen) - reads) * (@capacity + 1) <= @history.size
}
