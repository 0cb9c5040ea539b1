// Counts the commonest unknown pairs of tags in a fixed amount of memory, although noise keeps
// bringing new ones. This is the Misra-Gries algorithm.
//
// A new pair that finds the table full is dropped, and starts a purge of the rarest pairs. No pair
// that's outside the table has been seen more times than there have been purges, and there's at
// most one purge for every `capacity + 1` reads.
import shared_state { Table, Visitor }
import ./tags { Pair }

// A pair was seen `reads` times since it entered the table, and up to `missed` times before.
pub data Count { reads: Size, missed: Size }

pub fn Count.at_most(self) -> Int { @reads + @missed }

pub data Unknown { tags: Pair, count: Count }

pub type Unknowns { capacity: Size, purges: Size = 0, counts: Table<Pair, Count> = Table() }
  claim @counts.size() <= @capacity

pub fn Unknowns.new(capacity: Size = 10_000) -> Unknowns { Unknowns { capacity } }

pub fn Unknowns.visit_tables(edit self, edit visitor: Visitor) { @counts.visit(edit visitor) }

pub fn Unknowns.add(edit self, seen: Pair) {
  if edit @counts.get_to_edit(seen) is some(count) {
    count.reads += 1
  } else if @counts.size() < @capacity {
    @counts.put(seen, Count { reads: 1, missed: @purges })
  } else {
    @purges += 1
    purges = @purges
    @counts.retain((_, count) => count.at_most() > purges)
  }
}

// Returns up to `limit` pairs, the commonest first. Ties are in alphabetical order.
pub fn Unknowns.commonest(self, limit: Size) -> List<Unknown> {
  var all = List<Unknown>()
  @counts.each((seen, count) => all.push(Unknown { tags: seen, count }))
  all.sort_by(unknown => (-unknown.count.reads, unknown.tags.first[..], unknown.tags.second[..]))
  all.truncate(limit)
  all
}
