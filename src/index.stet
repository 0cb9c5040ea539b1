// An index of near matches, which finds the few samples that a read could belong to.
//
// If a tag is cut into n + 1 pieces, n errors must leave one piece untouched. So a sample that
// allows n errors is filed under each combination of a piece of its first tag and a piece of its
// second. That's at most 16 keys, where listing every pair within 3 errors would take millions.
import fnv
import ./tags { Errors, Pair, differences, is_within }

// Each key has the positions of some samples in the registry.
pub type Index { positions: Map<u64, List<Size>> = Map() }

pub fn Index.new() -> Index { Index {} }

// Whether the sample at `position` is filed under all the keys for these tags and errors.
pub spec fn Index.covers(self, position: Int, wanted: Pair, errors: Errors) -> Bool {
  every i in 0..=errors {
    every j in 0..=errors { @has(key(wanted, errors, i, j), position) }
  }
}

spec fn Index.has(self, key: u64, position: Int) -> Bool {
  @positions.get(key) is some(filed) and any each in filed { each == position }
}

// Whether this has all that `earlier` had.
pub spec fn Index.keeps(self, earlier: Index) -> Bool {
  every key: u64 {
    every position: Int {
      if earlier.has(key, position) { @has(key, position) }
    }
  }
}

pub fn Index.add(edit self, position: Size, wanted: Pair, errors: Errors) {
  claim @covers(position, wanted, errors) and @keeps(old self)

  for i in 0..errors + 1 {
    invariant @keeps(old self)
    invariant every a in 0..i {
      every b in 0..=errors { @has(key(wanted, errors, a, b), position) }
    }

    spec before = self
    for j in 0..errors + 1 {
      invariant @keeps(before)
      invariant every b in 0..j { @has(key(wanted, errors, i, b), position) }

      @file(key(wanted, errors, i, j), position)
    }
  }
}

fn Index.file(edit self, key: u64, position: Size) {
  claim @has(key, position) and @keeps(old self)

  @positions.get_or_insert(key, []).push(position)
}

// Returns every sample that allows exactly `errors` and matches `seen`, and usually few others.
pub fn Index.candidates(self, seen: Pair, errors: Errors) -> List<Size> {
  claim every position: Size {
    every wanted: Pair {
      if @covers(position, wanted, errors) and is_within(seen, wanted, errors) {
        result.has(position)
      }
    }
  } by {
    shares_a_key(seen, wanted, errors)
  }

  var found = List<Size>()
  for i in 0..errors + 1 {
    invariant every a in 0..i {
      every b in 0..=errors { @all_in(key(seen, errors, a, b), found) }
    }

    spec before = found
    for j in 0..errors + 1 {
      invariant every position in before { found.has(position) }
      invariant every b in 0..j { @all_in(key(seen, errors, i, b), found) }

      if @positions.get(key(seen, errors, i, j)) is some(filed) { found.extend(filed) }
    }
  }

  found
}

spec fn Index.all_in(self, key: u64, found: [Size]) -> Bool {
  every position: Size {
    if @has(key, position) { found.has(position) }
  }
}

// Two keys that collide only add a candidate.
fn key(pair: Pair, errors: Errors, i: Errors, j: Errors) -> u64 {
  require i <= errors, j <= errors

  which = fnv.hash_64([u8(errors), u8(i), u8(j)])
  fnv.hash_64(piece(pair.second, errors, j), fnv.hash_64(piece(pair.first, errors, i), which))
}

fn piece(tag: [u8], errors: Errors, i: Errors) -> [u8] {
  require i <= errors

  tag[tag.size * i / (errors + 1)..tag.size * (i + 1) / (errors + 1)]
}

proof fn shares_a_key(seen: Pair, wanted: Pair, errors: Errors) {
  claim if is_within(seen, wanted, errors) {
    any i in 0..=errors {
      any j in 0..=errors { key(seen, errors, i, j) == key(wanted, errors, i, j) }
    }
  }

  if is_within(seen, wanted, errors) {
    shares_a_piece(seen.first, wanted.first, errors)
    shares_a_piece(seen.second, wanted.second, errors)
  }
}

proof fn shares_a_piece(a: [u8], b: [u8], errors: Errors) {
  require a.size == b.size, differences(a, b) <= errors
  claim any i in 0..=errors { piece(a, errors, i) == piece(b, errors, i) }

  spoiled_pieces(a, b, errors, errors + 1)
}

// If none of the first `count` pieces is shared, there are that many errors in them.
proof fn spoiled_pieces(a: [u8], b: [u8], errors: Errors, count: Int) {
  require a.size == b.size, 0 <= count <= errors + 1

  spec end = a.size * count / (errors + 1)
  claim differences(a[..end], b[..end]) >= count
    or any i in 0..count { piece(a, errors, i) == piece(b, errors, i) }

  if count > 0 {
    spoiled_pieces(a, b, errors, count - 1)
    spoiled_range(a, b, a.size * (count - 1) / (errors + 1), end)
  }
}

proof fn spoiled_range(a: [u8], b: [u8], start: Int, end: Int) {
  require a.size == b.size, 0 <= start <= end <= a.size
  claim differences(a[..end], b[..end])
    >= differences(a[..start], b[..start]) + Int(a[start..end] != b[start..end])

  if start < end { spoiled_range(a, b, start, end - 1) }
}
