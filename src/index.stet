// An index of near matches, which finds the few samples that a read could belong to.
//
// If a tag is cut into n + 1 pieces, n errors must leave one piece untouched. So a sample that
// allows n errors is filed under each combination of a piece of its first tag and a piece of its
// second. That's at most 16 keys, where listing every pair within 3 errors would take millions.
import fnv
import ./samples { Name }
import ./tags { Errors, Pair, differences, is_within }

const bucket_count = 8_191

data Entry { key: u64, name: Name }

// A change to the registry is made on a copy, which shares the buckets that it doesn't touch.
pub type Index { buckets: List<Frozen<List<Entry>>> } where buckets.size == bucket_count

pub fn Index.new() -> Index {
  claim every name: Name { not result.mentions(name) }

  Index { buckets: List.filled(bucket_count, Frozen.of(List<Entry>())) }
}

fn bucket_of(key: u64) -> Size { Size(key % bucket_count) }

spec fn Index.has(self, key: u64, name: Name) -> Bool {
  any entry in @buckets[bucket_of(key)].value { entry.key == key and entry.name == name }
}

// Whether the sample is filed under all the keys for these tags and errors.
pub spec fn Index.covers(self, name: Name, wanted: Pair, errors: Errors) -> Bool {
  every i in 0..=errors {
    every j in 0..=errors { @has(key(wanted, errors, i, j), name) }
  }
}

// Whether the sample is filed under any key at all.
pub spec fn Index.mentions(self, name: Name) -> Bool {
  any key: u64 { @has(key, name) }
}

// Whether this has all that `earlier` had for the sample.
pub spec fn Index.keeps(self, earlier: Index, name: Name) -> Bool {
  every key: u64 {
    if earlier.has(key, name) { @has(key, name) }
  }
}

pub fn Index.add(edit self, name: Name, wanted: Pair, errors: Errors) {
  claim @covers(name, wanted, errors)
  claim every other: Name { @keeps(old self, other) }
  claim every other: Name {
    other == name or @mentions(other) == (old self).mentions(other)
  }

  for i in 0..errors + 1 {
    for j in 0..errors + 1 {
      invariant every b in 0..j { @has(key(wanted, errors, i, b), name) }

      @file(key(wanted, errors, i, j), name)
    }
  }
}

fn Index.file(edit self, key: u64, name: Name) {
  claim @has(key, name)
  claim every other: Name { @keeps(old self, other) }
  claim every other: Name {
    other == name or @mentions(other) == (old self).mentions(other)
  }

  @buckets[bucket_of(key)].edit_value(entries => entries.push(Entry { key, name }))
}

pub fn Index.remove(edit self, name: Name) {
  claim every other: Name { other == name or @keeps(old self, other) }
  claim every other: Name { (old self).keeps(self, other) }
  claim not @mentions(name)

  for at in 0..bucket_count {
    if @buckets[at].value.any(entry => entry.name == name) {
      @buckets[at].edit_value(entries => entries.retain(entry => entry.name != name))
    }
  }
}

// Returns every sample that allows exactly `errors` and matches `seen`, and usually few others.
pub fn Index.candidates(self, seen: Pair, errors: Errors) -> List<Name> {
  claim every name in result { @mentions(name) }
  claim every name: Name {
    every wanted: Pair {
      if @covers(name, wanted, errors) and is_within(seen, wanted, errors) { result.has(name) }
    }
  } by {
    shares_a_key(seen, wanted, errors)
  }

  var found = List<Name>()
  for i in 0..errors + 1 {
    invariant every a in 0..i {
      every b in 0..=errors { @all_in(key(seen, errors, a, b), found) }
    }

    for j in 0..errors + 1 {
      invariant every b in 0..j { @all_in(key(seen, errors, i, b), found) }

      @look_up(key(seen, errors, i, j), edit found)
    }
  }

  found
}

fn Index.look_up(self, key: u64, edit found: List<Name>) {
  claim @all_in(key, found)
  claim every name in old found { found.has(name) }
  claim every name in found { (old found).has(name) or @has(key, name) }

  for entry in @buckets[bucket_of(key)].value {
    if entry.key == key { found.push(entry.name) }
  }
}

spec fn Index.all_in(self, key: u64, found: [Name]) -> Bool {
  every name: Name {
    if @has(key, name) { found.has(name) }
  }
}

// Two keys that collide only add a candidate.
fn key(pair: Pair, errors: Errors, i: Errors, j: Errors) -> u64 {
  require i <= errors, j <= errors

  which = fnv.hash_64([u8(errors), u8(i), u8(j)])
  fnv.hash_64(piece(pair.second, errors, j), fnv.hash_64(piece(pair.first, errors, i), which))
}

fn piece(tag: [u8], errors: Errors, i: Errors) -> [u8] {
  require i <= errors

  tag[tag.size * i / (errors + 1)..tag.size * (i + 1) / (errors + 1)]
}

proof fn shares_a_key(seen: Pair, wanted: Pair, errors: Errors) {
  claim if is_within(seen, wanted, errors) {
    any i in 0..=errors {
      any j in 0..=errors { key(seen, errors, i, j) == key(wanted, errors, i, j) }
    }
  }

  if is_within(seen, wanted, errors) {
    shares_a_piece(seen.first, wanted.first, errors)
    shares_a_piece(seen.second, wanted.second, errors)
  }
}

proof fn shares_a_piece(a: [u8], b: [u8], errors: Errors) {
  require a.size == b.size, differences(a, b) <= errors
  claim any i in 0..=errors { piece(a, errors, i) == piece(b, errors, i) }

  spoiled_pieces(a, b, errors, errors + 1)
}

// If none of the first `count` pieces is shared, there are that many errors in them.
proof fn spoiled_pieces(a: [u8], b: [u8], errors: Errors, count: Int) {
  require a.size == b.size, 0 <= count <= errors + 1

  spec end = a.size * count / (errors + 1)
  claim differences(a[..end], b[..end]) >= count
    or any i in 0..count { piece(a, errors, i) == piece(b, errors, i) }

  if count > 0 {
    spoiled_pieces(a, b, errors, count - 1)
    spoiled_range(a, b, a.size * (count - 1) / (errors + 1), end)
  }
}

proof fn spoiled_range(a: [u8], b: [u8], start: Int, end: Int) {
  require a.size == b.size, 0 <= start <= end <= a.size
  claim differences(a[..end], b[..end])
    >= differences(a[..start], b[..start]) + Int(a[start..end] != b[start..end])

  if start < end { spoiled_range(a, b, start, end - 1) }
}
