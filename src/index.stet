// An index of near matches, which finds the few samples that a read could belong to.
//
// If a tag is split into n + 1 pieces, n errors must leave one piece untouched. So a sample that
// allows n errors is filed under each combination of a piece of its first tag and a piece of its
// second. That's at most 16 keys, where listing every pair within 3 errors would take millions.
//
// The letters are dealt to the pieces in turn, like cards. A piece of neighboring letters could
// fall within an adapter that all the samples share, and then its keys would list every sample.
import fnv
import ./samples { Name }
import ./tags { Errors, Pair, differences, is_within }

const bucket_count = 8_191

data Entry { key: u64, name: Name }

// A change to the registry is made on a copy, which shares the buckets that it doesn't touch.
pub type Index { buckets: List<Frozen<List<Entry>>> } where buckets.size == bucket_count

pub fn Index.new() -> Index {
  claim every name: Name { not result.mentions(name) }

  Index { buckets: List.filled(bucket_count, Frozen.of(List<Entry>())) }
}

fn bucket_of(key: u64) -> Size { Size(key % bucket_count) }

spec fn Index.has(self, key: u64, name: Name) -> Bool {
  any entry in @buckets[bucket_of(key)].value { entry.key == key and entry.name == name }
}

// Whether the sample is filed under all the keys for these tags and errors.
pub spec fn Index.covers(self, name: Name, wanted: Pair, errors: Errors) -> Bool {
  every i in 0..=errors {
    every j in 0..=errors { @has(key(wanted, errors, i, j), name) }
  }
}

// Whether the sample is filed under any key at all.
pub spec fn Index.mentions(self, name: Name) -> Bool {
  any key: u64 { @has(key, name) }
}

// Whether this has all that `earlier` had for the sample.
pub spec fn Index.has_keys_of(self, earlier: Index, name: Name) -> Bool {
  every key: u64 {
    if earlier.has(key, name) { @has(key, name) }
  }
}

pub fn Index.add(edit self, name: Name, wanted: Pair, errors: Errors) {
  claim @covers(name, wanted, errors)
  claim every other: Name { @has_keys_of(old self, other) }
  claim every other: Name {
    other == name or @mentions(other) == (old self).mentions(other)
  }

  for i in 0..errors + 1 {
    for j in 0..errors + 1 {
      invariant every b in 0..j { @has(key(wanted, errors, i, b), name) }

      @file(key(wanted, errors, i, j), name)
    }
  }
}

fn Index.file(edit self, key: u64, name: Name) {
  claim @has(key, name)
  claim every other: Name { @has_keys_of(old self, other) }
  claim every other: Name {
    other == name or @mentions(other) == (old self).mentions(other)
  }

  @buckets[bucket_of(key)].edit_value(entries => entries.push(Entry { key, name }))
}

pub fn Index.remove(edit self, name: Name) {
  claim every other: Name { other == name or @has_keys_of(old self, other) }
  claim every other: Name { (old self).has_keys_of(self, other) }
  claim not @mentions(name)

  for at in 0..bucket_count {
    if @buckets[at].value.any(entry => entry.name == name) {
      @buckets[at].edit_value(entries => entries.retain(entry => entry.name != name))
    }
  }
}

// Returns every sample that allows exactly `errors` and matches `seen`, and usually few others.
pub fn Index.candidates(self, seen: Pair, errors: Errors) -> List<Name> {
  claim every name in result { @mentions(name) }
  claim every name: Name {
    every wanted: Pair {
      if @covers(name, wanted, errors) and is_within(seen, wanted, errors) { result.has(name) }
    }
  } by {
    shares_a_key(seen, wanted, errors)
  }

  var found = List<Name>()
  for i in 0..errors + 1 {
    invariant every a in 0..i {
      every b in 0..=errors { @all_in(key(seen, errors, a, b), found) }
    }

    for j in 0..errors + 1 {
      invariant every b in 0..j { @all_in(key(seen, errors, i, b), found) }

      @look_up(key(seen, errors, i, j), edit found)
    }
  }

  found
}

fn Index.look_up(self, key: u64, edit found: List<Name>) {
  claim @all_in(key, found)
  claim every name in old found { found.has(name) }
  claim every name in found { (old found).has(name) or @has(key, name) }

  for entry in @buckets[bucket_of(key)].value {
    if entry.key == key { found.push(entry.name) }
  }
}

spec fn Index.all_in(self, key: u64, found: [Name]) -> Bool {
  every name: Name {
    if @has(key, name) { found.has(name) }
  }
}

// Two keys that collide only add a candidate.
fn key(pair: Pair, errors: Errors, i: Errors, j: Errors) -> u64 {
  require i <= errors, j <= errors

  which = fnv.hash_64([u8(errors), u8(i), u8(j)])
  hash_piece(pair.second, errors, j, hash_piece(pair.first, errors, i, which))
}

fn hash_piece(tag: [u8], errors: Errors, i: Errors, earlier: u64) -> u64 {
  claim result == hash_from(tag, errors, i, earlier)

  var hash = earlier, at: Int = i
  while at < tag.size {
    hash = fnv.hash_64([tag[at]], hash)
    at += errors + 1
  }

  hash
}

// The hash of letter `at`, and the later ones in its piece, in a form that suits an induction.
spec fn hash_from(tag: [u8], errors: Errors, at: Int, earlier: u64) -> u64 {
  if not (0 <= at < tag.size) { return earlier }
  hash_from(tag, errors, at + errors + 1, fnv.hash_64([tag[at]], earlier))
}

spec fn share_piece(a: [u8], b: [u8], errors: Errors, i: Int) -> Bool {
  a.size == b.size and every at in 0..a.size { at % (errors + 1) != i or a[at] == b[at] }
}

proof fn shares_a_key(seen: Pair, wanted: Pair, errors: Errors) {
  claim if is_within(seen, wanted, errors) {
    any i in 0..=errors {
      any j in 0..=errors { key(seen, errors, i, j) == key(wanted, errors, i, j) }
    }
  }

  if is_within(seen, wanted, errors) {
    shares_a_hash(seen.first, wanted.first, errors)
    shares_a_hash(seen.second, wanted.second, errors)
  }
}

proof fn shares_a_hash(a: [u8], b: [u8], errors: Errors) {
  require a.size == b.size, differences(a, b) <= errors
  claim any i in 0..=errors {
    every earlier: u64 {
      hash_from(a, errors, i, earlier) == hash_from(b, errors, i, earlier)
    }
  }

  spoiled_pieces(a, b, errors)

  // There's one more piece than there are errors.
  prove any i in 0..=errors { share_piece(a, b, errors, i) }
  prove every i in 0..=errors {
    every earlier: u64 {
      if share_piece(a, b, errors, i) {
        hash_from(a, errors, i, earlier) == hash_from(b, errors, i, earlier)
      }
    }
  } by {
    hashes_agree(a, b, errors, i, earlier)
  }
}

// Each piece that isn't shared takes an error of its own.
proof fn spoiled_pieces(a: [u8], b: [u8], errors: Errors) {
  require a.size == b.size
  claim differences(a, b)
    >= Int(not share_piece(a, b, errors, 0))
      + Int(not share_piece(a, b, errors, 1))
      + Int(not share_piece(a, b, errors, 2))
      + Int(not share_piece(a, b, errors, 3))

  if a.size > 0 { spoiled_pieces(a[..a.size - 1], b[..b.size - 1], errors) }
}

proof fn hashes_agree(a: [u8], b: [u8], errors: Errors, at: Int, earlier: u64) {
  require at >= 0
  claim if share_piece(a, b, errors, at % (errors + 1)) {
    hash_from(a, errors, at, earlier) == hash_from(b, errors, at, earlier)
  }

  if at < a.size {
    hashes_agree(a, b, errors, at + errors + 1, fnv.hash_64([a[at]], earlier))
  }
}
