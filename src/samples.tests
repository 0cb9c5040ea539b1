import ./fixtures { pair }

fn sample(name: Name, first: Str, second: Str, errors: Errors) -> Sample {
  Sample { name, tags: pair(first, second), errors }
}

fn Registry.owner(self, first: Str, second: Str) -> Text {
  found = @find(pair(first, second)) else return "nobody"
  found.name
}

test "a read goes to the sample that its tags are near" {
  var registry = Registry(4)
  registry.register(sample("oak", "AAAA", "CCCC", 1))
  registry.register(sample("elm", "AAAA", "CGGG", 1))
  expect registry.owner("AAAN", "CCCG") == "oak"
  expect registry.owner("AAAA", "CCGG") == "elm"
  expect registry.owner("AATT", "CCCC") == "nobody"
}

test "a sample that could be confused is refused, with tags that show why" {
  var registry = Registry(4)
  registry.register(sample("oak", "AAAA", "CCCC", 1))
  expect registry.register(sample("elm", "AATT", "CCCC", 1)) fails :confusable("oak", seen)
    and seen == pair("AAAT", "CCCC")
  registry.register(sample("elm", "AATT", "CCCC", 0))
}

test "a sample's errors can be raised if there's room, and are never lowered" {
  var registry = Registry(4)
  registry.register(sample("oak", "AAAA", "CCCC", 0))
  registry.register(sample("elm", "AATT", "CCCC", 0))
  registry.register(sample("oak", "AAAA", "CCCC", 1))
  registry.register(sample("oak", "AAAA", "CCCC", 0))
  expect registry.register(sample("oak", "AAAA", "CCCC", 2)) fails :confusable("elm", _)
  expect registry.samples.map((_, each) => each.errors) == [1, 0]
}

test "a name keeps its tags, and tags have the run's length" {
  var registry = Registry(4)
  registry.register(sample("oak", "AAAA", "CCCC", 0))
  expect registry.register(sample("oak", "GGGG", "TTTT", 0)) fails :other_tags(_)
  expect registry.register(sample("elm", "GGGGG", "TTTTT", 0)) fails :tag_length(4)
}

// Tags of five letters don't split into equal pieces.
test "the index finds a sample wherever its errors fall" {
  errors = each(0..=3)
  var registry = Registry(5)
  registry.register(sample("oak", "ACGTA", "TGCAT", errors))
  for first in 0..32 {
    for second in 0..32 {
      is_near = u8(first).count_ones() <= errors and u8(second).count_ones() <= errors
      expect registry.owner(smudged("ACGTA", first), smudged("TGCAT", second))
        == if is_near { "oak" } else { "nobody" }
    }
  }
}

// Puts an N at each place whose bit is set.
fn smudged(tag: Str, bits: Int) -> Text {
  List.filled_by(tag.size, at => if ((bits >> at) & 1) == 1 { 'N' } else { tag[at] }).utf8_lossy()
}

test "the other samples are still found after a removal" {
  var registry = Registry(4)
  registry.register(sample("oak", "AAAA", "CCCC", 1))
  registry.register(sample("elm", "GGGG", "TTTT", 1))
  registry.remove("oak")
  expect registry.owner("AAAA", "CCCC") == "nobody"
  expect registry.owner("GGGA", "TTTT") == "elm"
}

test "a retagged sample is found by just its new tags, and keeps its errors and its place" {
  var registry = Registry(4)
  registry.register(sample("oak", "AAAA", "CCCC", 1))
  registry.register(sample("elm", "GGGG", "TTTT", 0))
  registry.retag("oak", pair("AAAA", "GGGG"))
  expect registry.owner("AAAN", "GGGT") == "oak"
  expect registry.owner("AAAA", "CCCC") == "nobody"
  expect registry.samples.values()
    == [sample("oak", "AAAA", "GGGG", 1), sample("elm", "GGGG", "TTTT", 0)]
}

test "new tags may be near the sample's old ones, but not near another sample's" {
  var registry = Registry(4)
  registry.register(sample("oak", "AAAA", "CCCC", 1))
  registry.register(sample("elm", "TTTT", "CCCC", 1))
  registry.retag("oak", pair("AAAT", "CCCC"))
  expect registry.retag("oak", pair("AATT", "CCCC")) fails :confusable("elm", seen)
    and seen == pair("TATT", "CCCC")
  expect registry.owner("AAAA", "CCCC") == "oak"
  expect registry.owner("TATT", "CCCC") == "elm"
}

// Keys that were left behind would give no wrong answer, but would slow the sorting.
test "retagging leaves nothing of the old tags in the index" {
  var registry = Registry(4), fresh = Registry(4)
  for errors in 0..=3 { registry.register(sample("oak", "AAAA", "CCCC", errors)) }
  registry.retag("oak", pair("GGGG", "TTTT"))
  fresh.register(sample("oak", "GGGG", "TTTT", 3))
  expect registry.index == fresh.index
}
