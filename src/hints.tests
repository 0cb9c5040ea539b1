import ./fixtures { pair }
import ./tags { Errors }

fn registry_of(entries: [(Name, Str, Str, Errors)]) -> Registry {
  var registry = Registry(6)
  for (name, first, second, errors) in entries {
    registry.register(Sample { name, tags: pair(first, second), errors })
  }

  registry
}

fn oak_and_elm() -> Registry {
  registry_of([("oak", "AAAACG", "CCCCAT", 1), ("elm", "GAGAGT", "TCTTCA", 0)])
}

test "each way of reversing a sample's tags is recognized" {
  for (first, second, reversal) in [
    ("AAAACG", "ATGGGG", Reversal.second_reverse_complement),
    ("CGTTTT", "CCCCAT", :first_reverse_complement),
    ("CGTTTT", "ATGGGG", :both_reverse_complement),
    ("ATGGGG", "CGTTTT", :other_strand),
    ("CCCCAT", "AAAACG", :swapped),
    ("AAAACG", "TACCCC", :second_reversed),
    ("GCAAAA", "CCCCAT", :first_reversed),
    ("GCAAAA", "TACCCC", :both_reversed),
    ("TACCCC", "GCAAAA", :read_backward),
  ] {
    expect explain(oak_and_elm(), pair(first, second)) == :reversed(reversal, "oak")
  }
}

test "a hint allows each sample's own errors, and no more" {
  registry = oak_and_elm()
  expect explain(registry, pair("CCCCAN", "NAAACG")) == :reversed(:swapped, "oak")
  expect explain(registry, pair("CCCCNN", "AAAACG")) is none
  expect explain(registry, pair("AAAACN", "TCTTCA")) == :mispaired("oak", "elm")
  expect explain(registry, pair("GAGAGT", "CCCCAT")) == :mispaired("elm", "oak")
  expect explain(registry, pair("AAAACG", "TCTTCN")) is none
}

test "the explanation with the fewest errors wins" {
  registry = registry_of([("oak", "AAAACG", "CCCCAT", 1), ("ash", "GAGAGT", "ATGGGC", 1)])
  expect explain(registry, pair("AAAACG", "ATGGGC")) == :mispaired("oak", "ash")
  expect explain(registry, pair("AAAACG", "ATGGGG")) == :reversed(:second_reverse_complement, "oak")
  expect explain(registry, pair("AAAACG", "ATGGGN")) == :reversed(:second_reverse_complement, "oak")
}

test "a nearer sample that allows too few errors doesn't hide one that allows enough" {
  registry = registry_of([("fir", "AAAAAA", "CCCCAT", 0), ("yew", "AAAAGG", "GAGAGT", 2)])
  expect explain(registry, pair("AAAAAT", "CCCCAT")) == :mispaired("yew", "fir")
}

expect explain(oak_and_elm(), pair("AAAACG", "CCCCAN")) == :registered_late("oak")
expect explain(Registry(6), pair("AAAACG", "CCCCAT")) is none
