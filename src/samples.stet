// The samples in this run. No read can match two of them.
import ./index { Index }
import ./refusal { Refusal }
import ./tags { Errors, Pair, TagLength, is_within }

const max_samples = 10_000

pub type Name = Text where 1 <= it.size <= 64 and it.bytes.all(byte => byte is '!'..='~')

pub data Sample { name: Name, tags: Pair, errors: Errors }

pub spec fn belongs(seen: Pair, sample: Sample) -> Bool {
  is_within(seen, sample.tags, sample.errors)
}

pub spec fn are_apart(a: Sample, b: Sample) -> Bool {
  every seen: Pair { not (belongs(seen, a) and belongs(seen, b)) }
}

pub type Registry {
  pub readonly tag_length: TagLength,
  pub readonly samples: Map<Name, Sample> = Map(),
  index: Index = Index(),
}
  // Whatever a read's tags are, it belongs to at most one sample.
  claim every name, sample in @samples {
    every other_name, other in @samples { name == other_name or are_apart(sample, other) }
  }

  claim every name, sample in @samples {
    sample.name == name and sample.tags.first.size == @tag_length
  }
  claim every name, sample in @samples { @index.covers(name, sample.tags, sample.errors) }
  claim every name: Name {
    if @index.mentions(name) { @samples.has(name) }
  }

pub fn Registry.new(tag_length: TagLength) -> Registry { Registry { tag_length } }

// Returns the sample that a read with these tags belongs to.
pub fn Registry.find(self, seen: Pair) -> read Sample? {
  claim never panics
  claim if result is some(found) { @samples.get(found.name) == found and belongs(seen, found) }
  claim if result is none {
    every _, sample in @samples { not belongs(seen, sample) }
  }

  for errors in 0..tags.max_errors + 1 {
    invariant every _, sample in @samples { sample.errors >= errors or not belongs(seen, sample) }

    for name in @index.candidates(seen, errors) {
      sample = @samples.get(name) else panic("a removed sample is taken out of the index")
      if seen.matches(sample.tags, sample.errors) { return sample }
    }
  }

  none
}

// Whether the sample is registered with these tags, and at least this many errors.
pub fn Registry.includes(self, wanted: Sample) -> Bool {
  registered = @samples.get(wanted.name) else return false
  registered.tags == wanted.tags and wanted.errors <= registered.errors
}

// Adds a sample, or raises the errors that it allows. It never lowers them, since other subscribers
// may rely on them.
pub fn Registry.register(edit self, wanted: Sample) fails Refusal {
  claim succeeds == (old self).can_register(wanted)
  claim if fails { identical(self, old self) }
  claim if succeeds {
    @samples.get(wanted.name) is some(sample)
      and sample.tags == wanted.tags
      and sample.errors == max(wanted.errors, (old @samples).get(wanted.name)?.errors else 0)
  }

  claim every other: Name {
    other == wanted.name or @samples.get(other) == (old @samples).get(other)
  }

  if @includes(wanted) { return }
  if wanted.tags.first.size != @tag_length { fail :tag_length(@tag_length) }
  if @samples.get(wanted.name) is some(registered) {
    if registered.tags != wanted.tags { fail :other_tags(registered.tags) }
  } else if @samples.size >= max_samples {
    fail :too_many_samples
  }

  @check_apart(wanted)
  @index.add(wanted.name, wanted.tags, wanted.errors)
  @samples[wanted.name] = wanted
}

// Gives a sample these tags in place of its old ones. It keeps its errors and its place.
pub fn Registry.retag(edit self, name: Name, corrected: Pair) fails Refusal {
  claim succeeds == (old self).can_retag(name, corrected)
  claim if fails or (old @samples).get(name)?.tags == corrected { identical(self, old self) }
  claim if succeeds { @has_retagged(old self, name, corrected) }
  claim every other: Name {
    other == name or @samples.get(other) == (old @samples).get(other)
  }

  claim @samples.keys() == (old @samples).keys()

  registered = @samples.get(name) else fail :no_such_sample
  if registered.tags == corrected { return }
  if corrected.first.size != @tag_length { fail :tag_length(@tag_length) }

  wanted = Sample { ..registered, tags: corrected }
  @check_apart(wanted)
  @index.remove(name)
  @index.add(name, wanted.tags, wanted.errors)
  @samples[name] = wanted
}

// Frees a sample's name and tags.
pub fn Registry.remove(edit self, name: Name) fails Refusal {
  claim succeeds == (old @samples).has(name)
  claim not @samples.has(name)
  claim every other: Name {
    other == name or @samples.get(other) == (old @samples).get(other)
  }

  if not @samples.has(name) { fail :no_such_sample }
  @samples.retain((other, _) => other != name)  // This keeps the rest in order.
  @index.remove(name)
}

fn Registry.check_apart(self, wanted: Sample) fails Refusal {
  claim succeeds
    == every name, other in @samples { name == wanted.name or are_apart(wanted, other) }

  for name, other in @samples {
    if name == wanted.name { continue }
    if tags.confusion(wanted.tags, wanted.errors, other.tags, other.errors) is some(seen) {
      fail :confusable(name, seen)
    }
  }
}

pub spec fn Registry.can_register(self, wanted: Sample) -> Bool {
  wanted.tags.first.size == @tag_length
    and (@samples.size < max_samples or @samples.has(wanted.name))
    and every name, other in @samples {
      if name == wanted.name { other.tags == wanted.tags } else { are_apart(wanted, other) }
    }
}

pub spec fn Registry.can_retag(self, name: Name, corrected: Pair) -> Bool {
  @samples.get(name) is some(sample)
    and corrected.first.size == @tag_length
    and every other_name, other in @samples {
      other_name == name or are_apart(Sample { ..sample, tags: corrected }, other)
    }
}

pub spec fn Registry.has_retagged(self, earlier: Registry, name: Name, corrected: Pair) -> Bool {
  earlier.samples.get(name) is some(was) and @samples.get(name) == Sample { ..was, tags: corrected }
}
