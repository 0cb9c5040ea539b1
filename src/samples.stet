// The samples in this run. No read can match two of them.
import ./index { Index }
import ./refusal { Refusal }
import ./tags { Errors, Pair, TagLength, is_within }

const max_samples = 10_000

pub type Name = Text where 1 <= it.size <= 64 and it.bytes.all(byte => byte is '!'..='~')

pub data Sample { name: Name, tags: Pair, errors: Errors }

pub spec fn belongs(seen: Pair, sample: Sample) -> Bool {
  is_within(seen, sample.tags, sample.errors)
}

pub spec fn are_apart(a: Sample, b: Sample) -> Bool {
  every seen: Pair { not (belongs(seen, a) and belongs(seen, b)) }
}

pub type Registry {
  pub readonly tag_length: TagLength,
  pub readonly samples: List<Sample> = [],
  index: Index = Index(),
}
  // Whatever a read's tags are, it belongs to at most one sample.
  claim every i in 0..@samples.size {
    every j in 0..@samples.size { i == j or are_apart(@samples[i], @samples[j]) }
  }

  claim every i in 0..@samples.size {
    every j in 0..@samples.size { i == j or @samples[i].name != @samples[j].name }
  }

  claim every sample in @samples { sample.tags.first.size == @tag_length }
  claim every at, sample in @samples { @index.covers(at, sample.tags, sample.errors) }

pub fn Registry.new(tag_length: TagLength) -> Registry { Registry { tag_length } }

// Returns the sample that a read with these tags belongs to.
pub fn Registry.find(self, seen: Pair) -> read Sample? {
  claim if result is some(found) { @samples.has(found) and belongs(seen, found) }
  claim if result is none {
    every sample in @samples { not belongs(seen, sample) }
  }

  for errors in 0..=tags.max_errors {
    for at in @index.candidates(seen, errors) {
      if seen.matches(@samples[at].tags, @samples[at].errors) { return @samples[at] }
    }
  }

  none
}

// Adds a sample, or raises the errors that it allows. It never lowers them, since other subscribers
// may rely on them.
pub fn Registry.register(edit self, wanted: Sample) fails Refusal {
  claim succeeds == (old self).can_register(wanted)
  claim if fails { identical(self, old self) }
  claim if succeeds {
    any sample in @samples { covers(sample, wanted) }
  }

  claim every before in old @samples {
    any sample in @samples { covers(sample, before) }
  }

  claim every sample in @samples { sample == wanted or (old @samples).has(sample) }

  if wanted.tags.first.size != @tag_length { fail :tag_length(@tag_length) }
  position = @samples.find_where(sample => sample.name == wanted.name)
  if position is some(at) {
    if @samples[at].tags != wanted.tags { fail :other_tags(@samples[at].tags) }
    if wanted.errors <= @samples[at].errors { return }
  } else if @samples.size >= max_samples {
    fail :too_many_samples
  }

  @check_apart(wanted)
  @index.add(position else @samples.size, wanted.tags, wanted.errors)
  if position is some(at) { @samples[at] = wanted } else { @samples.push(wanted) }
}

// Frees a sample's name and tags.
pub fn Registry.remove(edit self, name: Name) fails Refusal {
  claim succeeds == any sample in old @samples { sample.name == name }
  claim every sample in @samples { sample.name != name and (old @samples).has(sample) }
  claim every sample in old @samples { sample.name == name or @samples.has(sample) }

  at = @samples.find_where(sample => sample.name == name) else fail :no_such_sample
  _ = @samples.remove(at)
  @index = index_of(@samples)
}

fn index_of(samples: [Sample]) -> Index {
  claim every at, sample in samples { result.covers(at, sample.tags, sample.errors) }

  var built = Index()
  for at, sample in samples { built.add(at, sample.tags, sample.errors) }
  built
}

fn Registry.check_apart(self, wanted: Sample) fails Refusal {
  claim succeeds
    == every other in @samples { other.name == wanted.name or are_apart(wanted, other) }

  for other in @samples {
    if other.name == wanted.name { continue }
    if tags.confusion(wanted.tags, wanted.errors, other.tags, other.errors) is some(seen) {
      fail :confusable(other.name, seen)
    }
  }
}

spec fn Registry.can_register(self, wanted: Sample) -> Bool {
  wanted.tags.first.size == @tag_length
    and (@samples.size < max_samples or any sample in @samples { sample.name == wanted.name })
    and every other in @samples {
      if other.name == wanted.name { other.tags == wanted.tags } else { are_apart(wanted, other) }
    }
}

// Whether `sample` is the one that was wanted, and allows at least as many errors.
pub spec fn covers(sample: Sample, wanted: Sample) -> Bool {
  sample.name == wanted.name and sample.tags == wanted.tags and sample.errors >= wanted.errors
}
