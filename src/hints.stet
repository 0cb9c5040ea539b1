// Guesses why a pair of tags matched no sample. A hint is for a person, and never moves a read.
import ./samples { Name, Registry, Sample }
import ./tags { Pair }

// Which way around one tag may be. To flip one is to take its reverse complement.
type Orientation = forward | reversed | flipped

// Each of these undoes itself, so applying it to the tags that were seen gives the sample's.
pub table Reversal          | swaps: Bool | first: Orientation | second: Orientation {
  second_reverse_complement | false       | :forward           | :flipped
  first_reverse_complement  | false       | :flipped           | :forward
  both_reverse_complement   | false       | :flipped           | :flipped
  other_strand              | true        | :flipped           | :flipped
  swapped                   | true        | :forward           | :forward
  second_reversed           | false       | :forward           | :reversed
  first_reversed            | false       | :reversed          | :forward
  both_reversed             | false       | :reversed          | :reversed
  read_backward             | true        | :reversed          | :reversed
}

pub type Hint =
  | registered_late(Name)  // The tags match a sample now, but didn't when the reads came.
  | reversed(Reversal, Name)
  | mispaired(first: Name, second: Name)  // Each tag is from a different sample.

data Guess { hint: Hint, errors: Int }

// Returns the explanation that needs the fewest wrong letters. A tie goes to the earlier reversal
// in the table, and to any reversal before a mispairing.
pub fn explain(registry: Registry, seen: Pair) -> Hint? {
  require seen.first.size == registry.tag_length

  if registry.find(seen) is some(sample) { return :registered_late(sample.name) }
  var guesses = Reversal.all.filter_map(reversal => guess_reversed(registry, seen, reversal))
  if guess_mispaired(registry, seen) is some(guess) { guesses.push(guess) }
  guesses.min_by(guess => guess.errors)?.hint
}

fn guess_reversed(registry: Registry, seen: Pair, reversal: Reversal) -> Guess? {
  undone = reversal.apply(seen)
  sample = try registry.find(undone)
  Guess { hint: :reversed(reversal, sample.name), errors: total_errors(undone, sample, sample) }
}

fn guess_mispaired(registry: Registry, seen: Pair) -> Guess? {
  first = try nearest(registry, sample => tags.distance(seen.first, sample.tags.first))
  second = try nearest(registry, sample => tags.distance(seen.second, sample.tags.second))
  Guess { hint: :mispaired(first.name, second.name), errors: total_errors(seen, first, second) }
}

// Of the samples that allow that many errors, returns the earliest with the fewest.
fn nearest(registry: Registry, errors_of: fn(Sample) -> Size) -> Sample? {
  var best: Sample? = none, fewest = tags.max_errors + 1
  for _, sample in registry.samples {
    errors = errors_of(sample)
    if errors <= sample.errors and errors < fewest {
      best = sample
      fewest = errors
    }
  }

  best
}

fn total_errors(seen: Pair, first: Sample, second: Sample) -> Int {
  tags.distance(seen.first, first.tags.first) + tags.distance(seen.second, second.tags.second)
}

fn Reversal.apply(self, pair: Pair) -> Pair {
  Pair {
    first: @first.apply(if @swaps { pair.second } else { pair.first }),
    second: @second.apply(if @swaps { pair.first } else { pair.second }),
  }
}

fn Orientation.apply(self, tag: [u8]) -> List<u8> {
  match self {
    :forward => copy tag
    :reversed => tag.reversed()
    :flipped => tag.reversed().map(complement)
  }
}

table complement(letter: u8) -> u8 {
  'A'  => 'T'
  'C'  => 'G'
  'G'  => 'C'
  'T'  => 'A'
  else => 'N'
}
