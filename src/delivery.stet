// What a sample's subscribers are sent for one of its reads.
import ./reads { Read }
import ./samples { Sample }
import ./tags { Pair, differences, is_within }

pub data Delivery {
  errors: Size,            // The wrong letters in the worse of the two tags.
  line: Frozen<List<u8>>,  // All the subscribers share one copy.
}

// `seen` is the tags on `whole`.
pub fn Delivery.new(whole: Read, seen: Pair, sample: Sample) -> Delivery {
  require seen.first.size == sample.tags.first.size, whole.letters.size >= 2 * seen.first.size
  claim every allowed: Int {
    (result.errors <= allowed) == is_within(seen, sample.tags, allowed)
  }

  // The line ends with the letters between the tags, and the scores from those same places.
  spec start = seen.first.size
  spec end = whole.letters.size - seen.second.size
  claim result.line.value.ends_with(
    [' '] + whole.letters[start..end] + [' '] + whole.scores[start..end] + ['\n']
  )

  first_errors = tags.distance(seen.first, sample.tags.first)
  second_errors = tags.distance(seen.second, sample.tags.second)
  trimmed = whole.trim(seen.first.size)
  heading = concat(["READ {sample.name} ", trimmed.id, " {first_errors} {second_errors}"])
  body = concat([" ", trimmed.letters, " ", trimmed.scores, "\n"])
  Delivery { errors: max(first_errors, second_errors), line: Frozen.of(heading + body) }
}
