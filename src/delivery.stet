// What a sample's subscribers are sent for one of its reads.
import ./reads { Read, is_well_formed }
import ./samples { Sample }
import ./tags { Errors, Pair, differences, is_within }

pub data Delivery {
  errors: Errors,          // The wrong letters in the worse of the two tags.
  line: Frozen<List<u8>>,  // All the subscribers share one copy.
}

// "READ sample id first_errors second_errors letters scores", as README.md gives it.
pub spec fn line_for(whole: Read, sample: Sample) -> [u8] {
  start = min(sample.tags.first.size, whole.letters.size)
  end = max(whole.letters.size - sample.tags.second.size, start)
  first_errors = signed_decimal(differences(whole.letters[..start], sample.tags.first))
  second_errors = signed_decimal(differences(whole.letters[end..], sample.tags.second))
  heading = "READ ".bytes + sample.name.bytes + [' '] + whole.id
  errors = [' '] + first_errors + [' '] + second_errors
  heading + errors + [' '] + whole.letters[start..end] + [' '] + whole.scores[start..end] + ['\n']
}

// `seen` is the tags on `whole`.
pub fn Delivery.new(whole: Read, seen: Pair, sample: Sample) -> Delivery {
  require seen.first.size == sample.tags.first.size, whole.letters.size >= 2 * seen.first.size
  proved require seen.first == whole.letters[..seen.first.size]
  proved require seen.second == whole.letters[whole.letters.size - seen.second.size..]
  claim result.line.value == line_for(whole, sample)
  claim every allowed: Int {
    (result.errors <= allowed) == is_within(seen, sample.tags, allowed)
  }

  // The line ends with the letters between the tags, and the scores from those same places.
  spec start = seen.first.size
  spec end = whole.letters.size - seen.second.size
  claim result.line.value.ends_with(
    [' '] + whole.letters[start..end] + [' '] + whole.scores[start..end] + ['\n']
  )

  // Nothing in a read can end the line early, and pass for another sample's read or for a reply.
  claim if is_well_formed(whole.id, whole.letters, whole.scores) {
    not result.line.value[..result.line.value.size - 1].has('\n')
  }

  first_errors = tags.distance(seen.first, sample.tags.first)
  second_errors = tags.distance(seen.second, sample.tags.second)
  trimmed = whole.trim(seen.first.size)
  heading = concat(["READ {sample.name} ", trimmed.id, " {first_errors} {second_errors}"])
  body = concat([" ", trimmed.letters, " ", trimmed.scores, "\n"])
  Delivery { errors: max(first_errors, second_errors), line: Frozen.of(heading + body) }
}

// The line with the read's number as one more word.
pub spec fn with_number(line: [u8], number: Int) -> [u8] {
  line[..max(line.size - 1, 0)] + [' '] + signed_decimal(number) + ['\n']
}

pub fn Delivery.numbered_line(self, number: Size) -> Frozen<List<u8>> {
  claim result.value == with_number(@line.value, number)

  var bytes = List<u8>()
  add_numbered(edit bytes, @line.value, number)
  Frozen.of(bytes)
}

pub fn add_numbered(edit bytes: List<u8>, line: [u8], number: Size) {
  claim bytes == old bytes + with_number(line, number)

  bytes.extend(line[..line.size - 1])
  bytes.extend(" {number}\n")
}
