import random
import ./fixtures { pair }

fn in_letters(number: Int, size: Size) -> Text {
  List.filled_by(size, at => "ACGT"[(number >> (2 * at)) & 3]).utf8_lossy()
}

// A read starts with its tag, so an adapter that comes before the barcode is part of the tag.
test "an adapter that every sample shares doesn't make them all candidates" {
  tags = List.filled_by(256, n => pair("ACGTTGCA{in_letters(n, 4).repeat(2)}", "ACGT".repeat(4)))
  var index = Index()
  for number, each in tags { index.add("s{number}", each, 1) }
  expect Set.of(index.candidates(tags[0], 1)).size <= 32
}

type AdapterSize = Int where 0 <= it <= 8

// The barcode has four letters for each piece, so a piece should be shared by one sample in 256.
test "a read has few candidates, wherever in the tags the samples differ" (
  errors: Errors,
  before: AdapterSize,
  after: AdapterSize,
  is_in_first: Bool,
) {
  var rng = random.new(1)
  tags = List.filled_by(100, _ => {
    barcode = in_letters(rng.below(1 << 32), 4 * (errors + 1))
    own = "{"A".repeat(before)}{barcode}{"C".repeat(after)}"
    common = "G".repeat(own.size)
    if is_in_first { pair(own, common) } else { pair(common, own) }
  })

  var index = Index()
  for number, each in tags { index.add("s{number}", each, errors) }
  for each in tags.first_items(10) { expect Set.of(index.candidates(each, errors)).size <= 10 }
}
