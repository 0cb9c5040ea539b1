import ./fixtures { pair }

fn in_letters(number: Int, size: Size) -> Text {
  List.filled_by(size, at => "ACGT"[(number >> (2 * at)) & 3]).utf8_lossy()
}

// A read starts with its tag, so an adapter that comes before the barcode is part of the tag.
test "an adapter that every sample shares doesn't make them all candidates" {
  tags = List.filled_by(256, n => pair("ACGTTGCA{in_letters(n, 4).repeat(2)}", "ACGT".repeat(4)))
  var index = Index()
  for number, each in tags { index.add("s{number}", each, 1) }
  expect Set.of(index.candidates(tags[0], 1)).size <= 32
}
