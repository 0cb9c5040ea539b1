import ./fixtures { pair }

type Capacity = Int where 1 <= it <= 4
type PairNumber = Int where 0 <= it < 8

fn numbered(number: Int) -> Pair { pair(number.zero_pad(6), "CCCCCC") }

test "counts are never overstated, and no common pair is missed" (
  capacity: Capacity,
  stream: List<PairNumber>,
) {
  var unknowns = Unknowns(capacity)
  for number in stream { unknowns.add(numbered(number)) }

  listed = unknowns.commonest(capacity)
  slack = stream.size / (capacity + 1)
  for number in 0..8 {
    actual = stream.count(each => each == number)
    if listed.first_where(unknown => unknown.tags == numbered(number)) is some(unknown) {
      expect unknown.count.reads <= actual <= unknown.count.at_most()
      expect unknown.count.missed <= slack
    } else {
      expect actual <= slack
    }
  }
}

test "a pair that becomes common after noise has filled the table is found" {
  var unknowns = Unknowns()
  for number in 0..40_000 {
    unknowns.add(numbered(number))
    if number >= 15_000 and number % 100 == 0 { unknowns.add(pair("AAAAAA", "CCCCCC")) }
  }

  expect unknowns.commonest(1)
    == [Unknown { tags: pair("AAAAAA", "CCCCCC"), count: Count { reads: 250, missed: 1 } }]
}
