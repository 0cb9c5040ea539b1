// Counts what became of each read.

pub type Outcome =
  | unknown    // Its tags match no sample.
  | malformed  // Its line couldn't be parsed.

pub type Tally {
  pub readonly received: Size = 0,
  pub readonly unknown: Size = 0,
  pub readonly malformed: Size = 0,
}
  claim @unknown + @malformed == @received

pub fn Tally.new() -> Tally { Tally {} }

pub fn Tally.count(edit self, outcome: Outcome) {
  claim @received == old @received + 1
  claim @unknown == old @unknown + Int(outcome is :unknown)
  claim @malformed == old @malformed + Int(outcome is :malformed)

  @received += 1
  match outcome {
    :unknown => @unknown += 1
    :malformed => @malformed += 1
  }
}
