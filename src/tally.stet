// Counts what became of each read.

pub type Outcome =
  | assigned
  | unknown    // Its tags match no sample.
  | short      // It has no letters besides its tags.
  | malformed  // Its line couldn't be parsed.

pub type Tally {
  pub readonly received: Size = 0,
  pub readonly assigned: Size = 0,
  pub readonly unknown: Size = 0,
  pub readonly short: Size = 0,
  pub readonly malformed: Size = 0,
}
  claim @assigned + @unassigned() == @received

pub fn Tally.new() -> Tally { Tally {} }

pub fn Tally.unassigned(self) -> Int { @unknown + @short + @malformed }

pub fn Tally.count(edit self, outcome: Outcome) {
  claim @received == old @received + 1
  claim @assigned == old @assigned + Int(outcome is :assigned)
  claim @unknown == old @unknown + Int(outcome is :unknown)
  claim @short == old @short + Int(outcome is :short)
  claim @malformed == old @malformed + Int(outcome is :malformed)

  @received += 1
  match outcome {
    :assigned => @assigned += 1
    :unknown => @unknown += 1
    :short => @short += 1
    :malformed => @malformed += 1
  }
}
