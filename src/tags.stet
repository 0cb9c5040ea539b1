// Tags, how far apart they are, and when two samples' tags could be confused.

pub const max_errors = 3

// How many letters of each tag may be wrong.
pub type Errors = Int where 0 <= it <= max_errors

// Every tag in a run has the same length. The shortest is longer than the most errors allowed.
pub type TagLength = Int where 4 <= it <= 32

// A sample's two tags, or the two that were seen on a read.
pub data Pair { first: List<u8>, second: List<u8> } where first.size == second.size

pub fn Pair.text(self) -> Text { "{@first.utf8_lossy()} {@second.utf8_lossy()}" }

// The number of places at which two tags of the same length differ.
pub spec fn differences(a: [u8], b: [u8]) -> Int {
  claim 0 <= result <= a.size

  if a.size == 0 or b.size == 0 { return 0 }
  differences(a[..a.size - 1], b[..b.size - 1]) + Int(a[a.size - 1] != b[b.size - 1])
}

// Whether each of the tags that were seen has at most `errors` wrong letters.
pub spec fn is_within(seen: Pair, wanted: Pair, errors: Int) -> Bool {
  seen.first.size == wanted.first.size
    and differences(seen.first, wanted.first) <= errors
    and differences(seen.second, wanted.second) <= errors
}

pub fn distance(a: [u8], b: [u8]) -> Size {
  require a.size == b.size
  claim result == differences(a, b)

  var count = 0
  for at in 0..a.size {
    if a[at] != b[at] { count += 1 }
  }

  count
}

pub fn Pair.matches(self, wanted: Pair, errors: Int) -> Bool {
  claim result == is_within(self, wanted, errors)

  @first.size == wanted.first.size
    and distance(@first, wanted.first) <= errors
    and distance(@second, wanted.second) <= errors
}

// Returns tags that would match both samples, or none if no read could have such tags.
pub fn confusion(a: Pair, a_errors: Errors, b: Pair, b_errors: Errors) -> Pair? {
  claim if result is some(seen) {
    is_within(seen, a, a_errors) and is_within(seen, b, b_errors)
  }

  claim if result is none {
    every seen: Pair {
      not (is_within(seen, a, a_errors) and is_within(seen, b, b_errors))
    }
  }

  if not a.matches(b, a_errors + b_errors) {
    prove every seen: Pair {
      not (is_within(seen, a, a_errors) and is_within(seen, b, b_errors))
    } by {
      // Tags that are near both samples' would put those near each other.
      no_shortcut(a.first, seen.first, b.first)
      no_shortcut(a.second, seen.second, b.second)  // The same goes for the second tags.
    }

    return none
  }

  Pair {
    first: step_toward(a.first, b.first, a_errors),
    second: step_toward(a.second, b.second, a_errors),
  }
}

// Changes up to `steps` letters of `from` to those of `to`.
fn step_toward(from: [u8], to: [u8], steps: Errors) -> List<u8> {
  require from.size == to.size
  claim result.size == from.size
  claim differences(result, from) <= steps
  claim differences(result, to) == max(differences(from, to) - steps, 0)

  var tag = List<u8>(), changed = 0
  for at in 0..from.size {
    invariant tag.size == at and changed == min(differences(from[..at], to[..at]), steps)
    invariant differences(tag, from[..at]) == changed

    if from[at] != to[at] and changed < steps {
      tag.push(to[at])
      changed += 1
    } else {
      tag.push(from[at])
    }
  }

  tag
}

// The triangle inequality.
proof fn no_shortcut(a: [u8], via: [u8], b: [u8]) {
  claim if a.size == via.size == b.size {
    differences(a, b) <= differences(via, a) + differences(via, b)
  }
}
