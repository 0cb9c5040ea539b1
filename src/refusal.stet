import ./samples { Name }
import ./tags { Pair }

// Why a command was refused. The client gets "ERR" and the case's name.
pub type Refusal =
  | tag_length(expected: Size)           // The tags aren't as long as this run's.
  | other_tags(registered: Pair)         // A sample has that name already, with these tags.
  | confusable(other: Name, seen: Pair)  // A read with these tags would match the other sample too.
  | too_many_samples
