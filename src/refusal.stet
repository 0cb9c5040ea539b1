import ./samples { Name }
import ./tags { Pair }

// Why a command was refused.
pub type Refusal =
  | bad_arguments  // There are too many or too few.
  | bad_name
  | bad_tags  // They differ in length, or have a letter other than A, C, G or T.
  | bad_errors
  | bad_limit
  | bad_number
  | tag_length(expected: Size)           // The tags aren't as long as this run's.
  | other_tags(registered: Pair)         // A sample has that name already, with these tags.
  | confusable(other: Name, seen: Pair)  // A read with these tags would match the other sample too.
  | too_many_samples
  | already_subscribed
  | ahead(newest: Size)  // The sample hasn't had a read with that number.
  | gone(oldest: Size)   // A later read is no longer kept. This number would be accepted.
  | not_subscribed
  | no_such_sample
  | has_subscribers
