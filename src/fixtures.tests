// Helpers that several modules' tests share.
import ./tags { Pair }

pub fn pair(first: Str, second: Str) -> Pair {
  Pair { first: copy first.bytes, second: copy second.bytes }
}
