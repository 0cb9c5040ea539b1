// Turns lines into requests, and answers into lines. README.md describes each of them.
import ./reads { Read }
import ./tally { Tally }

pub type Request =
  | publish(Read?)  // This holds none if the read is malformed.
  | stats

// Returns none if the line isn't a command.
pub fn parse(line: [u8]) -> Request? {
  if is_read(line) { return :publish(reads.parse(line.cut(' ').1 else "")) }
  if line == "STATS" { :stats } else { none }
}

// The start of a line is enough to tell.
pub fn is_read(line: [u8]) -> Bool { line.starts_with("READ ") or line == "READ" }

pub fn stats_reply(tally: Tally) -> Text {
  "OK received={tally.received} unknown={tally.unknown} malformed={tally.malformed}\n"
}
