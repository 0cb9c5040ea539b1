// What the scenes share: steps to take against a running broker, and the lines to expect of it.
import server/scenarios { wait, write_bytes, write_bytes_until }

// ## Talking

// Sends text on the named connection, which stays open, and returns what arrives within a second.
pub fn send(connection: Str, text: Str) -> Text {
  write_bytes(connection, text, 1s).bytes().utf8_lossy()
}

pub fn receive(connection: Str) -> Text { send(connection, "") }

// Returns one of the counts that STATS gives.
pub fn stat(name: Str) -> Int {
  reply = send("monitor", "STATS\n")
  value = reply.words().filter_map(word => word.strip_prefix("{name}=")).first()
  value?.to_int() else panic("STATS has no {name}")
}

// The machine sends the lines, and waits until the broker has taken them.
pub fn confirm(lines: Str) {
  expect send("machine", "{lines}STATS\n").starts_with("OK received=")
}

// Registers a sample with one error, and leaves it without subscribers.
pub fn register(sample: Str) {
  expect send("registrar", "SUBSCRIBE {sample} 1\nUNSUBSCRIBE {sample.cut(' ').0}\n") == "OK\nOK\n"
}

// ## With tags of 8 letters

// A sample is written as a command gives it.
pub const oak_tags = "ACGTACGA TTGGCCAC"
pub const elm_tags = "GGGGTTTT CCCCAAAA"
pub const oak = "oak {oak_tags}"
pub const elm = "elm {elm_tags}"

pub fn subscribe_to_oak(lab: Str) { expect send(lab, "SUBSCRIBE {oak} 1\n") == "OK\n" }

// A read as the machine sends it. `pair` is its two tags, with a space between them.
pub fn read_line(id: Str, pair: Str = oak_tags) -> Text {
  "READ {id} {pair.replace(" ", "GATTACA")} IIIIIIIIABCDEFGIIIIIIII\n"
}

// That read as a subscriber gets it, if its tags have no errors.
pub fn delivery(id: Str, sample: Str = "oak") -> Text { "READ {sample} {id} 0 0 GATTACA ABCDEFG\n" }

// The same for a laboratory that has resumed.
pub fn numbered(id: Str, number: Int, sample: Str = "oak") -> Text {
  "{delivery(id, sample).trim_end()} {number}\n"
}

// A read of no sample, whose first tag has this place in alphabetical order.
pub fn nth_unknown(number: Int) -> Text {
  first = List.filled_by(8, at => "ACGT"[(number >> (14 - 2 * at)) & 3]).utf8_lossy()
  read_line("r", "{first} GGGGGGGG")
}

// Publishes one read for each of that many unknown pairs.
pub fn publish_unknowns(count: Size) {
  lines = List.filled_by(count, number => nth_unknown(number))
  expect send("machine", lines.join("")) == ""
}

// ## With tags of 4 letters

// Publishes a read with each of these runs of letters, and the same score for every letter.
pub fn publish(runs: [Str]) {
  lines = runs.map(letters => "READ r {letters} {"I".repeat(letters.size)}\n")
  expect send("machine", lines.join("")) == ""
}

// Publishes reads of oak with these ids. About 33 of them fill a laboratory's outbox.
pub fn publish_large(from: Int, to: Int, after_each: fn()) {
  rest = "AAAA{"G".repeat(250_000)}CCCC {"I".repeat(250_008)}"
  for id in from..to {
    expect send("machine", "READ {id} {rest}\n") == ""
    after_each()
  }
}

// Publishes that many large reads of oak, whose ids are their numbers. "lab" then resumes from 0
// and sends `later`, but isn't reading.
pub fn stall_in_replay(count: Int, later: Str = "") {
  register("oak AAAA CCCC")
  publish_large(1, count + 1, () => {})
  _ = write_bytes_until("lab", "RESUME oak AAAA CCCC 0 0\n{later}", 0s, _ => true)
  wait(1s)
}

// ## Long streams, in brief

// Returns each read's id, and any other line whole.
pub fn ids_in(text: Str) -> List<Text> {
  text.lines().map(line => Text(line.words().get(2) else line))
}

pub fn ids_until_closed(lab: Str) -> List<Text> {
  reply = write_bytes_until(lab, "", 10s, _ => false)
  expect reply.is_closed()
  ids_in(reply.bytes().utf8_lossy())
}

// Returns each read's sample and last word, and any other line whole.
pub fn last_words(text: Str) -> List<Text> {
  text.lines().map(line => match line.words().list() {
    ["READ", sample, .., last] => "{sample} {last}"
    else => Text(line)
  })
}

pub fn oak_numbers(from: Int, through: Int) -> List<Text> {
  List.filled_by(through - from + 1, at => "oak {from + at}")
}

// ## For generated inputs

pub table Spacing | text: Str {
  space           | " "
  tab             | "\t"
  carriage_return | "\r"
}

pub fn spaced(spacing: [Spacing]) -> Text { spacing.map(each => each.text).join("") }

// How many bytes of a stream to send at once.
pub type PieceSize = Int where 1 <= it <= 80
