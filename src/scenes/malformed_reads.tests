// A line whose first word is READ counts as a read however badly it's written, and costs the
// machine no other.
import server/scenarios
import ../main { with_broker }
import ./steps {
  Spacing, delivery, oak_tags, read_line, receive, send, spaced, stat, subscribe_to_oak,
}

with scenarios

test "a read that's too long is counted as malformed, and the machine carries on" {
  with_broker(tag_length: 4, () => {
    long = "A".repeat(600_000)
    expect send("machine", "READ r1 {long} {long}\nREAD r2 A I\n") == ""
    expect stat("received") == 2 and stat("malformed") == 1
  })
}

test "a read with the longest id reaches the longest name, and a longer id is malformed" {
  (name, id) = ("n".repeat(64), "i".repeat(256))
  with_broker(tag_length: 8, () => {
    expect send("both", "SUBSCRIBE {name} {oak_tags} 0\n") == "OK\n"
    expect send("both", read_line(id) + read_line("{id}i") + "STATS\n")
      == delivery(id, name)
        + "OK received=2 assigned=1 unassigned=1 unknown=0 short=0 malformed=1\n"
  })
}

test "a read with a stray tab or space is malformed, and the machine carries on" {
  with_broker(tag_length: 8, () => {
    subscribe_to_oak("lab")
    lines =
      read_line("a") + read_line("b").replace(" ", "\t") + " {read_line("c")}" + read_line("d")
    expect send("machine", lines) == ""
    expect receive("lab") == delivery("a") + delivery("d")
    expect send("machine", "STATS\n")
      == "OK received=4 assigned=2 unassigned=2 unknown=0 short=0 malformed=2\n"
  })
}

test "a long or empty read with stray tabs is malformed, but another first word isn't a read" {
  with_broker(tag_length: 8, () => {
    subscribe_to_oak("lab")
    counts = "OK received=3 assigned=1 unassigned=2 unknown=0 short=0 malformed=2\n"
    expect send("machine", "READ\t{"A".repeat(1_100_000)}\n\tREAD\t\n{read_line("a")}") == ""
    expect send("machine", "STATS\n") == counts
    expect send("machine", "READY\n") == "BYE not_a_command\n"
    expect send("lab", "STATS\n") == delivery("a") + counts
  })
}

test "a long line isn't a read for having READ just at the limit" {
  with_broker(tag_length: 4, () => {
    expect send("machine", "{" ".repeat((1 << 20) - 2)}READ") == "BYE too_long\n"
    expect stat("received") == 0
  })
}

// ## Every way to write one badly

// No three of these make a well-formed read.
table Word | text: Str {
  id       | "r1"
  letters  | "ACGT"
  path     | "/"
  version  | "HTTP/1.1"
  command  | "STATS"
  control  | "\x16\x03\x01"
}

type Spacings = List<Spacing> where it.size <= 2
type Words = List<(Spacing, Word)> where it.size <= 3
data BadRead { indent: Spacings, words: Words, ending: Spacings }

fn BadRead.text(self) -> Text {
  rest = @words.map(((spacing, word)) => spacing.text + word.text).join("")
  "{spaced(@indent)}READ{rest}{spaced(@ending)}"
}

// The line is both the first on its connection, and one among good reads.
fn expect_malformed(line: Str) {
  with_broker(tag_length: 8, () => {
    subscribe_to_oak("lab")
    expect send("machine", "{line}\n{read_line("a")}{line}\n{read_line("b")}STATS\n")
      == "OK received=4 assigned=2 unassigned=2 unknown=0 short=0 malformed=2\n"
    expect receive("lab") == delivery("a") + delivery("b")
  })
}

test "however a read is written, it's counted, and costs the machine no other" (bad: BadRead) {
  expect_malformed(bad.text())
}

test "a read that looks like another protocol is malformed, and costs the machine no other" {
  expect_malformed("READ {each(Word.all).text} {each(Word.all).text}{each("", "\r")}")
}

test "a read that's too long is malformed wherever its blanks are, and costs the machine no other" {
  set_time_limit(120s)
  blank = each(Spacing.all).text
  (indent, gap) = each((0, 1), (1, 1_100_000), (1_000_000, 1))
  expect_malformed("{blank.repeat(indent)}READ{blank.repeat(gap)}{"A".repeat(1_100_000 - gap)}")
}
