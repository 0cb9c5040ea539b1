// Each read that the machine sends is counted, whatever pauses and blank lines come with it.
import tasks
import server/scenarios { close, wait }
import ../main { with_broker }
import ./steps {
  PieceSize, Spacing, delivery, publish, read_line, receive, send, spaced, stat, subscribe_to_oak,
}

with scenarios

test "every read is counted, and none gets a reply" {
  with_broker(tag_length: 4, () => {
    _ = send("lab", "SUBSCRIBE oak AAAA CCCC 1\n")
    publish(["AAAAGCCCC", "AAANGCCCT", "AATTGCCCC", "AAAACCCC", "AAAAUCCCC"])
    expect send("machine", "READ r AAAAGCCCC IIIIIIII\nREAD\n") == ""
    expect send("machine", "STATS\n")
      == "OK received=7 assigned=2 unassigned=5 unknown=1 short=1 malformed=3\n"
    expect send("machine", "SAMPLES\n")
      == "OK 1\nSAMPLE oak AAAA CCCC errors=1 reads=2 subscribers=1\n"
  })
}

// `simulate` runs this many times. With `only: []`, just the order of the server's tasks changes.
test "machines that publish at once are all counted" {
  with_broker(tag_length: 4, () => {
    _ = simulate(only: [], () => tasks.map_index(3, i => send("machine-{i}", "READ r A I\n")))
    expect stat("received") == 3
  })
}

// ## Pauses and blank lines

test "a machine may pause for hours before or within its first read" {
  start = each("", "READ a ACGT")
  with_broker(tag_length: 8, () => {
    subscribe_to_oak("lab")
    expect send("machine", start) == ""
    wait(2h, jumps: 4)
    expect send("machine", read_line("a")[start.size..]) == ""
    expect receive("lab") == delivery("a")
  })
}

test "a machine may pause after a first read that's too long" {
  with_broker(tag_length: 4, () => {
    long = "A".repeat(600_000)
    expect send("machine", "READ r1 {long} {long}\n") == ""
    wait(61s)
    expect send("machine", "READ r2 A I\n") == ""
    expect stat("received") == 2
  })
}

test "a machine may pause in the middle of a line, but an unfinished line isn't a read" {
  with_broker(tag_length: 4, () => {
    _ = send("machine", "READ r1 A I\nREAD r2 AC")
    wait(2h, jumps: 4)
    _ = send("machine", "GT IIII\nREAD r3 A I")
    close("machine")
    expect stat("received") == 2 and stat("malformed") == 0
  })
}

test "a blank line is skipped, and gets no reply" {
  with_broker(tag_length: 8, () => {
    subscribe_to_oak("lab")
    expect send("machine", "\n{read_line("a")}\r\n  \t\n{read_line("b")}STATS\n")
      == "OK received=2 assigned=2 unassigned=0 unknown=0 short=0 malformed=0\n"
    expect receive("lab") == delivery("a") + delivery("b")
  })
}

type Pause = Int where 0 <= it <= 7_200  // In seconds.
type PausedPieces = List<(Pause, PieceSize)> where it.size <= 6

type ReadNumber = Int where 0 <= it < 10
data BlankLine { before: ReadNumber, spacing: List<Spacing> }

test "wherever a machine pauses or sends a blank line, each read is counted and delivered" (
  pieces: PausedPieces,
  blanks: List<BlankLine>,
) {
  ids = List.filled_by(10, id => "{id}")
  var lines = ids.map(id => read_line(id))
  for blank in blanks { lines[blank.before].insert(0, spaced(blank.spacing) + "\n") }

  stream = lines.join("")
  with_broker(tag_length: 8, () => {
    subscribe_to_oak("lab")
    expect receive("machine") == ""
    var sent = 0
    for (pause, size) in pieces {
      wait(Duration.from_seconds(pause), jumps: 4)
      expect send("machine", stream[sent..sent + size]) == ""
      sent += size
    }

    expect send("machine", stream[sent..] + "STATS\n")
      == "OK received=10 assigned=10 unassigned=0 unknown=0 short=0 malformed=0\n"
    expect receive("lab") == ids.map(id => delivery(id)).join("")
  })
}
