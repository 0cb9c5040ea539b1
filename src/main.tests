// These tests run the real main on a simulated network and clock, so a wait takes no time and a
// race can be repeated. Here are README.md's examples, and scenes/ has the rest, by subject.
import server/scenarios
import ./scenes/steps { confirm, oak, read_line, register, send }

with scenarios

// An option that has its default value is left out, so that the defaults are tested too.
pub fn with_broker(tag_length: Int, keep_bytes: Int = 0, scene: fn()) {
  var options: List<Text> = ["--listen", "127.0.0.1:8090"]
  if tag_length != 8 { options.append(["--tag-length", "{tag_length}"]) }
  if keep_bytes != 0 { options.append(["--keep-bytes", "{keep_bytes}"]) }
  scenarios.run(main, settings: options.map(option => option[..]), scene)
}

test "README.md's example works, with tags of the default length" {
  with_broker(tag_length: 8, () => {
    lines = [
      "SUBSCRIBE oak ACGTACGA TTGGCCAC 1",
      "SUBSCRIBE elm ACGTACCT TTGGCCAC 1",
      "READ r1 ACGTACGNGATTACATTGGCCAC IIIIIII#ABCDEFGIIIIIIII",
      "READ r2 ACGTACGAGATTACAGTGGCCAA IIIIIIIIABCDEFGIIIIIIII",
      "STATS",
      "UNKNOWN",
    ]
    expect send("both", lines.join("\n") + "\n").lines() == [
      "OK",
      "ERR confusable oak ACGTACGT TTGGCCAC",
      "READ oak r1 1 0 GATTACA ABCDEFG",
      "OK received=2 assigned=1 unassigned=1 unknown=1 short=0 malformed=0",
      "OK 1",
      "UNKNOWN ACGTACGA GTGGCCAA reads=1 at_most=1 second_reverse_complement oak",
    ]
  })
}

test "README.md's example of resuming works" {
  with_broker(tag_length: 8, keep_bytes: 100_000_000, () => {
    _ = send("first", "SUBSCRIBE {oak} 1\n{read_line("r1")}")
    expect send("first", "UNSUBSCRIBE oak\n{read_line("r3")}{read_line("r4")}STATS\n").lines().size
      == 2
    expect send("second", "RESUME oak ACGTACGA TTGGCCAC 1 1\n").lines() == [
      "READ oak r3 0 0 GATTACA ABCDEFG 2",
      "READ oak r4 0 0 GATTACA ABCDEFG 3",
      "OK after=1 through=3",
    ]
  })
}

test "README.md's example of correcting tags works" {
  with_broker(tag_length: 8, keep_bytes: 100_000_000, () => {
    register(oak)
    confirm(
      read_line("r1") + read_line("r2", "ACGTACGA GTGGCCAA") + read_line("r3") + read_line("r4")
    )
    expect send("lab", "RESUME {oak} 1 1\n").ends_with("OK after=1 through=3\n")
    lines = [
      "RETAG oak ACGTACGA GTGGCCAA",
      "READ r5 ACGTACGAGATTACAGTGGCCAA IIIIIIIIABCDEFGIIIIIIII",
      "UNKNOWN",
    ]
    expect send("lab", lines.join("\n") + "\n").lines() == [
      "OK",
      "READ oak r5 0 0 GATTACA ABCDEFG 4",
      "OK 1",
      "UNKNOWN ACGTACGA GTGGCCAA reads=1 at_most=1 registered_late oak",
    ]
  })
}
