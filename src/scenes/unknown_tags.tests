// UNKNOWN lists the commonest pairs of tags that match no sample, each with a hint.
import tasks
import server/scenarios
import ../main { with_broker }
import ./steps {
  delivery, nth_unknown, publish, publish_unknowns, read_line, receive, send, stat,
  subscribe_to_oak,
}

with scenarios

test "unknown tags are listed, the commonest first" {
  with_broker(tag_length: 4, () => {
    expect send("lab", "SUBSCRIBE oak AAAA CCCC 0\nUNKNOWN\n") == "OK\nOK 0\n"
    publish(["TATAGTATA", "NNNNGNNNN", "AAAAGCCCC", "GAGAGGAGA", "NNNNTTNNNN", "ACACACAC"])
    expect send("monitor", "UNKNOWN\n").lines() == [
      "OK 3",
      "UNKNOWN NNNN NNNN reads=2 at_most=2 unexplained",
      "UNKNOWN GAGA GAGA reads=1 at_most=1 unexplained",
      "UNKNOWN TATA TATA reads=1 at_most=1 unexplained",
    ]
    expect send("monitor", "UNKNOWN 1\n")
      == "OK 1\nUNKNOWN NNNN NNNN reads=2 at_most=2 unexplained\n"
  })
}

test "reversed and mispaired tags are reported, and their reads go to nobody" {
  with_broker(tag_length: 4, () => {
    _ = send("lab", "SUBSCRIBE oak AAAC CCAG 0\nSUBSCRIBE elm GAGT TCTA 0\n")
    publish(["AAACGCTGG", "AAACGCTGG", "AAACGTCTA", "TTTTGTTTT"])
    expect send("lab", "SUBSCRIBE ash TTTT TTTT 0\nUNKNOWN\n").lines() == [
      "OK",
      "OK 3",
      "UNKNOWN AAAC CTGG reads=2 at_most=2 second_reverse_complement oak",
      "UNKNOWN AAAC TCTA reads=1 at_most=1 mispaired oak elm",
      "UNKNOWN TTTT TTTT reads=1 at_most=1 registered_late ash",
    ]
    expect stat("assigned") == 0
  })
}

test "all of a plate's 1,536 unknown pairs can be listed" {
  set_time_limit(120s)
  with_broker(tag_length: 8, () => {
    subscribe_to_oak("lab")
    publish_unknowns(1_536)
    reply = send("monitor", "UNKNOWN 10000\n")
    lines = reply.lines()
    expect lines[0] == "OK 1536" and lines.size == 1_537
    expect lines[1_001] == "UNKNOWN AAATTGGA GGGGGGGG reads=1 at_most=1 unexplained"
    expect lines[1_536] == "UNKNOWN AACCTTTT GGGGGGGG reads=1 at_most=1 unexplained"
    expect send("monitor", "UNKNOWN 1001\n") == "OK 1001\n{lines[1..1_002].join("\n")}\n"
    expect send("monitor", "UNKNOWN\n") == "OK 20\n{lines[1..21].join("\n")}\n"
    expect send("monitor", "UNKNOWN 10001\nUNKNOWN 0\n") == "ERR bad_limit\nERR bad_limit\n"
  })
}

test "an unknown pair that's only just common is listed, with its hint" {
  set_time_limit(120s)
  with_broker(tag_length: 8, () => {
    subscribe_to_oak("lab")
    expect send("machine", read_line("r", "ACGTACGA GTGGCCAA")) == ""
    publish_unknowns(9_998)
    reply = send("monitor", "UNKNOWN 10000\n")
    lines = reply.lines()
    expect lines[0] == "OK 9999" and lines.size == 10_000
    expect lines.has("UNKNOWN ACGTACGA GTGGCCAA reads=1 at_most=1 second_reverse_complement oak")
  })
}

test "a list of unknown tags describes one moment, and comes just then among the asker's reads" {
  set_time_limit(120s)
  with_broker(tag_length: 8, () => {
    subscribe_to_oak("lab")
    publish_unknowns(64)
    for client in ["elm-lab", "machine"] { _ = send(client, "STATS\n") }

    // Elm matches all of the list's pairs, and these reads add to its first and its last.
    changes = nth_unknown(0) + nth_unknown(63)
    (start, _, _) = simulate(
      only: [],
      () => tasks.all(
        () => send("lab", "UNKNOWN 10000\n"),
        () => {
          expect send("machine", read_line("a") + changes + read_line("b")) == ""
        },
        () => {
          expect send("elm-lab", "SUBSCRIBE elm AAAAAAAA GGGGGGGG 3\n").starts_with("OK\n")
        },
      ),
    )

    received = start + receive("lab")
    (before, after) = received.cut_text("OK 64\n")
    lines = (after else panic("there's no list")).lines()
    listed = lines[..64]
    expect before + lines[64..].map(line => "{line}\n").join("") == delivery("a") + delivery("b")
    expect listed.count(line => line.ends_with(" registered_late elm")) is 0 | 64
    expect before != "" or not listed.any(line => line.contains(" reads=2 "))
  })
}
