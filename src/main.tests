// These tests run the real main on a simulated network and clock, so a wait takes no time and a
// race can be repeated.
import tasks
import server/scenarios { close }
import ./model { Lab, Model, Step, report_commands }
import ./scenes/steps {
  confirm, delivery, elm, elm_tags, last_words, nth_unknown, numbered, oak, oak_numbers, oak_tags,
  publish, publish_unknowns, read_line, receive, register, send, stall_in_replay, stat,
  subscribe_to_oak,
}

with scenarios

// An option that has its default value is left out, so that the defaults are tested too.
pub fn with_broker(tag_length: Int, keep_bytes: Int = 0, scene: fn()) {
  var options: List<Text> = ["--listen", "127.0.0.1:8090"]
  if tag_length != 8 { options.append(["--tag-length", "{tag_length}"]) }
  if keep_bytes != 0 { options.append(["--keep-bytes", "{keep_bytes}"]) }
  scenarios.run(main, settings: options.map(option => option[..]), scene)
}

test "README.md's example works, with tags of the default length" {
  with_broker(tag_length: 8, () => {
    lines = [
      "SUBSCRIBE oak ACGTACGA TTGGCCAC 1",
      "SUBSCRIBE elm ACGTACCT TTGGCCAC 1",
      "READ r1 ACGTACGNGATTACATTGGCCAC IIIIIII#ABCDEFGIIIIIIII",
      "READ r2 ACGTACGAGATTACAGTGGCCAA IIIIIIIIABCDEFGIIIIIIII",
      "STATS",
      "UNKNOWN",
    ]
    expect send("both", lines.join("\n") + "\n").lines() == [
      "OK",
      "ERR confusable oak ACGTACGT TTGGCCAC",
      "READ oak r1 1 0 GATTACA ABCDEFG",
      "OK received=2 assigned=1 unassigned=1 unknown=1 short=0 malformed=0",
      "OK 1",
      "UNKNOWN ACGTACGA GTGGCCAA reads=1 at_most=1 second_reverse_complement oak",
    ]
  })
}

test "README.md's example of resuming works" {
  with_broker(tag_length: 8, keep_bytes: 100_000_000, () => {
    _ = send("first", "SUBSCRIBE {oak} 1\n{read_line("r1")}")
    expect send("first", "UNSUBSCRIBE oak\n{read_line("r3")}{read_line("r4")}STATS\n").lines().size
      == 2
    expect send("second", "RESUME oak ACGTACGA TTGGCCAC 1 1\n").lines() == [
      "READ oak r3 0 0 GATTACA ABCDEFG 2",
      "READ oak r4 0 0 GATTACA ABCDEFG 3",
      "OK after=1 through=3",
    ]
  })
}

test "README.md's example of correcting tags works" {
  with_broker(tag_length: 8, keep_bytes: 100_000_000, () => {
    register(oak)
    confirm(read_line("r1") + read_line("r2", new_tags) + read_line("r3") + read_line("r4"))
    expect send("lab", "RESUME {oak} 1 1\n").ends_with("OK after=1 through=3\n")
    lines = [
      "RETAG oak ACGTACGA GTGGCCAA",
      "READ r5 ACGTACGAGATTACAGTGGCCAA IIIIIIIIABCDEFGIIIIIIII",
      "UNKNOWN",
    ]
    expect send("lab", lines.join("\n") + "\n").lines() == [
      "OK",
      "READ oak r5 0 0 GATTACA ABCDEFG 4",
      "OK 1",
      "UNKNOWN ACGTACGA GTGGCCAA reads=1 at_most=1 registered_late oak",
    ]
  })
}

// ## Unknown tags

test "unknown tags are listed, the commonest first" {
  with_broker(tag_length: 4, () => {
    expect send("lab", "SUBSCRIBE oak AAAA CCCC 0\nUNKNOWN\n") == "OK\nOK 0\n"
    publish(["TATAGTATA", "NNNNGNNNN", "AAAAGCCCC", "GAGAGGAGA", "NNNNTTNNNN", "ACACACAC"])
    expect send("monitor", "UNKNOWN\n").lines() == [
      "OK 3",
      "UNKNOWN NNNN NNNN reads=2 at_most=2 unexplained",
      "UNKNOWN GAGA GAGA reads=1 at_most=1 unexplained",
      "UNKNOWN TATA TATA reads=1 at_most=1 unexplained",
    ]
    expect send("monitor", "UNKNOWN 1\n")
      == "OK 1\nUNKNOWN NNNN NNNN reads=2 at_most=2 unexplained\n"
  })
}

test "reversed and mispaired tags are reported, and their reads go to nobody" {
  with_broker(tag_length: 4, () => {
    _ = send("lab", "SUBSCRIBE oak AAAC CCAG 0\nSUBSCRIBE elm GAGT TCTA 0\n")
    publish(["AAACGCTGG", "AAACGCTGG", "AAACGTCTA", "TTTTGTTTT"])
    expect send("lab", "SUBSCRIBE ash TTTT TTTT 0\nUNKNOWN\n").lines() == [
      "OK",
      "OK 3",
      "UNKNOWN AAAC CTGG reads=2 at_most=2 second_reverse_complement oak",
      "UNKNOWN AAAC TCTA reads=1 at_most=1 mispaired oak elm",
      "UNKNOWN TTTT TTTT reads=1 at_most=1 registered_late ash",
    ]
    expect stat("assigned") == 0
  })
}

test "all of a plate's 1,536 unknown pairs can be listed" {
  set_time_limit(120s)
  with_broker(tag_length: 8, () => {
    subscribe_to_oak("lab")
    publish_unknowns(1_536)
    reply = send("monitor", "UNKNOWN 10000\n")
    lines = reply.lines()
    expect lines[0] == "OK 1536" and lines.size == 1_537
    expect lines[1_001] == "UNKNOWN AAATTGGA GGGGGGGG reads=1 at_most=1 unexplained"
    expect lines[1_536] == "UNKNOWN AACCTTTT GGGGGGGG reads=1 at_most=1 unexplained"
    expect send("monitor", "UNKNOWN 1001\n") == "OK 1001\n{lines[1..1_002].join("\n")}\n"
    expect send("monitor", "UNKNOWN\n") == "OK 20\n{lines[1..21].join("\n")}\n"
    expect send("monitor", "UNKNOWN 10001\nUNKNOWN 0\n") == "ERR bad_limit\nERR bad_limit\n"
  })
}

test "an unknown pair that's only just common is listed, with its hint" {
  set_time_limit(120s)
  with_broker(tag_length: 8, () => {
    subscribe_to_oak("lab")
    expect send("machine", read_line("r", "ACGTACGA GTGGCCAA")) == ""
    publish_unknowns(9_998)
    reply = send("monitor", "UNKNOWN 10000\n")
    lines = reply.lines()
    expect lines[0] == "OK 9999" and lines.size == 10_000
    expect lines.has("UNKNOWN ACGTACGA GTGGCCAA reads=1 at_most=1 second_reverse_complement oak")
  })
}

test "a list of unknown tags describes one moment, and comes just then among the asker's reads" {
  set_time_limit(120s)
  with_broker(tag_length: 8, () => {
    subscribe_to_oak("lab")
    publish_unknowns(64)
    for client in ["elm-lab", "machine"] { _ = send(client, "STATS\n") }

    // Elm matches all of the list's pairs, and these reads add to its first and its last.
    changes = nth_unknown(0) + nth_unknown(63)
    (start, _, _) = simulate(
      only: [],
      () => tasks.all(
        () => send("lab", "UNKNOWN 10000\n"),
        () => {
          expect send("machine", read_line("a") + changes + read_line("b")) == ""
        },
        () => {
          expect send("elm-lab", "SUBSCRIBE elm AAAAAAAA GGGGGGGG 3\n").starts_with("OK\n")
        },
      ),
    )

    received = start + receive("lab")
    (before, after) = received.cut_text("OK 64\n")
    lines = (after else panic("there's no list")).lines()
    listed = lines[..64]
    expect before + lines[64..].map(line => "{line}\n").join("") == delivery("a") + delivery("b")
    expect listed.count(line => line.ends_with(" registered_late elm")) is 0 | 64
    expect before != "" or not listed.any(line => line.contains(" reads=2 "))
  })
}

// ## Correcting tags

const new_tags = "ACGTACGA GTGGCCAA"

fn retag(arguments: Str) -> Text { send("corrector", "RETAG {arguments}\n") }

test "after a retag, later reads and the hints go by the new tags, and no count changes" {
  with_broker(tag_length: 8, keep_bytes: 1_000_000, () => {
    subscribe_to_oak("lab")
    confirm(read_line("a") + read_line("b", new_tags))
    expect retag("oak {new_tags}") == "OK\n"
    confirm(read_line("c", new_tags) + read_line("d"))
    expect receive("lab") == delivery("a") + delivery("c")
    expect send("monitor", "STATS\nSAMPLES\nUNKNOWN\n").lines() == [
      "OK received=4 assigned=2 unassigned=2 unknown=2 short=0 malformed=0",
      "OK 1",
      "SAMPLE oak {new_tags} errors=1 reads=2 subscribers=1",
      "OK 2",
      "UNKNOWN {new_tags} reads=1 at_most=1 registered_late oak",
      "UNKNOWN {oak_tags} reads=1 at_most=1 second_reverse_complement oak",
    ]
  })
}

test "a laboratory resumes across a retag with the new tags, and earlier reads keep their errors" {
  with_broker(tag_length: 8, keep_bytes: 1_000_000, () => {
    expect send("lab", "RESUME {oak} 1 0\n") == "OK after=0 through=0\n"
    confirm(read_line("a"))
    expect receive("lab") == numbered("a", 1)
    close("lab")
    confirm(read_line("b", "ACGTACGN TTGGCCAC"))
    expect retag("oak {new_tags}") == "OK\n"
    confirm(read_line("c", "ACGTACGA GTGGCCAN"))
    for line in ["RESUME {oak} 1 1\n", "SUBSCRIBE {oak} 1\n"] {
      expect send("lab", line) == "ERR other_tags {new_tags}\n"
    }

    expect send("lab", "RESUME oak {new_tags} 1 1\n").lines() == [
      "READ oak b 1 0 GATTACA ABCDEFG 2",
      "READ oak c 0 1 GATTACA ABCDEFG 3",
      "OK after=1 through=3",
    ]
  })
}

test "after a retag, even a repeated one, subscribers carry on with their own errors" {
  with_broker(tag_length: 8, keep_bytes: 1_000_000, () => {
    expect send("strict", "SUBSCRIBE {oak} 0\n") == "OK\n"
    expect send("loose", "RESUME {oak} 1 0\n") == "OK after=0 through=0\n"
    for _ in 0..2 { expect retag("oak {new_tags}") == "OK\n" }
    confirm(read_line("a", "ACGTACGN GTGGCCAA") + read_line("b", new_tags))
    expect receive("strict") == delivery("b")
    expect receive("loose") == "READ oak a 1 0 GATTACA ABCDEFG 1\n" + numbered("b", 2)
  })
}

test "a sample with no subscribers can be retagged, which frees its old tags and keeps its place" {
  with_broker(tag_length: 8, keep_bytes: 1_000_000, () => {
    expect send("lab", "SUBSCRIBE {oak} 1\nSUBSCRIBE {elm} 1\nUNSUBSCRIBE oak\n") == "OK\nOK\nOK\n"
    expect retag("oak CATGCATG AGAGTGTG") == "OK\n"
    expect send("lab", "SUBSCRIBE ash {oak_tags} 1\n") == "OK\n"
    confirm(read_line("a") + read_line("b", "CATGCATG AGAGTGTG"))
    expect receive("lab") == delivery("a", "ash")
    expect send("monitor", "SAMPLES\n").lines() == [
      "OK 3",
      "SAMPLE oak CATGCATG AGAGTGTG errors=1 reads=1 subscribers=0",
      "SAMPLE {elm} errors=1 reads=0 subscribers=1",
      "SAMPLE ash {oak_tags} errors=1 reads=1 subscribers=1",
    ]
  })
}

test "a retag is refused for the first reason that applies, and changes nothing" {
  with_broker(tag_length: 8, keep_bytes: 1_000_000, () => {
    subscribe_to_oak("lab")
    for (arguments, reason) in [
      ("oak ACGTACGA", "bad_arguments"),
      ("oak {new_tags} 1", "bad_arguments"),
      ("{"x".repeat(65)} {new_tags}", "bad_name"),
      ("o\x1bk ACGTACGN GTGGCCAA", "bad_name"),
      ("elm ACGTACGN GTGGCCAA", "bad_tags"),
      ("oak ACGTACGA GTGG", "bad_tags"),
      ("elm ACGT GTGG", "no_such_sample"),
      ("elm {oak_tags}", "no_such_sample"),
      ("oak ACGT GTGG", "tag_length 8"),
    ] {
      expect retag(arguments) == "ERR {reason}\n"
    }

    expect send("monitor", "SAMPLES\n") == "OK 1\nSAMPLE {oak} errors=1 reads=0 subscribers=1\n"
  })
}

test "a retag that could be confused is refused, by errors that no subscriber still has" {
  with_broker(tag_length: 8, keep_bytes: 1_000_000, () => {
    register(oak)
    expect send("lab", "SUBSCRIBE {oak} 0\nSUBSCRIBE {elm} 1\n") == "OK\nOK\n"
    expect retag("oak GGGGTTTT CCCCAAAA") == "ERR confusable {elm}\n"
    expect retag("oak GGGGTTAA CCCCAAAA") == "ERR confusable elm GGGGTTTA CCCCAAAA\n"
    confirm(read_line("a") + read_line("b", elm_tags))
    expect receive("lab") == delivery("a") + delivery("b", "elm")
    expect retag("oak GGGGTAAA CCCCAAAA") == "OK\n"
  })
}

test "a laboratory that's catching up carries on through a retag" {
  with_broker(tag_length: 4, keep_bytes: 30_000_000, () => {
    stall_in_replay(3)
    expect retag("oak GGGG TTTT") == "OK\n"
    publish(["AAAAGCCCC", "GGGGATTTT"])
    expect last_words(receive("lab")) == oak_numbers(1, 4) + ["OK after=0 through=4"]
    publish(["AAAAGCCCC", "GGGGATTTT"])
    expect receive("lab") == "READ oak r 0 0 A I 5\n"
  })
}

test "a retag that races with reads takes effect at one point among them, where its OK comes" {
  with_broker(tag_length: 8, keep_bytes: 1_000_000, () => {
    expect send("lab", "RESUME {oak} 1 0\n") == "OK after=0 through=0\n"
    confirm("")

    // These match both pairs, and their errors show which they were sorted by.
    lines = [1, 2, 3].map(id => read_line("{id}", "ACGTACGA TTGGCCAA"))
    moved = "ACGTACGT TTGGCCAA"
    (start, _) = simulate(
      only: [],
      () => tasks.all(
        () => send("lab", "RETAG oak {moved}\n"),
        () => {
          for line in lines { confirm(line) }
        },
      ),
    )

    received = start + receive("lab")
    by_old = [1, 2, 3].map(id => "READ oak {id} 0 1 GATTACA ABCDEFG {id}\n")
    by_new = [1, 2, 3].map(id => "READ oak {id} 1 0 GATTACA ABCDEFG {id}\n")
    expect [0, 1, 2, 3].any(
      at => received == by_old[..at].join("") + "OK\n" + by_new[at..].join("")
    )
  })
}

test "of retags and a subscription that want the same tags at once, exactly one is accepted" {
  with_broker(tag_length: 8, keep_bytes: 1_000_000, () => {
    for sample in [oak, elm] { register(sample) }
    free = "CATGCATG AGAGTGTG"
    lines = ["RETAG oak {free}\n", "RETAG elm {free}\n", "SUBSCRIBE ash {free} 1\n"]
    replies = simulate(only: [], () => tasks.map_index(3, i => send("lab-{i}", lines[i])))
    expect replies.count(reply => reply == "OK\n") == 1
    expect replies.count(reply => reply.starts_with("ERR confusable ")) == 2
  })
}

// ## Against a model

type Steps = List<Step> where it.size <= 16

// A round of the model's reads adds from 25 to 1,600 bytes.
table Keeping | bytes: Int {
  nothing     | 0
  a_few       | 100
  a_round     | 1_000
  everything  | 1_000_000
}

test "the broker agrees with a plain model" (steps: Steps, keeping: Keeping) {
  set_time_limit(120s)
  compare_with_model(steps, keeping)
}

// Random steps seldom get two samples registered when one of them allows the most errors.
test "the broker agrees with the model when a sample allows three errors" {
  compare_with_model([
    :subscribe(:ann, :oak, :c0, :c1, 0),
    :subscribe(:bo, :elm, :c4, :c2, 0),
    :share(:cy, :oak, 3),
    :share(:cy, :elm, 1),
    :share(:bo, :oak, 2),
    :disconnect(:cy),
    :unsubscribe(:bo, :elm),
    :remove(:ann, :elm),
    :subscribe(:cy, :ash, :c2, :c4, 0),
  ])
}

test "the broker agrees with the model when laboratories resume around a removal" {
  compare_with_model(
    [
      :resume(:ann, :oak, :c0, 1, 0),
      :resume(:bo, :elm, :c4, 1, none),
      :disconnect(:ann),
      :resume(:ann, :oak, :c0, 0, 12),
      :resume(:cy, :oak, :c0, 2, none),
      :disconnect(:bo),
      :remove(:bo, :elm),
      :resume(:bo, :elm, :c4, 0, -1),
      :resume(:bo, :elm, :c4, 0, 0),
      :resume(:cy, :elm, :c4, 1, none),
      :share(:cy, :elm, 0),
    ],
    each(Keeping.all),
  )
}

test "the broker agrees with the model when two samples exchange tags by way of a third pair" {
  compare_with_model(
    [
      :resume(:ann, :oak, :c0, 1, 0),
      :subscribe(:bo, :elm, :c4, :c4, 0),
      :retag(:cy, :oak, :c4, :c4),
      :retag(:cy, :oak, :c0, :c4),
      :retag(:bo, :elm, :c0, :c0),
      :retag(:ann, :oak, :c4, :c4),
      :subscribe(:cy, :elm, :c4, :c4, 0),
      :share(:cy, :elm, 2),
      :retag(:cy, :elm, :c1, :c1),
      :resume(:bo, :oak, :c0, 1, none),
      :retag(:cy, :ash, :c0, :c4),
    ],
    each(Keeping.all),
  )
}

fn compare_with_model(steps: [Step], keeping: Keeping = :nothing) {
  with_broker(tag_length: 4, keep_bytes: keeping.bytes, () => {
    var plain = Model(keeping.bytes)
    for lab in Lab.all { expect send(lab.name, "SAMPLES\n") == "OK 0\n" }
    for step in steps {
      if plain.take_step(step) is some(exchange) {
        expect send(exchange.lab.name, "{exchange.line}\n").starts_with(exchange.reply)
      } else if step is :disconnect(lab) {
        close(lab.name)
        expect send(lab.name, "STATS\n").starts_with("OK ")
      }

      round = plain.publish_round()
      expect send("machine", "{round.published}{report_commands}") == plain.report()
      for lab in Lab.all { expect receive(lab.name) == round.delivered[Int(lab)] }
    }
  })
}
