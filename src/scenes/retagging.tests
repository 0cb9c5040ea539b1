// RETAG corrects a sample's tags during a run.
import tasks
import server/scenarios { close }
import ../main { with_broker }
import ./steps {
  confirm, delivery, elm, elm_tags, last_words, numbered, oak, oak_numbers, oak_tags, publish,
  read_line, receive, register, send, stall_in_replay, subscribe_to_oak,
}

with scenarios

const new_tags = "ACGTACGA GTGGCCAA"

fn retag(arguments: Str) -> Text { send("corrector", "RETAG {arguments}\n") }

test "after a retag, later reads and the hints go by the new tags, and no count changes" {
  with_broker(tag_length: 8, keep_bytes: 1_000_000, () => {
    subscribe_to_oak("lab")
    confirm(read_line("a") + read_line("b", new_tags))
    expect retag("oak {new_tags}") == "OK\n"
    confirm(read_line("c", new_tags) + read_line("d"))
    expect receive("lab") == delivery("a") + delivery("c")
    expect send("monitor", "STATS\nSAMPLES\nUNKNOWN\n").lines() == [
      "OK received=4 assigned=2 unassigned=2 unknown=2 short=0 malformed=0",
      "OK 1",
      "SAMPLE oak {new_tags} errors=1 reads=2 subscribers=1",
      "OK 2",
      "UNKNOWN {new_tags} reads=1 at_most=1 registered_late oak",
      "UNKNOWN {oak_tags} reads=1 at_most=1 second_reverse_complement oak",
    ]
  })
}

test "a laboratory resumes across a retag with the new tags, and earlier reads keep their errors" {
  with_broker(tag_length: 8, keep_bytes: 1_000_000, () => {
    expect send("lab", "RESUME {oak} 1 0\n") == "OK after=0 through=0\n"
    confirm(read_line("a"))
    expect receive("lab") == numbered("a", 1)
    close("lab")
    confirm(read_line("b", "ACGTACGN TTGGCCAC"))
    expect retag("oak {new_tags}") == "OK\n"
    confirm(read_line("c", "ACGTACGA GTGGCCAN"))
    for line in ["RESUME {oak} 1 1\n", "SUBSCRIBE {oak} 1\n"] {
      expect send("lab", line) == "ERR other_tags {new_tags}\n"
    }

    expect send("lab", "RESUME oak {new_tags} 1 1\n").lines() == [
      "READ oak b 1 0 GATTACA ABCDEFG 2",
      "READ oak c 0 1 GATTACA ABCDEFG 3",
      "OK after=1 through=3",
    ]
  })
}

test "after a retag, even a repeated one, subscribers carry on with their own errors" {
  with_broker(tag_length: 8, keep_bytes: 1_000_000, () => {
    expect send("strict", "SUBSCRIBE {oak} 0\n") == "OK\n"
    expect send("loose", "RESUME {oak} 1 0\n") == "OK after=0 through=0\n"
    for _ in 0..2 { expect retag("oak {new_tags}") == "OK\n" }
    confirm(read_line("a", "ACGTACGN GTGGCCAA") + read_line("b", new_tags))
    expect receive("strict") == delivery("b")
    expect receive("loose") == "READ oak a 1 0 GATTACA ABCDEFG 1\n" + numbered("b", 2)
  })
}

test "a sample with no subscribers can be retagged, which frees its old tags and keeps its place" {
  with_broker(tag_length: 8, keep_bytes: 1_000_000, () => {
    expect send("lab", "SUBSCRIBE {oak} 1\nSUBSCRIBE {elm} 1\nUNSUBSCRIBE oak\n") == "OK\nOK\nOK\n"
    expect retag("oak CATGCATG AGAGTGTG") == "OK\n"
    expect send("lab", "SUBSCRIBE ash {oak_tags} 1\n") == "OK\n"
    confirm(read_line("a") + read_line("b", "CATGCATG AGAGTGTG"))
    expect receive("lab") == delivery("a", "ash")
    expect send("monitor", "SAMPLES\n").lines() == [
      "OK 3",
      "SAMPLE oak CATGCATG AGAGTGTG errors=1 reads=1 subscribers=0",
      "SAMPLE {elm} errors=1 reads=0 subscribers=1",
      "SAMPLE ash {oak_tags} errors=1 reads=1 subscribers=1",
    ]
  })
}

test "a retag is refused for the first reason that applies, and changes nothing" {
  with_broker(tag_length: 8, keep_bytes: 1_000_000, () => {
    subscribe_to_oak("lab")
    for (arguments, reason) in [
      ("oak ACGTACGA", "bad_arguments"),
      ("oak {new_tags} 1", "bad_arguments"),
      ("{"x".repeat(65)} {new_tags}", "bad_name"),
      ("o\x1bk ACGTACGN GTGGCCAA", "bad_name"),
      ("elm ACGTACGN GTGGCCAA", "bad_tags"),
      ("oak ACGTACGA GTGG", "bad_tags"),
      ("elm ACGT GTGG", "no_such_sample"),
      ("elm {oak_tags}", "no_such_sample"),
      ("oak ACGT GTGG", "tag_length 8"),
    ] {
      expect retag(arguments) == "ERR {reason}\n"
    }

    expect send("monitor", "SAMPLES\n") == "OK 1\nSAMPLE {oak} errors=1 reads=0 subscribers=1\n"
  })
}

test "a retag that could be confused is refused, by errors that no subscriber still has" {
  with_broker(tag_length: 8, keep_bytes: 1_000_000, () => {
    register(oak)
    expect send("lab", "SUBSCRIBE {oak} 0\nSUBSCRIBE {elm} 1\n") == "OK\nOK\n"
    expect retag("oak GGGGTTTT CCCCAAAA") == "ERR confusable {elm}\n"
    expect retag("oak GGGGTTAA CCCCAAAA") == "ERR confusable elm GGGGTTTA CCCCAAAA\n"
    confirm(read_line("a") + read_line("b", elm_tags))
    expect receive("lab") == delivery("a") + delivery("b", "elm")
    expect retag("oak GGGGTAAA CCCCAAAA") == "OK\n"
  })
}

test "a laboratory that's catching up carries on through a retag" {
  with_broker(tag_length: 4, keep_bytes: 30_000_000, () => {
    stall_in_replay(3)
    expect retag("oak GGGG TTTT") == "OK\n"
    publish(["AAAAGCCCC", "GGGGATTTT"])
    expect last_words(receive("lab")) == oak_numbers(1, 4) + ["OK after=0 through=4"]
    publish(["AAAAGCCCC", "GGGGATTTT"])
    expect receive("lab") == "READ oak r 0 0 A I 5\n"
  })
}

test "a retag that races with reads takes effect at one point among them, where its OK comes" {
  with_broker(tag_length: 8, keep_bytes: 1_000_000, () => {
    expect send("lab", "RESUME {oak} 1 0\n") == "OK after=0 through=0\n"
    confirm("")

    // These match both pairs, and their errors show which they were sorted by.
    lines = [1, 2, 3].map(id => read_line("{id}", "ACGTACGA TTGGCCAA"))
    moved = "ACGTACGT TTGGCCAA"
    (start, _) = simulate(
      only: [],
      () => tasks.all(
        () => send("lab", "RETAG oak {moved}\n"),
        () => {
          for line in lines { confirm(line) }
        },
      ),
    )

    received = start + receive("lab")
    by_old = [1, 2, 3].map(id => "READ oak {id} 0 1 GATTACA ABCDEFG {id}\n")
    by_new = [1, 2, 3].map(id => "READ oak {id} 1 0 GATTACA ABCDEFG {id}\n")
    expect [0, 1, 2, 3].any(
      at => received == by_old[..at].join("") + "OK\n" + by_new[at..].join("")
    )
  })
}

test "of retags and a subscription that want the same tags at once, exactly one is accepted" {
  with_broker(tag_length: 8, keep_bytes: 1_000_000, () => {
    for sample in [oak, elm] { register(sample) }
    free = "CATGCATG AGAGTGTG"
    lines = ["RETAG oak {free}\n", "RETAG elm {free}\n", "SUBSCRIBE ash {free} 1\n"]
    replies = simulate(only: [], () => tasks.map_index(3, i => send("lab-{i}", lines[i])))
    expect replies.count(reply => reply == "OK\n") == 1
    expect replies.count(reply => reply.starts_with("ERR confusable ")) == 2
  })
}
