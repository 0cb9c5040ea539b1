// RESUME sends a laboratory the reads that it missed, and then live ones.
import tasks
import server/scenarios { close }
import ../main { with_broker }
import ./steps {
  confirm, delivery, elm, elm_tags, last_words, numbered, oak, oak_numbers, oak_tags, publish,
  publish_large, read_line, receive, register, send, stall_in_replay, stat, subscribe_to_oak,
}

with scenarios

test "a laboratory that drops resumes where it left off, and others see no difference" {
  with_broker(tag_length: 8, keep_bytes: 1_000_000, () => {
    expect send("lab", "RESUME {oak} 1 0\n") == "OK after=0 through=0\n"
    subscribe_to_oak("other")
    confirm(read_line("a"))
    expect receive("lab") == numbered("a", 1)

    close("lab")
    confirm(read_line("b") + read_line("c"))
    expect send("lab", "RESUME {oak} 1 1\n")
      == numbered("b", 2) + numbered("c", 3) + "OK after=1 through=3\n"
    confirm(read_line("d"))
    expect receive("lab") == numbered("d", 4)
    expect receive("other") == ["a", "b", "c", "d"].map(id => delivery(id)).join("")
    expect stat("received") == 4 and stat("assigned") == 4
    expect send("monitor", "SAMPLES\n") == "OK 1\nSAMPLE {oak} errors=1 reads=4 subscribers=2\n"
  })
}

test "a replay has only assigned reads that are within the laboratory's errors" {
  with_broker(tag_length: 8, keep_bytes: 1_000_000, () => {
    confirm(read_line("z"))
    register(oak)
    confirm(read_line("a") + read_line("b", "ACGTACGN TTGGCCAC") + read_line("c"))
    ending = numbered("c", 3) + "OK after=0 through=3\n"
    expect send("strict", "RESUME {oak} 0 0\n") == numbered("a", 1) + ending
    expect send("loose", "RESUME {oak} 1 0\n")
      == numbered("a", 1) + "READ oak b 1 0 GATTACA ABCDEFG 2\n" + ending
  })
}

fn publish_both_samples() {
  for sample in [oak, elm] { register(sample) }
  confirm(
    read_line("a") + read_line("b") + read_line("c", elm_tags) + "READ malformed\n" + read_line("d")
  )
}

test "the latest reads of all the samples are kept, to the byte" {
  with_broker(tag_length: 8, keep_bytes: 93, () => {
    publish_both_samples()
    expect send("lab", "RESUME {oak} 1 0\n") == "ERR gone 1\n"
    expect send("lab", "RESUME {oak} 1 oldest\n")
      == numbered("b", 2) + numbered("d", 3) + "OK after=1 through=3\n"
    expect send("lab", "RESUME {elm} 1 0\n") == numbered("c", 1, "elm") + "OK after=0 through=1\n"
  })
}

test "a read isn't kept if it and the later ones are one byte over the limit" {
  with_broker(tag_length: 8, keep_bytes: 92, () => {
    publish_both_samples()
    expect send("lab", "RESUME {oak} 1 1\n") == "ERR gone 2\n"
  })
}

test "with nothing kept, only the newest number is accepted, and a refusal changes nothing" {
  with_broker(tag_length: 8, () => {
    register(oak)
    confirm(read_line("a") + read_line("b"))
    expect send("lab", "RESUME {oak} 2 1\nRESUME {oak} 2 3\nRESUME {elm} 1 5\n")
      == "ERR gone 2\nERR ahead 2\nERR ahead 0\n"
    expect send("lab", "SAMPLES\n") == "OK 1\nSAMPLE {oak} errors=1 reads=2 subscribers=0\n"
    expect send("lab", "RESUME {oak} 1 2\n") == "OK after=2 through=2\n"
    confirm(read_line("c"))
    expect receive("lab") == numbered("c", 3)
  })
}

test "a resume is refused for the first reason that applies" {
  with_broker(tag_length: 8, keep_bytes: 1_000_000, () => {
    subscribe_to_oak("lab")
    for (arguments, reason) in [
      ("{oak} 1 7", "already_subscribed"),
      ("{oak} 1 -1", "bad_number"),
      ("{oak} 1", "bad_arguments"),
      ("ash ACGTACCT TTGGCCAC 1 7", "confusable oak ACGTACGT TTGGCCAC"),
      ("{oak} 1 0 0", "bad_arguments"),
      ("o\x1bk ACGTACGN TTGGCCAC 4 x", "bad_name"),
      ("oak ACGTACGN TTGGCCAC 4 x", "bad_tags"),
      ("{oak} 4 x", "bad_errors"),
      ("oak AAAA CCCC 1 OLDEST", "bad_number"),
      ("oak AAAA CCCC 1 7", "tag_length 8"),
      ("oak AAAAAAAA CCCCCCCC 1 7", "other_tags ACGTACGA TTGGCCAC"),
      ("{elm} 1 +0", "bad_number"),
      ("{elm} 1 {"0".repeat(19)}", "bad_number"),
      ("{elm} 1 {"9".repeat(18)}", "ahead 0"),
    ] {
      expect send("lab", "RESUME {arguments}\n") == "ERR {reason}\n"
    }

    expect send("lab", "RESUME {elm} 1 {"0".repeat(18)}\n") == "OK after=0 through=0\n"
  })
}

test "subscribing after a resume keeps the numbers, until unsubscribing" {
  with_broker(tag_length: 8, keep_bytes: 1_000_000, () => {
    expect send("lab", "SUBSCRIBE {oak} 1\nUNSUBSCRIBE oak\nRESUME {oak} 0 0\nSUBSCRIBE {oak} 1\n")
      == "OK\nOK\nOK after=0 through=0\nOK\n"
    confirm(read_line("a") + read_line("n", "ACGTACGN TTGGCCAC"))
    expect receive("lab") == numbered("a", 1) + "READ oak n 1 0 GATTACA ABCDEFG 2\n"
    expect send("lab", "UNSUBSCRIBE oak\nSUBSCRIBE {oak} 1\n") == "OK\nOK\n"
    confirm(read_line("b"))
    expect receive("lab") == delivery("b")
  })
}

test "a removed sample's reads are never replayed, and its name starts again from 1" {
  with_broker(tag_length: 8, keep_bytes: 1_000_000, () => {
    register(oak)
    confirm(read_line("a") + read_line("b"))
    expect send("lab", "REMOVE oak\nRESUME oak {elm_tags} 1 0\n") == "OK\nOK after=0 through=0\n"
    confirm(read_line("c", elm_tags))
    expect receive("lab") == numbered("c", 1)
    expect send("late", "RESUME oak {elm_tags} 1 0\n")
      == numbered("c", 1) + "OK after=0 through=1\n"
  })
}

test "a number from before a removal is taken for one of the new sample's" {
  with_broker(tag_length: 8, keep_bytes: 1_000_000, () => {
    register(oak)
    confirm(read_line("a") + read_line("b"))
    expect send("registrar", "REMOVE oak\n") == "OK\n"
    register(oak)
    expect send("registrar", "RESUME {oak} 1 2\n") == "ERR ahead 0\n"
    confirm(read_line("c") + read_line("d") + read_line("e"))
    expect send("registrar", "RESUME {oak} 1 2\n") == numbered("e", 3) + "OK after=2 through=3\n"
  })
}

test "a sample may be named READ, and a read may have the id OK" {
  with_broker(tag_length: 8, keep_bytes: 1_000_000, () => {
    expect send("lab", "RESUME READ {oak_tags} 0 oldest\n") == "OK after=0 through=0\n"
    confirm(read_line("OK"))
    expect receive("lab") == "READ READ OK 0 0 GATTACA ABCDEFG 1\n"
    expect send("lab", "UNSUBSCRIBE READ\nREMOVE READ\n") == "OK\nOK\n"
  })
}

// ## Catching up

test "a laboratory that's catching up is a subscriber, and may be owed more than an outbox holds" {
  set_time_limit(120s)
  with_broker(tag_length: 4, keep_bytes: 30_000_000, () => {
    stall_in_replay(3, later: "UNSUBSCRIBE oak\n")
    publish_large(4, 41, () => {})
    expect send("monitor", "REMOVE oak\nSAMPLES\n")
      == "ERR has_subscribers\nOK 1\nSAMPLE oak AAAA CCCC errors=1 reads=40 subscribers=1\n"
    expect last_words(receive("lab")) == oak_numbers(1, 40) + ["OK after=0 through=40", "OK"]
  })
}

test "a laboratory that's catching up goes on getting its other samples' reads" {
  with_broker(tag_length: 4, keep_bytes: 30_000_000, () => {
    expect send("lab", "SUBSCRIBE elm GGGG TTTT 0\n") == "OK\n"
    stall_in_replay(3)
    publish(["GGGGATTTT"])
    expect last_words(receive("lab"))
      == ["oak 1", "elm I", "oak 2", "oak 3", "OK after=0 through=3"]
  })
}

test "a laboratory that's catching up is cut off where a read that it's owed has been dropped" {
  with_broker(tag_length: 4, keep_bytes: 2_000_000, () => {
    expect send("lab", "SUBSCRIBE elm GGGG TTTT 0\n") == "OK\n"
    stall_in_replay(3)
    publish_large(4, 6, () => { publish(["GGGGATTTT"]) })
    expect last_words(receive("lab")) == ["oak 1", "elm I", "elm I", "BYE too_slow"]
    expect send("again", "RESUME oak AAAA CCCC 0 1\n") == "ERR gone 2\n"
  })
}

test "a replay carries on if only reads that it has already sent are dropped" {
  with_broker(tag_length: 4, keep_bytes: 2_000_000, () => {
    stall_in_replay(3)
    publish_large(4, 5, () => {})
    expect last_words(receive("lab")) == oak_numbers(1, 4) + ["OK after=0 through=4"]
  })
}

test "a laboratory that has caught up can fall too far behind, and then resume again" {
  set_time_limit(120s)
  with_broker(tag_length: 4, keep_bytes: 30_000_000, () => {
    expect send("lab", "RESUME oak AAAA CCCC 0 0\n") == "OK after=0 through=0\n"
    publish_large(1, 37, () => {})
    expect last_words(receive("lab")) == oak_numbers(1, 34) + ["BYE too_slow"]
    expect last_words(send("again", "RESUME oak AAAA CCCC 0 34\n"))
      == oak_numbers(35, 36) + ["OK after=34 through=36"]
  })
}

test "laboratories that resume while the machine publishes get each read once" {
  race_resumes_with_reads(1)
}

// This takes longer, so it's tried in fewer orders.
test "laboratories whose replays take several stretches during a run get each read once" {
  set_time_limit(120s)
  race_resumes_with_reads(20_000)
}

fn race_resumes_with_reads(letters: Size) {
  with_broker(tag_length: 4, keep_bytes: 1_000_000, () => {
    register("oak AAAA CCCC")
    line = "READ r AAAA{"G".repeat(letters)}CCCC {"I".repeat(letters + 8)}\n"
    confirm(line.repeat(3))
    for lab in ["lab-0", "lab-1"] { _ = send(lab, "STATS\n") }
    (starts, _) = simulate(
      only: [],
      () => tasks.all(
        () => tasks.map_index(2, after => send("lab-{after}", "RESUME oak AAAA CCCC 0 {after}\n")),
        () => confirm(line.repeat(3)),
      ),
    )

    for after, start in starts {
      received = last_words(start + receive("lab-{after}"))
      expect [3, 4, 5, 6].any(through => {
        received
          == oak_numbers(after + 1, through)
            + ["OK after={after} through={through}"]
            + oak_numbers(through + 1, 6)
      })
    }
  })
}

test "with nothing kept, a resume that races with a read is either refused or sent it" {
  with_broker(tag_length: 8, () => {
    subscribe_to_oak("lab")
    expect send("resumer", "SUBSCRIBE {elm} 0\n") == "OK\n"
    confirm("")
    (start, _) = simulate(
      only: [],
      () => tasks.all(
        () => send("resumer", "{read_line("e", elm_tags)}RESUME {oak} 1 0\n"),
        () => confirm(read_line("a")),
      ),
    )

    received = last_words(start + receive("resumer"))
    expect received == ["elm ABCDEFG", "ERR gone 1"]
      or received == ["elm ABCDEFG", "OK after=0 through=0", "oak 1"]
  })
}
