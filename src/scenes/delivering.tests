// Each subscriber gets its own reads, in order, or is cut off if it can't keep up.
import tasks
import server/scenarios { close, wait }
import ../main { with_broker }
import ./steps {
  delivery, ids_in, ids_until_closed, publish, publish_large, read_line, receive, send, stat,
  subscribe_to_oak,
}

with scenarios

test "a read is trimmed, and copied to its own sample's subscribers" {
  with_broker(tag_length: 4, () => {
    for lab in ["ann", "bo"] { _ = send(lab, "SUBSCRIBE oak AAAA CCCC 1\n") }
    _ = send("cy", "SUBSCRIBE elm GGGG TTTT 1\n")
    _ = send("machine", "READ r1 AAAAGNTCCCA 0123456789:\nREAD r2 GGNGATTTT abcdefghi\n")
    for lab in ["ann", "bo"] { expect receive(lab) == "READ oak r1 0 1 GNT 456\n" }
    expect receive("cy") == "READ elm r2 1 0 A e\n"
  })
}

test "each subscriber gets only the reads that are within its own errors" {
  with_broker(tag_length: 4, () => {
    _ = send("loose", "SUBSCRIBE oak AAAA CCCC 1\n")
    _ = send("strict", "SUBSCRIBE oak AAAA CCCC 0\n")
    publish(["AAATGCCCC", "AAAATCCCC"])
    expect receive("loose") == "READ oak r 1 0 G I\nREAD oak r 0 0 T I\n"
    expect receive("strict") == "READ oak r 0 0 T I\n"

    // Subscribing again changes the errors, and doesn't double the reads.
    _ = send("loose", "SUBSCRIBE oak AAAA CCCC 0\n")
    publish(["AAATGCCCC", "AAAATCCCC"])
    expect receive("loose") == "READ oak r 0 0 T I\n"
  })
}

test "a subscriber that pauses in a read that's too long still gets its own reads" {
  with_broker(tag_length: 4, () => {
    _ = send("both", "SUBSCRIBE oak AAAA CCCC 0\n")
    expect send("both", "READ r {"A".repeat(1_100_000)}") == ""
    publish(["AAAAGCCCC"])
    expect receive("both") == "READ oak r 0 0 G I\n"
  })
}

// The line is cut near its start, around the size limit, around twice that, and near its end.
test "wherever a subscriber pauses in a line, it gets its reads, and the line counts once" {
  set_time_limit(120s)
  limit = 1 << 20
  size = each(20, limit, limit + 1, 2 * limit + 20)
  line = "READ {"A".repeat(size - 5)}\r\n"
  cuts = [2, 7, limit, limit + 1, limit + 2, 2 * limit + 4, size, size + 1]
  with_broker(tag_length: 4, () => {
    _ = send("both", "SUBSCRIBE oak AAAA CCCC 0\n")
    var sent = 0
    for cut in cuts.filter(at => at < line.size).sorted() {
      expect send("both", line[sent..cut]) == ""
      sent = cut
      publish(["AAAAGCCCC"])
      expect receive("both") == "READ oak r 0 0 G I\n"
    }

    expect stat("malformed") == 0
    expect send("both", line[sent..] + "STATS\n").ends_with(" unknown=0 short=0 malformed=1\n")
  })
}

test "a laboratory that sends a blank line keeps its subscriptions" {
  with_broker(tag_length: 8, () => {
    subscribe_to_oak("lab")
    expect send("lab", "\n") == ""
    expect send("machine", read_line("a")) == ""
    expect receive("lab") == delivery("a")
    expect send("monitor", "SAMPLES\n")
      == "OK 1\nSAMPLE oak ACGTACGA TTGGCCAC errors=1 reads=1 subscribers=1\n"
  })
}

test "replies and reads come in the order that things happened" {
  with_broker(tag_length: 4, () => {
    line = "READ r AAAAGCCCC IIIIIIIII\n"
    expect send("both", "{line}SUBSCRIBE oak AAAA CCCC 0\n{line}STATS now\n{line}")
      == "OK\nREAD oak r 0 0 G I\nERR bad_arguments\nREAD oak r 0 0 G I\n"
  })
}

test "a sample keeps its tags and its reads after its subscribers have left" {
  with_broker(tag_length: 4, () => {
    _ = send("ann", "SUBSCRIBE oak AAAA CCCC 1\n")
    close("ann")
    publish(["AAAAGCCCC"])
    expect send("bo", "SUBSCRIBE elm AAAT CCCC 1\n").starts_with("ERR confusable oak ")
    expect send("bo", "SAMPLES\n") == "OK 1\nSAMPLE oak AAAA CCCC errors=1 reads=1 subscribers=0\n"
  })
}

test "when machines publish at once, every subscriber gets the same reads in the same order" {
  with_broker(tag_length: 4, () => {
    for lab in ["ann", "bo"] { _ = send(lab, "SUBSCRIBE oak AAAA CCCC 0\n") }
    _ = simulate(only: [], () => tasks.map_index(3, i => {
      send("machine-{i}", "READ {i}a AAAAGCCCC IIIIIIIII\nREAD {i}b AAAAGCCCC IIIIIIIII\n")
    }))

    received = receive("ann")
    expect receive("bo") == received
    ids = received.lines().filter_map(line => line.words().get(2))
    expect ids.size == 6
    for i in 0..3 {
      expect ids.filter(id => id.starts_with("{i}")) == ["{i}a", "{i}b"]
    }
  })
}

// ## Falling behind

test "a laboratory that falls too far behind is cut off without a gap, and holds nobody up" {
  set_time_limit(120s)
  with_broker(tag_length: 4, () => {
    for lab in ["slow", "quick"] { _ = send(lab, "SUBSCRIBE oak AAAA CCCC 0\n") }
    publish_large(0, 36, () => { expect receive("quick").lines().size == 1 })

    // This one would fit, but reads before it didn't.
    publish(["AAAAGCCCC"])
    expect receive("quick") == "READ oak r 0 0 G I\n"

    // The first was already being sent when the outbox began to fill.
    expect ids_until_closed("slow") == List.filled_by(34, id => "{id}") + ["BYE too_slow"]
    expect send("monitor", "SAMPLES\n").ends_with(" reads=37 subscribers=1\n")
  })
}

test "a laboratory that unsubscribes while it's behind gets the reads that were waiting first" {
  with_broker(tag_length: 4, () => {
    _ = send("lab", "SUBSCRIBE oak AAAA CCCC 0\n")
    publish_large(0, 3, () => {})
    expect ids_in(send("lab", "UNSUBSCRIBE oak\n")) == ["0", "1", "2", "OK"]
    publish(["AAAAGCCCC"])
    expect receive("lab") == ""
  })
}

test "a laboratory that reads nothing for a minute is dropped, and its subscriptions go" {
  with_broker(tag_length: 4, () => {
    _ = send("stalled", "SUBSCRIBE oak AAAA CCCC 0\n")
    publish_large(0, 2, () => {})
    wait(50s)
    expect send("monitor", "REMOVE oak\n") == "ERR has_subscribers\n"
    wait(15s)
    publish(["AAAAGCCCC"])
    expect send("monitor", "REMOVE oak\n") == "OK\n"
    expect stat("assigned") == 3
  })
}
