// Laboratories subscribe, unsubscribe and leave, and samples are registered and removed.
import tasks
import server/scenarios { close, wait, write_bytes }
import ../main { with_broker }
import ./steps { publish, receive, send, stat }

with scenarios

test "a subscription that could be confused is refused, and changes nothing" {
  with_broker(tag_length: 4, () => {
    expect send("ann", "SUBSCRIBE oak AAAA CCCC 1\n") == "OK\n"
    expect send("bo", "SUBSCRIBE elm AATT CCCC 1\n") == "ERR confusable oak AAAT CCCC\n"
    expect send("bo", "SUBSCRIBE oak GGGG TTTT 1\n") == "ERR other_tags AAAA CCCC\n"
    expect send("bo", "SAMPLES\n") == "OK 1\nSAMPLE oak AAAA CCCC errors=1 reads=0 subscribers=1\n"
    expect send("bo", "SUBSCRIBE elm AATT CCCC 0\n") == "OK\n"
  })
}

test "of several confusable subscriptions at once, exactly one is accepted" {
  with_broker(tag_length: 4, () => {
    firsts = ["AAAA", "AAAC", "AAAG"]
    replies = simulate(only: [], () => tasks.map_index(3, i => {
      send("lab-{i}", "SUBSCRIBE sample-{i} {firsts[i]} CCCC 1\n")
    }))

    expect replies.count(reply => reply == "OK\n") == 1
    expect replies.count(reply => reply.starts_with("ERR confusable ")) == 2
  })
}

test "a badly written command is refused, and the connection stays open" {
  with_broker(tag_length: 4, () => {
    for (line, reason) in [
      ("SUBSCRIBE oak AAAA CCCC", "bad_arguments"),
      ("STATS now", "bad_arguments"),
      ("UNKNOWN 0", "bad_limit"),
      ("UNKNOWN 10001", "bad_limit"),
      ("SUBSCRIBE {"x".repeat(65)} AAAA CCCC 0", "bad_name"),
      ("SUBSCRIBE o\x1bk AAAA CCCC 0", "bad_name"),
      ("SUBSCRIBE oak AAAN CCCC 0", "bad_tags"),
      ("SUBSCRIBE oak AAAA cccc 0", "bad_tags"),
      ("SUBSCRIBE oak AAAA CCCCC 0", "bad_tags"),
      ("SUBSCRIBE oak AAAAA CCCCC 0", "tag_length 4"),
      ("SUBSCRIBE oak AAAA CCCC 4", "bad_errors"),
      ("SUBSCRIBE oak AAAA CCCC -1", "bad_errors"),
      ("SUBSCRIBE oak AAAA CCCC 99999999999999999999", "bad_errors"),
    ] {
      expect send("lab", "{line}\n") == "ERR {reason}\n"
    }

    expect send("lab", "SAMPLES\r\n") == "OK 0\n"
  })
}

test "an argument that isn't UTF-8 is refused like any other bad one" {
  with_broker(tag_length: 4, () => {
    latin_1_e = [u8(0xe9)]
    for (before, after, reason) in [
      ("SUBSCRIBE caf", " AAAA CCCC 0", "bad_name"),
      ("SUBSCRIBE oak AAA", " CCCC 0", "bad_tags"),
      ("UNSUBSCRIBE caf", "", "bad_name"),
      ("RETAG caf", " AAAA CCCC", "bad_name"),
      ("REMOVE caf", "", "bad_name"),
      ("UNKNOWN ", "", "bad_limit"),
      ("STATS ", "", "bad_arguments"),
    ] {
      reply = write_bytes("lab", concat([before, latin_1_e, after, "\n"]), 1s)
      expect reply.bytes() == "ERR {reason}\n" and not reply.is_closed()
    }
  })
}

// ## Leaving

test "unsubscribing stops that sample's reads to that laboratory, and no others" {
  with_broker(tag_length: 4, () => {
    _ = send("ann", "SUBSCRIBE oak AAAA CCCC 0\nSUBSCRIBE elm GGGG TTTT 0\n")
    _ = send("bo", "SUBSCRIBE oak AAAA CCCC 0\n")
    expect send("ann", "UNSUBSCRIBE oak\nUNSUBSCRIBE oak\n") == "OK\nERR not_subscribed\n"
    expect send("ann", "UNSUBSCRIBE ash\n") == "ERR not_subscribed\n"
    publish(["AAAAGCCCC", "GGGGATTTT"])
    expect receive("ann") == "READ elm r 0 0 A I\n"
    expect receive("bo") == "READ oak r 0 0 G I\n"
  })
}

test "a sample with no subscribers can be removed, which frees its name and its tags" {
  with_broker(tag_length: 4, () => {
    _ = send("ann", "SUBSCRIBE oak AAAA CCCC 1\n")
    publish(["AAAAGCCCC"])
    expect send("bo", "REMOVE oak\n") == "ERR has_subscribers\n"
    close("ann")
    wait(1s)
    expect send("bo", "REMOVE oak\nREMOVE oak\n") == "OK\nERR no_such_sample\n"
    expect send("bo", "SUBSCRIBE oak AAAT CCCC 0\nSAMPLES\n")
      == "OK\nOK 1\nSAMPLE oak AAAT CCCC errors=0 reads=0 subscribers=1\n"
    expect stat("assigned") == 1
  })
}

test "a removal that races with a subscription never takes the subscriber's sample" {
  with_broker(tag_length: 4, () => {
    _ = send("ann", "SUBSCRIBE oak AAAA CCCC 0\nUNSUBSCRIBE oak\n")
    lines = ["REMOVE oak\n", "SUBSCRIBE oak AAAA CCCC 0\n"]
    _ = simulate(only: [], () => tasks.map_index(2, i => send("lab-{i}", lines[i])))
    publish(["AAAAGCCCC"])
    expect receive("lab-1") == "READ oak r 0 0 G I\n"
  })
}

test "laboratories that come and go during a run get an unbroken part of it" {
  with_broker(tag_length: 4, () => {
    for lab in ["steady", "leaver", "quitter"] { _ = send(lab, "SUBSCRIBE oak AAAA CCCC 0\n") }
    for name in ["joiner", "machine"] { _ = send(name, "STATS\n") }
    published = [0, 1, 2, 3].map(id => "READ {id} AAAAGCCCC IIIIIIIII\n")
    delivered = [0, 1, 2, 3].map(id => "READ oak {id} 0 0 G I\n")
    expect send("machine", published[0]) == ""

    (_, join_reply, leave_reply, _) = simulate(
      only: [],
      () => tasks.all(
        () => { expect send("machine", published[1] + published[2]) == "" },
        () => send("joiner", "SUBSCRIBE oak AAAA CCCC 0\n"),
        () => send("leaver", "UNSUBSCRIBE oak\n"),
        () => close("quitter"),
      ),
    )

    expect send("machine", published[3]) == ""
    joined = join_reply + receive("joiner")
    left = leave_reply + receive("leaver")
    expect [1, 2, 3].any(from => joined == "OK\n" + delivered[from..].join(""))
    expect [1, 2, 3].any(to => left == delivered[..to].join("") + "OK\n")
    expect receive("steady") == delivered.join("")
    expect send("monitor", "SAMPLES\n").ends_with(" reads=4 subscribers=2\n")
  })
}

test "laboratories that leave together take just their own subscriptions with them" {
  with_broker(tag_length: 4, () => {
    both = "SUBSCRIBE oak AAAA CCCC 0\nSUBSCRIBE elm GGGG TTTT 0\n"
    for lab in ["lab-0", "lab-1", "lab-2"] { _ = send(lab, both) }
    _ = send("steady", "SUBSCRIBE oak AAAA CCCC 0\n")
    _ = simulate(
      only: [],
      () => tasks.all(
        () => tasks.each_index(3, i => close("lab-{i}")),
        () => send("lab-3", "SUBSCRIBE elm GGGG TTTT 0\n"),
      ),
    )

    publish(["AAAAGCCCC", "GGGGATTTT"])
    expect receive("steady") == "READ oak r 0 0 G I\n"
    expect receive("lab-3") == "READ elm r 0 0 A I\n"
    expect send("monitor", "SAMPLES\n").count(" reads=1 subscribers=1\n") == 2
  })
}
