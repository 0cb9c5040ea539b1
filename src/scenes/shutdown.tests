// What a shutdown does to each client, whatever it's in the middle of.
import tasks
import server/scenarios { checkpoint, send_sigterm, wait, write_bytes }
import ../main { with_broker }
import ./steps {
  PieceSize, delivery, ids_in, ids_until_closed, last_words, publish_large, publish_unknowns,
  read_line, receive, send, stall_in_replay, subscribe_to_oak,
}

with scenarios

// ## Nobody is waited for

test "a client that never sends anything stays until a shutdown, which doesn't wait for it" {
  with_broker(tag_length: 8, () => {
    subscribe_to_oak("lab")
    expect receive("silent") == ""
    wait(2h, jumps: 4)
    since = checkpoint()
    send_sigterm()
    expect since.exit_codes() == [0]
    expect checkpoint().at - since.at < 1000
    expect receive("silent") == "BYE shutdown\n"
  })
}

test "a shutdown doesn't wait for an idle client" {
  with_broker(tag_length: 4, () => {
    _ = send("machine", "READ r1 A I\n")
    since = checkpoint()
    send_sigterm()
    expect since.exit_codes() == [0]
    expect checkpoint().at - since.at < 1000
    expect receive("machine") == "BYE shutdown\n"
  })
}

test "a shutdown doesn't wait for a client that has paused within a line" {
  start = each("R", "READ b ACGT", "STA", " ", "READ b {"A".repeat(1_100_000)}")
  with_broker(tag_length: 8, () => {
    subscribe_to_oak("lab")
    for client in ["machine", "lab"] { expect send(client, start) == "" }
    expect send("other", read_line("a")) == ""
    since = checkpoint()
    send_sigterm()
    expect since.exit_codes() == [0]
    expect checkpoint().at - since.at < 1000
    expect receive("machine") == "BYE shutdown\n"
    expect receive("lab") == delivery("a") + "BYE shutdown\n"
  })
}

// ## Waiting reads are sent

test "a laboratory that's behind at a shutdown still gets the reads that were waiting" {
  with_broker(tag_length: 4, () => {
    _ = send("lab", "SUBSCRIBE oak AAAA CCCC 0\n")
    publish_large(0, 3, () => {})
    tasks.all(send_sigterm, () => {
      wait(1s)
      expect ids_until_closed("lab") == ["0", "1", "2", "BYE shutdown"]
    })
  })
}

test "a laboratory that asks for a list as a shutdown comes still gets its reads" {
  set_time_limit(120s)
  with_broker(tag_length: 8, () => {
    subscribe_to_oak("lab")
    publish_unknowns(64)
    (start, confirmation, _) = simulate(
      only: [],
      () => tasks.all(
        () => send("lab", "UNKNOWN 10000\n"),
        () => send("machine", read_line("a") + "STATS\n"),
        send_sigterm,
      ),
    )

    received = if start.ends_with("BYE shutdown\n") { start } else { start + receive("lab") }
    expect received.ends_with("BYE shutdown\n")
    expect received.count("UNKNOWN ") == 64 * received.count("OK 64\n")
    if confirmation.starts_with("OK ") { expect received.count(delivery("a")) == 1 }
  })
}

test "a shutdown ends a replay early" {
  with_broker(tag_length: 4, keep_bytes: 30_000_000, () => {
    stall_in_replay(3)
    tasks.all(send_sigterm, () => {
      wait(1s)
      expect last_words(receive("lab")) == ["oak 1", "BYE shutdown"]
    })
  })
}

// ## No more reads are taken

test "a read that comes during a shutdown isn't taken, since its laboratory may have gone" {
  with_broker(tag_length: 4, () => {
    _ = send("lab", "SUBSCRIBE oak AAAA CCCC 0\n")
    _ = send("machine", "READ 1 AAAAGCCCC IIIIIIIII\nREAD 2 AAAA")
    tasks.all(send_sigterm, () => {
      wait(100ms)
      replies = send("machine", "GCCCC IIIIIIIII\nREAD 3 AAAA")
        + send("machine", "GCCCC IIIIIIIII\nSTATS\n")
      expect (replies, ids_until_closed("lab")) == ("BYE shutdown\n", ["1", "BYE shutdown"])
    })
  })
}

type PieceSizes = List<PieceSize> where it.size <= 6

// Stops early if the connection is closed, and returns all that arrived.
fn send_in_pieces(connection: Str, text: Str, sizes: [PieceSize]) -> Text {
  var replies = "", sent = 0
  for size in sizes {
    reply = write_bytes(connection, text[sent..sent + size], 100ms)
    replies.add(reply.bytes().utf8_lossy())
    sent += size
    if reply.is_closed() { break }
  }

  replies
}

// The machine's lines are cut anywhere, and the shutdown races with one of the pieces.
test "whenever a shutdown comes, every subscriber gets each read that STATS confirmed" (
  before: PieceSize,
  during: PieceSizes,
) {
  with_broker(tag_length: 4, () => {
    for lab in ["lab", "machine"] { _ = send(lab, "SUBSCRIBE oak AAAA CCCC 0\n") }
    stream = List.filled_by(20, id => "READ {id} AAAAGCCCC IIIIIIIII\nSTATS\n").join("")
    earlier = send("machine", stream[..before])
    (later, _) = simulate(only: [], () => {
      tasks.all(() => send_in_pieces("machine", stream[before..], during), send_sigterm)
    })

    replies = earlier + later
    confirmed = replies.count("OK received=")
    for received in [ids_in(replies), ids_until_closed("lab")] {
      ids = received.filter(id => id.to_int() is not none)
      expect ids.size >= confirmed and ids == List.filled_by(ids.size, id => "{id}")
    }
  })
}
