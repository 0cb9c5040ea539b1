// These tests run the real main on a simulated network and clock, so a wait takes no time and a
// race can be repeated.
import tasks
import server/scenarios { checkpoint, close, send_sigterm, wait, write_bytes }

with scenarios

fn with_server(scenario: fn()) {
  scenarios.run(main, settings: ["--listen", "127.0.0.1:8090"], scenario)
}

// Sends text on the named connection, which stays open, and returns what arrives within a second.
fn send(connection: Str, text: Str) -> Text {
  write_bytes(connection, text, 1s).bytes().utf8_lossy()
}

fn receive(connection: Str) -> Text { send(connection, "") }

// Returns one of the counts that STATS gives.
fn stat(name: Str) -> Int {
  reply = send("monitor", "STATS\n")
  value = reply.words().filter_map(word => word.strip_prefix("{name}=")).first()
  value?.to_int() else panic("STATS has no {name}")
}

// ## Publishing

test "every read is counted, and none gets a reply" {
  with_server(() => {
    expect send("machine", "READ r1 ACGT IIII\nREAD r2 ACGT III\nREAD\n") == ""
    expect send("machine", "STATS\n") == "OK received=3 unknown=1 malformed=2\n"
  })
}

test "a read that's too long is counted as malformed, and the machine carries on" {
  with_server(() => {
    long = "A".repeat(600_000)
    expect send("machine", "READ r1 {long} {long}\nREAD r2 A I\n") == ""
    expect stat("received") == 2 and stat("malformed") == 1
  })
}

test "a machine may pause in the middle of a line, but an unfinished line isn't a read" {
  with_server(() => {
    _ = send("machine", "READ r1 A I\nREAD r2 AC")
    wait(2h, jumps: 4)
    _ = send("machine", "GT IIII\nREAD r3 A I")
    close("machine")
    expect stat("received") == 2 and stat("malformed") == 0
  })
}

// `simulate` runs this many times. With `only: []`, just the order of the server's tasks changes.
test "machines that publish at once are all counted" {
  with_server(() => {
    _ = simulate(only: [], () => tasks.map_index(3, i => send("machine-{i}", "READ r A I\n")))
    expect stat("received") == 3
  })
}

// ## Connections

test "a line that isn't a command closes the connection" {
  with_server(() => {
    reply = write_bytes("stranger", "HELO\nREAD r1 A I\n", 1s)
    expect reply.bytes() == "BYE not_a_command\n" and reply.is_closed()
    expect send("flooder", "x".repeat(1_100_000)) == "BYE too_long\n"
    expect stat("received") == 0
  })
}

test "a client that never sends a command is dropped" {
  with_server(() => {
    expect receive("silent") == ""
    wait(61s)
    expect receive("silent") == "BYE idle\n"
  })
}

test "a shutdown doesn't wait for an idle client" {
  with_server(() => {
    _ = send("machine", "READ r1 A I\n")
    since = checkpoint()
    send_sigterm()
    expect since.exit_codes() == [0]
    expect checkpoint().at - since.at < 1000
    expect receive("machine") == "BYE shutdown\n"
  })
}
