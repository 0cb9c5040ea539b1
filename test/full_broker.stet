// Fills a broker that has memory for only a few connections.
import tasks
import ./helpers/client { Client, expect_exit_code, with_broker }

const read_line = "READ r AAAAGCCCC IIIIIIIII\n"

fn main() {
  with_small_broker(turn_newcomer_away)
  with_small_broker(keep_silent_machines)
  with_broker(8, keep_bytes: 0, memory: "100M", take_just_one)
  expect_exit_code(2, ["--keep-bytes", "1"], memory: "100M")
}

// It takes four connections.
fn with_small_broker<E>(scene: fn() fails E) { with_broker(4, memory: "256M", scene) }

// Nobody who was there loses their place.
fn turn_newcomer_away() {
  var labs = List.filled_by(4, _ => Client())
  for edit lab in labs { lab.ask("SUBSCRIBE oak AAAA CCCC 0", "OK") }

  var late = Client()
  late.expect_line("BYE full")
  labs[0].send(read_line)
  for edit lab in labs { lab.expect_line("READ oak r 0 0 G I") }
}

// The machines fall silent before, within and after their first lines.
fn keep_silent_machines() {
  var before = Client(), within = Client(), after = Client()
  within.send(read_line[..10])
  after.ask("SAMPLES", "OK 0")
  var lab = Client()
  lab.ask("SUBSCRIBE oak AAAA CCCC 0", "OK")

  // By default, a listener gives a newcomer the place of a client that has been silent for 5 s.
  _ = tasks.sleep(6s)
  var late = Client()
  late.send("STATS\n")
  late.expect_line("BYE full")
  before.send(read_line)
  within.send(read_line[10..])
  after.send(read_line)
  for _ in 0..3 { lab.expect_line("READ oak r 0 0 G I") }
}

// With nothing to keep, the broker starts even if it has memory for only one connection.
fn take_just_one() {
  var first = Client()
  first.expect_stats()
  var second = Client()
  second.expect_line("BYE full")
}
