// Keeps as many reads as a small broker can.
import exec
import ./helpers/client { Client, broker_command, with_broker }

// In 256 MiB, this is the most that leaves room for two connections.
const most_bytes = 28_909_875

fn main() {
  expect_bad_option("-1", env: [])
  expect_bad_option("1000000000000000", env: [])
  expect_bad_option("{most_bytes + 1}", small_memory())
  with_broker(4, keep_bytes: most_bytes, env: small_memory(), fill_memory)
}

fn small_memory() -> List<exec.Variable> { [exec.Variable { name: "STET_MEMORY", value: "256M" }] }

fn expect_bad_option(keep_bytes: Str, env: List<exec.Variable>) {
  ended = exec.run(broker_command(["--keep-bytes", keep_bytes]), exec.Start { env }, timeout: 60s)
  if ended.status is not :exited(2) { panic("--keep-bytes {keep_bytes} wasn't refused") }
}

// The shortest reads take the most memory. The second time they come, an outbox fills up too.
fn fill_memory() {
  var machine = Client(), stalled = Client()
  machine.ask("SUBSCRIBE o AAAA CCCC 0", "OK")
  machine.ask("UNSUBSCRIBE o", "OK")
  stalled.ask("STATS", stats(0))
  var late = Client()
  late.expect_line("BYE full")

  var sent = 0
  for round, size in [1, 500_000, 1, 80] {
    if round == 2 { stalled.ask("SUBSCRIBE o AAAA CCCC 0", "OK") }
    count = most_bytes / (15 + 2 * size) + 1
    machine.send("READ r AAAA{"G".repeat(size)}CCCC {"I".repeat(size + 8)}\n".repeat(count))
    sent += count
    machine.ask("STATS", stats(sent))
  }
}

fn stats(assigned: Int) -> Text {
  "OK received={assigned} assigned={assigned} unassigned=0 unknown=0 short=0 malformed=0"
}
