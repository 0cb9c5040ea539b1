// Keeps as many reads as a small broker can.
import ./helpers/client { Client, expect_exit_code, with_broker }

// In 256 MiB, this is the most that leaves room for two connections.
const most_bytes = 28_909_875

fn main() {
  expect_exit_code(2, ["--keep-bytes", "-1"])
  expect_exit_code(2, ["--keep-bytes", "1000000000000000"])
  expect_exit_code(2, ["--keep-bytes", "{most_bytes + 1}"], memory: "256M")
  with_broker(4, keep_bytes: most_bytes, memory: "256M", fill_memory)
}

// The shortest reads take the most memory. The second time they come, an outbox fills up too.
fn fill_memory() {
  var machine = Client(), stalled = Client()
  machine.ask("SUBSCRIBE o AAAA CCCC 0", "OK")
  machine.ask("UNSUBSCRIBE o", "OK")
  stalled.expect_stats()
  var late = Client()
  late.expect_line("BYE full")

  var sent = 0
  for round, size in [1, 500_000, 1, 80] {
    if round == 2 { stalled.ask("SUBSCRIBE o AAAA CCCC 0", "OK") }
    count = most_bytes / (15 + 2 * size) + 1
    machine.send("READ r AAAA{"G".repeat(size)}CCCC {"I".repeat(size + 8)}\n".repeat(count))
    sent += count
    machine.expect_stats(assigned: sent)
  }
}
