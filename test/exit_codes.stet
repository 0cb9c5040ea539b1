// Checks how the broker exits for a bad option, for a port that's taken, and at SIGINT.
import ./helpers/client { Client, expect_exit_code, start_broker, stop_broker, with_broker }
import ./helpers/samples { Body, oak }

fn main() {
  expect_exit_code(2, ["--tag-length", "3"])
  expect_exit_code(2, ["--tag-length", "33"])
  with_broker(8, start_another_on_the_port)
  interrupt()
}

fn start_another_on_the_port() {
  expect_exit_code(1, [])
  var client = Client()
  client.expect_stats()
}

fn interrupt() {
  server = start_broker(8)
  var lab = Client(), machine = Client()
  lab.ask(oak.subscription(errors: 1), "OK")
  machine.confirm(oak.read_line("a", Body { letters: "GATTACA", scores: "ABCDEFG" }))
  stop_broker(server, signal: :int)
  lab.expect_line("READ oak a 0 0 GATTACA ABCDEFG")
  lab.expect_line("BYE shutdown")
}
