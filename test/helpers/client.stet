// Starts the built broker, and talks to it. A script is given the program's path in PROGRAM, and a
// free port in PORT.
import exec
import net
import random
import settings
import unix
import server/listener

fn broker_port() -> net.Port { settings.port("PORT") else panic("PORT isn't set") }

fn broker_command(options: List<Text>) -> exec.Command {
  program = Env.get("PROGRAM") else panic("PROGRAM isn't set")
  address: List<Text> = ["--listen", "127.0.0.1:{broker_port()}"]
  exec.any_program(program, address + options)
}

// Starts the broker, runs `scene`, and checks that the broker then stops cleanly.
pub fn with_broker<E>(
  tag_length: Int,
  keep_bytes: Int? = none,
  memory: Str? = none,
  scene: fn() fails E,
) {
  server = start_broker(tag_length, keep_bytes, memory)
  scene()
  stop_broker(server)
}

pub fn start_broker(tag_length: Int, keep_bytes: Int? = none, memory: Str? = none) -> exec.Child {
  var options: List<Text> = ["--tag-length", "{tag_length}"]
  if keep_bytes is some(bytes) { options.append(["--keep-bytes", "{bytes}"]) }
  :started(server) = exec.start(broker_command(options), exec.Start {
    output: :pipe,
    error: :inherit,
    env: memory_setting(memory),
  }) else panic("the broker didn't start")

  if Exec.stream(server, :output)?.next() is none { panic("the broker didn't start") }
  server
}

// Runs a broker that isn't meant to start.
pub fn expect_exit_code(code: u8, options: List<Text>, memory: Str? = none) {
  start = exec.Start { env: memory_setting(memory) }
  ended = exec.run(broker_command(options), start, timeout: 60s)
  if not (ended.status is :exited(actual) and actual == code) {
    panic("with {options}, the broker didn't exit with {code}")
  }
}

// `memory` is a limit such as "256M".
fn memory_setting(memory: Str?) -> List<exec.Variable> {
  [exec.Variable { name: "STET_MEMORY", value: memory else return [] }]
}

pub fn stop_broker(server: exec.Child, signal: unix.SignalKind = :term) {
  if exec.stop(server, signal, 10s) is not :exited(0) { panic("the broker didn't stop cleanly") }
}

pub unique type Client { socket: net.Conn, connection: listener.Connection }

pub fn Client.new() -> Client {
  socket = net.connect("127.0.0.1", broker_port())
  connection = listener.wrap_outgoing(socket.id(), 120s)
  Client { socket, connection }
}

pub fn Client.send(edit self, text: Str) {
  @connection.send(text)
  @connection.flush()
}

pub fn Client.next_line(edit self) -> Text { @connection.read_line(2 << 20).utf8_lossy() }

// Returns whatever has arrived, or else waits for something.
pub fn Client.next_bytes(edit self) -> List<u8> { @connection.read_some(4 << 20) }

pub fn Client.expect_line(edit self, wanted: Str) {
  line = @next_line()
  if line != wanted {
    panic("expected {wanted.first_bytes(200)}, got {line.first_bytes(200)}")
  }
}

// The broker has to close the connection, with nothing more sent.
pub fn Client.expect_end(edit self) {
  more = @next_bytes() catch :closed { return }
  panic("expected the end, got {more.utf8_lossy().first_bytes(200)}")
}

pub fn Client.close_sending_side(self) { Net.shutdown(@socket) }

// The command may have its newline or not.
pub fn Client.ask(edit self, command: Str, wanted: Str) {
  @send("{command.trim_suffix("\n")}\n")
  @expect_line(wanted)
}

// Sends the lines, and waits until the broker has carried them out.
pub fn Client.confirm(edit self, lines: Str = "") {
  @send("{lines}STATS\n")
  if not @next_line().starts_with("OK received=") { panic("STATS got the wrong reply") }
}

// The reply to STATS has to give these counts, and no short reads.
pub fn Client.expect_stats(edit self, assigned: Int = 0, unknown: Int = 0, malformed: Int = 0) {
  unassigned = unknown + malformed
  @ask(
    "STATS",
    "OK received={assigned + unassigned} assigned={assigned} unassigned={unassigned}"
      + " unknown={unknown} short=0 malformed={malformed}",
  )
}

pub fn random_letters(edit rng: random.Rng, size: Size) -> Text {
  List.filled_by(size, _ => "ACGT"[rng.below(4)]).utf8_lossy()
}
