// Handles one connection: it reads each line, carries it out, and sends the reply.
import net
import shared_state
import tasks
import server/listener
import ./protocol { Command }
import ./reads { Read }
import ./state { Broker }

const max_line_size = 1 << 20

pub const options: listener.Options = listener.Options {
  shutdown_timeout: 4s,
  files_per_connection: 0,
  memory_per_connection: 4 * max_line_size,
  limits: tasks.Limits { cpu: :per_slice(10s), memory: 16 * max_line_size },
}

pub fn handle_connection(edit connection: listener.Connection) {
  loop {
    connection.mark_idle()  // A shutdown doesn't wait for a connection that is between requests.
    line = connection.read_line(max_line_size) catch :too_long {
      skip_long_read(edit connection)
      continue
    }

    if protocol.is_read(line) {
      publish(protocol.parse_read(line))
    } else {
      // The client may be speaking some other protocol, so its later lines mustn't run as commands.
      reply = respond(line) else return connection.send("BYE not_a_command\n")
      connection.send(reply)
    }

    // A machine may pause for hours, even partway through a line. TCP keepalive drops a dead one.
    connection.idle_timeout = forever
  }
}

// Returns none if the line isn't a command.
fn respond(line: [u8]) -> Text? {
  run(try protocol.parse_command(line)) catch refusal { protocol.refusal_reply(refusal) }
}

fn run(command: Command) -> Text {
  match command {
    :subscribe(wanted) => {
      shared_state.change(Broker, (state, _) => state.subscribe(wanted))
      "OK\n"
    }
    :stats => shared_state.read(Broker, state => protocol.stats_reply(state.tally))
    :samples => shared_state.read(Broker, state => protocol.samples_reply(state))
  }
}

// A read gets no reply, even if it's malformed, so a machine that never listens is never held up.
fn publish(parsed: Read?) {
  shared_state.change(Broker, (state, _) => state.publish(parsed))
}

// One oversized read mustn't cost the machine its connection. Any other long line does.
fn skip_long_read(edit connection: listener.Connection) {
  if not protocol.is_read(connection.buffered()) { fail listener.EndReason.too_long }
  connection.skip_line()
  publish(none)
}

// The listener calls this whenever a connection ends, unless handle_connection returned normally.
pub fn send_goodbye(socket: net.Conn, reason: listener.EndReason) {
  match reason {
    :full => _ = Net.write(socket, "BYE full\n")
    :draining => _ = Net.write(socket, "BYE shutdown\n")
    :idle => _ = Net.write(socket, "BYE idle\n")
    :too_long => _ = Net.write(socket, "BYE too_long\n")
    :stopped(_) | :closed | :aborted => {}
  }
}
