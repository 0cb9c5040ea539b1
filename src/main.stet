// broker --listen HOST:PORT [--tag-length N] [--keep-bytes N]
//
// Sorts a sequencer's reads among laboratories by their tags. README.md has the protocol.

import cli
import net
import runtime
import tasks
import server/listener
import ./departures { Departures }
import ./memory
import ./state { Broker }
import ./tags { TagLength }
import ./talk
import ./talk/endings
import ./talk/listening
import ./turns { Turns }

data Options is cli.Cli {
  listen: net.Address,        // where the machine and the laboratories connect
  tag_length: TagLength = 8,  // how many letters each tag has, from 4 to 32
  keep_bytes: Size = 0,       // how many bytes of the latest reads to keep for RESUME
}

// The exit code is 2 for a bad option, and 1 for any other failure.
fn main() {
  Options { listen: address, tag_length, keep_bytes } = cli.read<Options>("broker")
  memory_limit = runtime.read(:memory_limit) else Int.max_value()
  options = memory.leave_room(listening.options, keep_bytes, memory_limit)
    else fail cli.invalid("broker", "--keep-bytes leaves memory for fewer than two connections")

  with Broker = state.new(tag_length, keep_bytes),
      Departures = departures.new(),
      Turns = turns.new() {
    has_listened = listener.serve(
      address.host,
      address.port,
      options,
      port => Console.line("listening on {address.line_with_port(port)}"),
      connection => talk.handle_connection(edit connection),
      endings.send_goodbye,
      background: () => {
        _ = tasks.all(departures.clean_up, endings.wake_everyone_at_shutdown)
      },
    )

    // Freeing hundreds of full outboxes would take seconds.
    tasks.quit(if has_listened { 0 } else { 1 })
  }
}
