// Reads a client's lines, and skips a read that's too long.
import server/listener
import ../labs { LabId }
import ../protocol
import ./backlog { backlog_of, send_backlog }
import ./commands { publish }
import ./endings { fail_if_shutting_down }

pub const max_line_size = 1 << 20

// Waits for the next line that isn't too long, and sends the client its reads meanwhile.
pub fn next_line(edit connection: listener.Connection, lab: LabId) -> List<u8> {
  loop {
    send_backlog(edit connection, lab)
    if try_next_line(edit connection, lab) is some(line) { return line }
  }
}

// Returns none if there's no line to carry out yet, and there may be reads to send.
fn try_next_line(edit connection: listener.Connection, lab: LabId) -> List<u8>? {
  read_line_or_backlog(edit connection, lab) catch :too_long {
    skip_long_read(edit connection, lab)
    none
  }
}

fn read_line_or_backlog(edit connection: listener.Connection, lab: LabId) -> List<u8>? {
  connection.mark_idle()  // A shutdown doesn't wait for a connection that is between requests.

  // In a burst, read_line gives other tasks a turn each millisecond, where read_line_or would give
  // one for each line. So a subscriber gets many reads in one write.
  if connection.buffered().has('\n') { return connection.read_line(max_line_size) }
  line = connection.read_line_or(
    max_line_size,
    labs.notify_for(lab),
    () => listener.is_draining() or not backlog_of(lab).is_empty(),
  )
  if line is none { fail_if_shutting_down() }
  line
}

// One oversized read mustn't cost the machine its connection. Any other long line does.
fn skip_long_read(edit connection: listener.Connection, lab: LabId) {
  if not protocol.is_start_of_long_read(connection.buffered()) { fail listener.EndReason.too_long }
  skip_line(edit connection, lab)
  fail_if_shutting_down()
  publish(none)
}

// Unlike the connection's own skip_line, this sends the client's reads while it waits.
fn skip_line(edit connection: listener.Connection, lab: LabId) {
  loop {
    send_backlog(edit connection, lab)
    rest = read_line_or_backlog(edit connection, lab) catch :too_long {
      connection.skip(connection.buffered().find_or_end('\n'))
      continue
    }

    if rest is not none { return }
  }
}
