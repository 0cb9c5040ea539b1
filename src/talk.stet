// Handles one connection: it carries out each line, and sends the replies and the client's reads.
// The modules in talk/ each do a part of that.
import shared_state
import server/listener
import ./departures { Departures }
import ./labs { LabId }
import ./protocol
import ./state { Broker, State }
import ./talk/backlog { send_backlog }
import ./talk/commands { publish, reply_to_line }
import ./talk/endings { Farewell, fail_if_shutting_down }
import ./talk/input { next_line }
import ./talk/replay { send_replay }
import ./talk/unknown_list { send_unknowns }
import ./turns { Turns }

// However the connection ends, even in a panic, its Member is dropped, and that runs the cleanup.
unique type Member { lab: LabId } cleanup Departures.add(lab)

pub fn handle_connection(edit connection: listener.Connection) {
  // No read is taken once a shutdown has begun, when its laboratory may already have gone.
  claim before publish(_) { last listener.is_draining returned false }

  // There's no way around the claims on these functions and their callers.
  claim never uses State.publish except [publish]
  claim never uses State.take_batch except [send_backlog]
  claim never uses State.catch_up except [send_replay]
  claim never uses State.unsubscribe_all

  Turns.count_newcomer()
  member = Member { lab: shared_state.change(Broker, (state, _) => state.join()) }
  converse_until_shutdown(edit connection, member.lab) catch Farewell(reason) {
    connection.send("BYE {reason.name}\n")
  }
}

// Whatever the connection was doing when it learned of a shutdown, its waiting reads are sent.
fn converse_until_shutdown(edit connection: listener.Connection, lab: LabId) {
  // A connection never changes another's subscriptions, or takes another's reads.
  claim before State.subscribe(_, subscriber, _) { subscriber == lab }
  claim before State.resume(_, subscriber, _, _) { subscriber == lab }
  claim before State.catch_up(_, subscriber, _) { subscriber == lab }
  claim before State.unsubscribe(_, subscriber, _) { subscriber == lab }
  claim before State.take_batch(_, taker, _) { taker == lab }

  converse(edit connection, lab) catch listener.EndReason.draining {
    send_backlog(edit connection, lab)
    connection.mark_idle()  // Without this, the connection is reset and gets no goodbye.
    fail listener.EndReason.draining
  }
}

fn converse(edit connection: listener.Connection, lab: LabId) {
  // Each line that's seen to be a read is published once, before the next line is read. There are
  // two ways to see that, since only the start of a line that's too long is looked at.
  claim before input.try_next_line(_, _) {
    publish.calls.size
      == protocol.is_read.calls.count(call => call.result == true)
        + protocol.is_start_of_long_read.calls.count(call => call.result == true)
  }

  // A blank line never gets a reply, and is never taken for another protocol.
  claim before reply_to_line(_, _, line) {
    line.any(byte => byte != ' ' and byte != '\t' and byte != '\r')
  }

  // The same goes for a read, however badly it's written.
  claim before reply_to_line(_, _, line) {
    every start: Int { not protocol.has_read_at(line, start) }
  }

  handle_first_line(edit connection, lab)
  loop {
    handle_line(edit connection, lab, next_line(edit connection, lab))
  }
}

// A web page can make a browser send a request here, with lines of its own choosing after it.
fn handle_first_line(edit connection: listener.Connection, lab: LabId) {
  line = next_line(edit connection, lab)
  if protocol.is_http_request(line) { fail listener.EndReason.closed }
  handle_line(edit connection, lab, line)
}

fn handle_line(edit connection: listener.Connection, lab: LabId, line: [u8]) {
  if protocol.is_read(line) {
    fail_if_shutting_down()
    return publish(protocol.parse_read(line))
  }

  if protocol.is_blank(line) { return }

  // A reply comes after the reads that were published before its command, and before the rest. A
  // replay sends those itself, since its first reads could be dropped during a wait here.
  reply = reply_to_line(edit connection, lab, line)
  if reply is not some(:replay(_, _)) { send_backlog(edit connection, lab) }

  // After a line that isn't a command, the client may be speaking some other protocol.
  match reply else fail Farewell.not_a_command {
    :text(text) => connection.send(text)
    :unknowns(report) => send_unknowns(edit connection, lab, report)
    :replay(name, after) => send_replay(edit connection, lab, name, after)
  }
}
