// Sends a laboratory that has resumed the reads that it missed.
import shared_state
import tasks
import server/listener
import ../archive { Stretch }
import ../labs { LabId }
import ../protocol
import ../samples { Name }
import ../state { Broker }
import ../turns { Work }
import ./backlog { send_backlog, send_backlog_until_turn }
import ./endings { Farewell, fail_if_shutting_down }

// Sends the reads that the laboratory is owed, as fast as it takes them, and then the reply.
pub fn send_replay(edit connection: listener.Connection, lab: LabId, name: Name, after: Size) {
  // Each stretch's lines are sent as they are, once, before the next stretch or the reply.
  claim before send_stretch(_, bytes) {
    last catch_up returned some(stretch) and bytes == stretch.bytes
  }

  claim before catch_up(_, _) { send_stretch.calls.size == catch_up.calls.size }
  claim before protocol.resume_reply(_, through) {
    send_stretch.calls.size == catch_up.calls.size
      and last catch_up returned some(stretch)
      and stretch.is_last
      and stretch.cursor.after == through
  }

  // The stream ends unless it has caught up.
  claim if succeeds { protocol.resume_reply called and send_stretch never failed }

  // The first stretch follows RESUME with no wait, in which its reads could be dropped, so it's
  // part of that command's turn.
  var work: Work = :resuming
  loop {
    // Once it has caught up, the sample's new reads go to the outbox, and have to follow these. So
    // there's no wait before send_backlog counts the other samples' reads.
    next = turns.timed(work, () => catch_up(lab, name))
    send_backlog(edit connection, lab)
    stretch = next else fail Farewell.too_slow
    send_stretch(edit connection, stretch.bytes)
    if stretch.is_last {
      return connection.send(protocol.resume_reply(after, stretch.cursor.after))
    }

    if not tasks.yield_now() { fail listener.EndReason.draining }

    // The rest have turns of their own, so that another's RESUME doesn't wait behind long replays.
    work = :replaying
    send_backlog_until_turn(edit connection, lab, work)
    fail_if_shutting_down()
  }
}

// Nothing is held back, since the next stretch that has any lines may be a long way off.
fn send_stretch(edit connection: listener.Connection, bytes: [u8]) {
  claim if succeeds {
    listener.Connection.send.calls.size == 1 and listener.Connection.send never failed
  }

  claim before listener.Connection.send(_, sent) { sent == bytes }

  connection.send(bytes)
  connection.flush()
}

fn catch_up(lab: LabId, name: Name) -> Stretch? {
  shared_state.change(Broker, (state, _) => state.catch_up(lab, name))
}
