// Sends a laboratory the reads that are waiting in its outbox.
import shared_state
import server/listener
import ../labs { LabId }
import ../outbox { Backlog, Batch }
import ../state { Broker }
import ../turns { Turns }
import ./endings { Farewell }

pub fn backlog_of(lab: LabId) -> Backlog {
  shared_state.read(Broker, state => state.labs.backlog(lab))
}

// Sends the reads that are waiting now. Those that arrive meanwhile are left for the next call.
pub fn send_backlog(edit connection: listener.Connection, lab: LabId) {
  // Each batch is sent as it is, once, before the next is taken.
  claim before listener.Connection.send(_, bytes) {
    last take_batch returned batch and bytes == batch.bytes
  }

  claim before take_batch(_, _) { listener.Connection.send.calls.size == take_batch.calls.size }
  claim if succeeds { listener.Connection.send.calls.size == take_batch.calls.size }

  // The stream ends if a send fails, or if a read had been left out.
  claim if succeeds { listener.Connection.send never failed }
  claim if succeeds { last backlog_of returned backlog and not backlog.is_cut_off }

  backlog = backlog_of(lab)
  var left = backlog.reads
  while left > 0 {
    batch = if backlog.is_cut_off { take_in_turn(lab, left) } else { take_batch(lab, left) }
    connection.send(batch.bytes)
    left -= batch.reads
  }

  if backlog.is_cut_off { fail Farewell.too_slow }
}

// A laboratory that has been cut off can lose nothing more by waiting. One that hasn't could.
fn take_in_turn(lab: LabId, max_reads: Size) -> Batch {
  if Turns.is_over(:leaving) {
    outcome = turns.wait(:leaving, Turns.take_ticket(), labs.notify_for(lab), () => false)
    if outcome is not :my_turn { fail listener.EndReason.draining }
  }

  turns.timed(:leaving, () => take_batch(lab, max_reads))
}

fn take_batch(lab: LabId, max_reads: Size) -> Batch {
  shared_state.change(Broker, (state, _) => state.take_batch(lab, max_reads))
}
