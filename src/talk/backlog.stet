// Sends a laboratory the reads that are waiting in its outbox.
import shared_state
import server/listener
import ../labs { LabId }
import ../outbox { Backlog, Batch }
import ../state { Broker }
import ../turns { Work }
import ./endings { Farewell }
import ./queueing { wait_for_turn }

pub fn backlog_of(lab: LabId) -> Backlog {
  shared_state.read(Broker, state => state.labs.backlog(lab))
}

// Sends the reads that are waiting now. Those that arrive meanwhile are left for the next call.
pub fn send_backlog(edit connection: listener.Connection, lab: LabId) {
  // Each batch is sent as it is, once, before the next is taken.
  claim before listener.Connection.send(_, bytes) {
    last take_batch returned batch and bytes == batch.bytes
  }

  claim before take_batch(_, _) { listener.Connection.send.calls.size == take_batch.calls.size }
  claim if succeeds { listener.Connection.send.calls.size == take_batch.calls.size }

  // The stream ends if a send fails, or if a read had been left out.
  claim if succeeds { listener.Connection.send never failed }
  claim if succeeds { last backlog_of returned backlog and not backlog.is_cut_off }

  backlog = backlog_of(lab)
  var left = backlog.reads
  while left > 0 {
    // A laboratory that has been cut off can lose nothing more by waiting. One that hasn't could.
    batch = if backlog.is_cut_off {
      wait_for_turn(
        edit connection,
        lab,
        :taking_last_reads,
        is_called_away: () => false,
        errand: _ => {},
      )
      turns.timed(:taking_last_reads, () => take_batch(lab, left))
    } else {
      take_batch(lab, left)
    }

    connection.send(batch.bytes)
    left -= batch.reads
  }

  if backlog.is_cut_off { fail Farewell.too_slow }
}

// Waits for the client's turn at `work`, and sends it its reads meanwhile.
pub fn send_backlog_until_turn(edit connection: listener.Connection, lab: LabId, work: Work) {
  wait_for_turn(
    edit connection,
    lab,
    work,
    is_called_away: () => not backlog_of(lab).is_empty(),
    errand: waiting => send_backlog(edit waiting, lab),
  )
}

fn take_batch(lab: LabId, max_reads: Size) -> Batch {
  shared_state.change(Broker, (state, _) => state.take_batch(lab, max_reads))
}
