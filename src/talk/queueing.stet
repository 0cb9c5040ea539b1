// Has a client wait for its turn at costly work.
import server/listener
import ../labs { LabId }
import ../protocol { Command }
import ../turns { Turns, Work }
import ./backlog { backlog_of, send_backlog }

// A burst of this many bytes has few enough subscriptions or unsubscriptions to need no turn.
const max_short_burst = 512

// Returns none for a command that never waits in line. `bytes_behind` is the input that follows it.
pub fn work_of(command: Command, bytes_behind: Int) -> Work? {
  match command {
    :resume(_, _) => :resuming
    :samples => :listing_samples
    :unknown(_) => :listing_unknowns
    :subscribe(_) if bytes_behind > max_short_burst => :subscribing
    :unsubscribe(_) if bytes_behind > max_short_burst => :unsubscribing
    :subscribe(_) | :unsubscribe(_) | :retag(_, _) | :remove(_) | :stats => none
  }
}

// The client is sent its reads meanwhile. It steps out of line for that, since it may be slow.
pub fn wait_for_turn(edit connection: listener.Connection, lab: LabId, work: Work) {
  if not Turns.is_over(work) { return }
  ticket = Turns.take_ticket()
  loop {
    if Turns.has_line(work) { connection.flush() }
    match turns.wait(work, ticket, labs.notify_for(lab), () => not backlog_of(lab).is_empty()) {
      :my_turn => return
      :called_away => send_backlog(edit connection, lab)
      :canceled => fail listener.EndReason.draining
    }
  }
}
