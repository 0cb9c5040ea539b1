// Has a client wait for its turn at costly work.
import server/listener
import ../labs { LabId }
import ../protocol { Command }
import ../turns { Turns, Work }

// A burst of this many bytes has few enough subscriptions or unsubscriptions to need no turn.
const max_short_burst = 512

// Returns none for a command that never waits for a turn. `bytes_behind` is the input that follows
// it.
pub fn work_of(command: Command, bytes_behind: Int) -> Work? {
  match command {
    :resume(_, _) => :resuming
    :samples => :listing_samples
    :unknown(_) => :listing_unknowns
    :subscribe(_) if bytes_behind > max_short_burst => :subscribing
    :unsubscribe(_) if bytes_behind > max_short_burst => :unsubscribing
    :subscribe(_) | :unsubscribe(_) | :retag(_, _) | :remove(_) | :stats => none
  }
}

// Returns at once unless the turn is over. Whenever `is_called_away`, the client steps out of the
// queue to do `errand`, since that may be slow, and then comes back with the same ticket.
pub fn wait_for_turn<E>(
  edit connection: listener.Connection,
  lab: LabId,
  work: Work,
  is_called_away: nonblocking fn() -> Bool,
  errand: fn(edit listener.Connection) fails E,
) {
  if not Turns.is_over(work) { return }
  ticket = Turns.take_ticket()
  loop {
    if Turns.has_queue(work) { connection.flush() }
    match turns.wait(work, ticket, labs.notify_for(lab), is_called_away) {
      :my_turn => return
      :called_away => errand(edit connection)
      :canceled => fail listener.EndReason.draining
    }
  }
}
