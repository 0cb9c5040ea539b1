// The state that all connections share. A change runs on a draft, so if it fails or panics, the
// state stays as it was and the other connections carry on.
import shared_state { SharedState }
import ./reads { Read }
import ./tally { Tally }

pub shared port Broker = SharedState<State>

pub type State { pub readonly tally: Tally = Tally() }

pub fn new() -> SharedState<State> { shared_state.new(State {}) }

// Takes one read from the machine, or none for one that was malformed.
pub fn State.publish(edit self, parsed: Read?) {
  claim @tally.received == old @tally.received + 1

  @tally.count(if parsed is none { :malformed } else { :unknown })
}
