// Carries out a client's commands and reads on the broker's state.
import shared_state
import server/listener
import ../labs { LabId }
import ../protocol { Command, UnknownReport }
import ../reads { Read }
import ../refusal { Refusal }
import ../samples { Name }
import ../state { Broker, State }
import ../turns
import ./queueing { wait_for_turn, work_of }

pub type Reply = text(Text) | unknowns(UnknownReport) | replay(Name, after: Size)

// Returns none if the line isn't a command.
pub fn respond(edit connection: listener.Connection, lab: LabId, line: [u8]) -> Reply? {
  command = try (protocol.parse_command(line) catch refusal { return refuse(refusal) })
  work = work_of(command, connection.buffered_size()) else return answer(lab, command)
  wait_for_turn(edit connection, lab, work)
  turns.timed(work, () => answer(lab, command))
}

fn answer(lab: LabId, command: Command) -> Reply {
  run(lab, command) catch refusal { refuse(refusal) }
}

fn refuse(refusal: Refusal) -> Reply { :text(protocol.refusal_reply(refusal)) }

fn run(lab: LabId, command: Command) -> Reply {
  match command {
    :subscribe(wanted) => apply(state => state.subscribe(lab, wanted))
    :resume(wanted, from) => :replay(
      wanted.name,
      shared_state.change(Broker, (state, _) => state.resume(lab, wanted, from)),
    )
    :unsubscribe(name) => apply(state => state.unsubscribe(lab, name))
    :retag(name, corrected) => apply(state => state.retag(name, corrected))
    :remove(name) => apply(state => state.remove_sample(name))
    :stats => :text(shared_state.read(Broker, state => protocol.stats_reply(state.tally)))
    :samples => :text(shared_state.read(Broker, state => protocol.samples_reply(state)))
    :unknown(limit) =>
      :unknowns(shared_state.read(Broker, state => protocol.unknown_report(state, limit)))
  }
}

fn apply(change: pure fn(edit State) fails Refusal) -> Reply {
  shared_state.change(Broker, (state, _) => change(edit state))
  :text("OK\n")
}

// A read gets no reply, even if it's malformed, so a machine that never listens is never held up.
pub fn publish(parsed: Read?) {
  shared_state.change(Broker, (state, tx) => state.publish(edit tx, parsed))
}
