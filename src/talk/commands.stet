// Carries out a client's commands and reads on the broker's state.
import shared_state
import server/listener
import ../labs { LabId }
import ../protocol { Command, UnknownReport }
import ../reads { Read }
import ../refusal { Refusal }
import ../samples { Name }
import ../state { Broker, State }
import ../turns
import ./backlog { send_backlog_until_turn }
import ./queueing { work_of }

// A list of unknown pairs and a replay take a while, so they're worked out as they're sent.
pub type Reply = text(Text) | unknowns(UnknownReport) | replay(Name, after: Size)

// Parses the line, and carries it out once it's the client's turn. Returns none if it isn't a
// command.
pub fn reply_to_line(edit connection: listener.Connection, lab: LabId, line: [u8]) -> Reply? {
  command = try (protocol.parse_command(line) catch refusal { return refuse(refusal) })
  work = work_of(command, connection.buffered_size()) else return carry_out(lab, command)
  send_backlog_until_turn(edit connection, lab, work)
  turns.timed(work, () => carry_out(lab, command))
}

// A refusal is returned, and not failed with, so that its time counts toward the turn too.
fn carry_out(lab: LabId, command: Command) -> Reply {
  {
    match command {
      :subscribe(wanted) => change_and_say_ok(state => state.subscribe(lab, wanted))
      :resume(wanted, from) => :replay(
        wanted.name,
        shared_state.change(Broker, (state, _) => state.resume(lab, wanted, from)),
      )
      :unsubscribe(name) => change_and_say_ok(state => state.unsubscribe(lab, name))
      :retag(name, corrected) => change_and_say_ok(state => state.retag(name, corrected))
      :remove(name) => change_and_say_ok(state => state.remove_sample(name))
      :stats => :text(shared_state.read(Broker, state => protocol.stats_reply(state.tally)))
      :samples => :text(shared_state.read(Broker, state => protocol.samples_reply(state)))
      :unknown(limit) =>
        :unknowns(shared_state.read(Broker, state => protocol.unknown_report(state, limit)))
    }
  } catch refusal {
    refuse(refusal)
  }
}

fn change_and_say_ok(change: pure fn(edit State) fails Refusal) -> Reply {
  shared_state.change(Broker, (state, _) => change(edit state))
  :text("OK\n")
}

fn refuse(refusal: Refusal) -> Reply { :text(protocol.refusal_reply(refusal)) }

// A read gets no reply, even if it's malformed, so a machine that never listens is never held up.
pub fn publish(parsed: Read?) {
  shared_state.change(Broker, (state, tx) => state.publish(edit tx, parsed))
}
