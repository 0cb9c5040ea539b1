// Sends the reply to UNKNOWN.
import cores
import server/listener
import ../labs { LabId }
import ../protocol { UnknownReport }
import ./backlog { backlog_of, send_backlog }
import ./endings { fail_if_shutting_down }

// With 10,000 samples, this many hints take about 15 ms.
const hints_per_chunk = 50

// The hints can take seconds, so they're worked out on another thread while the run goes on.
pub fn send_unknowns(edit connection: listener.Connection, lab: LabId, report: UnknownReport) {
  connection.flush()
  var lines = List<Text>()
  for unknowns in report.unknowns.chunks(hints_per_chunk) {
    // The client's new reads wait behind a long list, unless that risks losing them.
    if not lines.is_empty() {
      fail_if_shutting_down()
      if backlog_of(lab).is_half_full() { send_backlog(edit connection, lab) }
    }

    worded = cores.compute(() => protocol.unknown_lines(unknowns, report.registry.value))
    lines.append(worded else fail listener.EndReason.draining)
  }

  connection.send(protocol.listing(lines))
}
