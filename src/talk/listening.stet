// How the listener is set up.
import tasks
import server/listener
import ../outbox { max_waiting_bytes, max_waiting_reads }
import ./input { max_line_size }

// The broker doesn't speak HTTP. But the listener's own check for browsers would take a badly
// written read for one, so `http` turns that off, and `talk.handle_first_line` checks instead.
const skips_browser_check = true

pub const options: listener.Options = listener.Options {
  // A machine may pause for hours, before its first line or partway through any, and a laboratory
  // may only listen. Neither loses its place for that. TCP keepalive drops a dead one.
  idle_timeout: forever,
  evict_when_full: :never,
  // By default, a newcomer would wait for up to 5 s while an earlier one is busy.
  queues_new_callers: false,
  http: skips_browser_check,
  shutdown_timeout: 4s,
  files_per_connection: 0,
  // A waiting read takes about 100 bytes besides its line.
  memory_per_connection: 4 * max_line_size + max_waiting_bytes + 100 * max_waiting_reads,
  limits: tasks.Limits { cpu: :per_slice(10s), memory: 16 * max_line_size },
}
