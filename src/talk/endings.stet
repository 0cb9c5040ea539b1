// How the broker ends a connection, at a shutdown or otherwise, and what the client is told.
import net
import shared_state
import tasks
import server/listener
import ../labs
import ../state { Broker }

// A reason of the broker's own to end a connection. The client gets "BYE" and the case's name.
pub type Farewell = not_a_command | too_slow

// The listener calls this whenever a connection ends, unless handle_connection returned normally.
pub fn send_goodbye(socket: net.Conn, reason: listener.EndReason) {
  match reason {
    :full => _ = Net.write(socket, "BYE full\n")
    :draining => _ = Net.write(socket, "BYE shutdown\n")
    :too_long => _ = Net.write(socket, "BYE too_long\n")
    :idle | :stopped(_) | :closed | :aborted => {}
  }
}

// ## Shutting down

// During a shutdown the listener goes on giving a busy connection the lines that have arrived.
pub fn fail_if_shutting_down() {
  if listener.is_draining() { fail listener.EndReason.draining }
}

// At a shutdown the listener would wait for a client that has paused within a line.
pub fn wake_everyone_at_shutdown() {
  if Signal.wait_for_term() is not :stop { return }

  // The listener hears the same signal, but it may not have had its turn yet.
  while not listener.is_draining() and tasks.sleep(10ms) is :woke {}
  for lab in shared_state.read(Broker, state => state.labs.connected()) {
    labs.notify_for(lab).wake_all()
  }
}
