// A short check of the built server on real sockets. It's given the program's path in PROGRAM, and
// a free port in PORT.
import exec
import net
import settings
import server/listener

fn main() {
  program = Env.get("PROGRAM") else panic("PROGRAM isn't set")
  port = settings.port("PORT") else panic("PORT isn't set")
  command = exec.any_program(program, ["--listen", "127.0.0.1:{port}"])
  :started(server) = exec.start(command, exec.Start { output: :pipe, error: :inherit })
    else panic("the server didn't start")
  if Exec.stream(server, :output)?.next() is none { panic("the server didn't start") }

  socket = net.connect("127.0.0.1", port)
  var machine = listener.wrap_outgoing(socket.id(), 30s)
  machine.send("READ r1 ACGTACGTACGTACGTACGT IIIIIIIIIIIIIIIIIIII\n".repeat(1000) + "STATS\n")
  if not machine.read_line(256).starts_with("OK received=1000 ") { panic("wrong count") }

  if exec.stop(server, :term, 10s) is not :exited(0) { panic("the server didn't stop cleanly") }
}
