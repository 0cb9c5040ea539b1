// What the scripts with hundreds of clients share. Their tags have 8 letters.
import exec
import io
import runtime
import tasks
import ./client { Client, stop_broker }
import ./samples { oak }

// The broker goes by the machine's memory. This lets in 370 clients and the watchers beside 300 MB
// of kept reads, though far less of it is used.
const memory_needed = 24_800_000_000

pub fn skip_if_no_room() {
  if (runtime.read(:memory_limit) else memory_needed) >= memory_needed { return }
  reason = "a crowd needs a machine with 24 GiB of memory"
  file = Env.get("SKIP_FILE") else panic("{reason}")
  io.save("{file}", reason)
  tasks.quit(0)
}

// Connects that many clients, and waits until the broker has let each in.
pub fn connect(count: Size) -> List<Client> {
  List.filled_by(count, _ => {
    var client = Client()
    client.confirm()
    client
  })
}

// Returns a laboratory that isn't reading, and has 40,000 reads of oak waiting.
pub fn fall_behind() -> Client {
  var lab = Client(), machine = Client()
  lab.send(oak.resumption(0))
  lab.expect_line("OK after=0 through=0")
  machine.confirm(oak.read_line().repeat(40_000))
  lab
}

// Stops the broker. A moment later, a laboratory from `fall_behind` starts to read.
pub fn expect_reads_at_shutdown(server: exec.Child, edit lab: Client) {
  tasks.all(
    () => {
      _ = tasks.sleep(50ms)
      for number in 1..=40_000 { lab.expect_line(oak.numbered(number)) }
      lab.expect_line("BYE shutdown")
    },
    () => {
      signaled_at = Clock.monotonic()
      stop_broker(server)
      exit_time = Clock.monotonic() - signaled_at
      if exit_time > 5s { panic("the broker took {exit_time} to exit") }
    },
  )
}
