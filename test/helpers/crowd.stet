// What the scripts with hundreds of clients share. Their tags have 8 letters.
import exec
import io
import runtime
import tasks
import ./client { Client, stop_broker }
import ./samples { oak }

// The broker goes by the machine's memory. This lets in 370 clients and the watchers beside 300 MB
// of kept reads, though far less of it is used.
const memory_needed = 24_800_000_000

pub fn skip_if_no_room() {
  if (runtime.read(:memory_limit) else memory_needed) >= memory_needed { return }
  reason = "a crowd needs a machine with 24 GiB of memory"
  file = Env.get("SKIP_FILE") else panic("{reason}")
  io.save("{file}", reason)
  tasks.quit(0)
}

pub fn expect_list(edit asker: Client, size: Size) {
  asker.expect_line("OK {size}")
  for _ in 0..size {
    if asker.next_line().cut(' ').0 is not "SAMPLE" | "UNKNOWN" { panic("the list is broken up") }
  }
}

// Connects that many clients, and waits until the broker has let each in.
pub fn connect(count: Size) -> List<Client> {
  List.filled_by(count, _ => {
    var client = Client()
    client.confirm()
    client
  })
}

// Returns a laboratory that isn't reading, and has 40,000 reads of oak waiting.
pub fn fall_behind() -> Client {
  var lab = Client(), machine = Client()
  lab.send(oak.resumption(0))
  lab.expect_line("OK after=0 through=0")
  machine.confirm(oak.read_line().repeat(40_000))
  lab
}

// Stops the broker. A moment later, a laboratory from `fall_behind` starts to read.
pub fn expect_reads_at_shutdown(server: exec.Child, edit lab: Client) {
  tasks.all(
    () => {
      _ = tasks.sleep(50ms)
      for number in 1..=40_000 { lab.expect_line(oak.numbered(number)) }
      lab.expect_line("BYE shutdown")
    },
    () => {
      signaled_at = Clock.monotonic()
      stop_broker(server)
      exit_time = Clock.monotonic() - signaled_at
      if exit_time > 5s { panic("the broker took {exit_time} to exit") }
    },
  )
}

// ## Watching

// Runs `scene`, and panics if another client has to wait over a third of a second meanwhile,
// whether it's already connected or a newcomer.
pub fn with_watcher<E>(scene: fn() fails E) {
  tasks.cancel_when(
    () => {
      _ = tasks.sleep(500ms)
      scene()
      _ = tasks.sleep(500ms)
    },
    () => {
      _ = tasks.all(watch, keep_connecting) catch reason {
        if not tasks.is_canceled() { panic("a watcher's connection ended: {reason}") }
      }
    },
  )
}

fn watch() {
  var watcher = Client()
  while tasks.sleep(5ms) is :woke {
    expect_no_wait(() => watcher.confirm("READ r NNNNNNNNGNNNNNNNN IIIIIIIIIIIIIIIII\n"))
  }
}

fn keep_connecting() {
  while tasks.sleep(20ms) is :woke { expect_prompt_welcome() }
}

pub fn expect_prompt_welcome() {
  expect_no_wait(() => {
    var newcomer = Client()
    newcomer.confirm()
  })
}

pub fn expect_no_wait<E>(exchange: fn() fails E) {
  began_at = Clock.monotonic()
  exchange()
  pause = Clock.monotonic() - began_at
  if pause > 333ms { panic("a client was held up for {pause}") }
}
