// What the scripts with hundreds of clients share. Their tags have 8 letters.
import exec
import io
import random
import runtime
import tasks
import ./client { Client, random_letters, stop_broker }

// The broker goes by the machine's memory. This lets in 370 clients and the watchers beside 300 MB
// of kept reads, though far less of it is used.
const memory_needed = 24_800_000_000

pub fn skip_if_no_room() {
  if (runtime.read(:memory_limit) else memory_needed) >= memory_needed { return }
  reason = "a crowd needs a machine with 24 GiB of memory"
  file = Env.get("SKIP_FILE") else panic("{reason}")
  io.save("{file}", reason)
  tasks.quit(0)
}

pub data Sample { name: Text, first: Text, second: Text }

pub const oak = Sample { name: "oak", first: "ACGTACGA", second: "TTGGCCAC" }

// Their tags differ from each other's and from oak's.
pub fn make_samples(count: Size) -> List<Sample> {
  var rng = random.new(1), taken = Set.of([oak.first + oak.second]), samples = List<Sample>()
  while samples.size < count {
    (first, second) = (random_letters(edit rng, 8), random_letters(edit rng, 8))
    if taken.add(first + second) {
      samples.push(Sample { name: "s{samples.size}", first, second })
    }
  }

  samples
}

const letters = "GATTACAGAT".repeat(15)
const scores = "ABCDEFGHIJ".repeat(15)

pub fn Sample.long_read(self) -> Text {
  "READ r {@first}{letters}{@second} IIIIIIII{scores}IIIIIIII\n"
}

pub fn Sample.numbered(self, number: Int) -> Text {
  "READ {@name} r 0 0 {letters} {scores} {number}"
}

pub fn Sample.subscription(self) -> Text { "SUBSCRIBE {@name} {@first} {@second} 0\n" }

pub fn Sample.resumption(self, after: Int) -> Text {
  "RESUME {@name} {@first} {@second} 0 {after}\n"
}

// Sends the lines, and waits until the broker has carried them out.
pub fn confirm(edit client: Client, lines: Str) {
  client.send("{lines}STATS\n")
  if not client.next_line().starts_with("OK received=") { panic("STATS got the wrong reply") }
}

// Connects that many laboratories, which each subscribe to all the samples.
pub fn subscribe_to_all(lab_count: Size, samples: [Sample]) -> List<Client> {
  lines = samples.map(sample => sample.subscription()).join("")
  List.filled_by(lab_count, _ => {
    var lab = Client()
    lab.send(lines)
    for _ in samples { lab.expect_line("OK") }
    lab
  })
}

// Registers the samples, and publishes that many reads of each in turn.
pub fn publish_each(samples: [Sample], count: Size) {
  var machine = Client()
  for sample in samples {
    machine.send("{sample.subscription()}UNSUBSCRIBE {sample.name}\n")
    for _ in 0..2 { machine.expect_line("OK") }
    confirm(edit machine, sample.long_read().repeat(count))
  }
}

// Takes the reply to `resumption(after)`.
pub fn expect_replay(edit lab: Client, sample: Sample, after: Int, through: Int) {
  for number in after + 1..=through { lab.expect_line(sample.numbered(number)) }
  lab.expect_line("OK after={after} through={through}")
}

// Publishes one read for each of these, which mustn't be registered.
pub fn publish_unknowns(samples: [Sample]) {
  var machine = Client()
  confirm(edit machine, samples.map(sample => sample.long_read()).join(""))
}

pub fn expect_list(edit asker: Client, size: Size) {
  asker.expect_line("OK {size}")
  for _ in 0..size {
    if asker.next_line().cut(' ').0 is not "SAMPLE" | "UNKNOWN" { panic("the list is broken up") }
  }
}

// Connects that many clients, and waits until the broker has let each in.
pub fn connect(count: Size) -> List<Client> {
  List.filled_by(count, _ => {
    var client = Client()
    confirm(edit client, "")
    client
  })
}

// Returns a laboratory that isn't reading, and has 40,000 reads of oak waiting.
pub fn fall_behind() -> Client {
  var lab = Client(), machine = Client()
  lab.send(oak.resumption(0))
  lab.expect_line("OK after=0 through=0")
  confirm(edit machine, oak.long_read().repeat(40_000))
  lab
}

// Stops the broker. A moment later, a laboratory from `fall_behind` starts to read.
pub fn expect_reads_at_shutdown(server: exec.Child, edit lab: Client) {
  tasks.all(
    () => {
      _ = tasks.sleep(50ms)
      for number in 1..=40_000 { lab.expect_line(oak.numbered(number)) }
      lab.expect_line("BYE shutdown")
    },
    () => {
      signaled_at = Clock.monotonic()
      stop_broker(server)
      exit_time = Clock.monotonic() - signaled_at
      if exit_time > 5s { panic("the broker took {exit_time} to exit") }
    },
  )
}

// Waits until no sample has a subscriber, and then removes one.
pub fn expect_samples_freed(samples: [Sample], time_limit: Duration = 30s) {
  var client = Client()
  deadline = Clock.monotonic() + time_limit
  loop {
    client.ask("SAMPLES", "OK {samples.size}")
    if samples.map(_ => client.next_line()).all(line => line.ends_with(" subscribers=0")) { break }
    if Clock.monotonic() > deadline { panic("the subscriptions haven't ended") }
    _ = tasks.sleep(200ms)
  }

  client.ask("REMOVE {samples[0].name}", "OK")
}

// ## Watching

// Runs `scene`, and panics if another client has to wait over a third of a second meanwhile,
// whether it's already connected or a newcomer.
pub fn with_watcher<E>(scene: fn() fails E) {
  tasks.cancel_when(
    () => {
      _ = tasks.sleep(500ms)
      scene()
      _ = tasks.sleep(500ms)
    },
    () => {
      _ = tasks.all(watch, keep_connecting) catch reason {
        if not tasks.is_canceled() { panic("a watcher's connection ended: {reason}") }
      }
    },
  )
}

fn watch() {
  var watcher = Client()
  while tasks.sleep(5ms) is :woke {
    expect_no_wait(() => confirm(edit watcher, "READ r NNNNNNNNGNNNNNNNN IIIIIIIIIIIIIIIII\n"))
  }
}

fn keep_connecting() {
  while tasks.sleep(20ms) is :woke { expect_prompt_welcome() }
}

pub fn expect_prompt_welcome() {
  expect_no_wait(() => {
    var newcomer = Client()
    confirm(edit newcomer, "")
  })
}

pub fn expect_no_wait<E>(exchange: fn() fails E) {
  began_at = Clock.monotonic()
  exchange()
  pause = Clock.monotonic() - began_at
  if pause > 333ms { panic("a client was held up for {pause}") }
}
