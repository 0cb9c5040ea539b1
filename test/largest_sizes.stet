// Takes the built broker to its limits: the longest tags, the most errors, the most samples and the
// longest line, with many laboratories that each subscribe to every sample.
import random
import tasks
import ./helpers/client { Client, random_letters, with_broker }

const sample_count = 10_000
const lab_count = 60

fn main() {
  var rng = random.new(1)
  tags =
    List.filled_by(sample_count, _ => (random_letters(edit rng, 32), random_letters(edit rng, 32)))
  with_broker(32, () => {
    var labs = List<Client>()
    for _ in 0..lab_count { labs.push(subscribe_to_all(tags)) }

    var machine = Client()
    machine.ask("SUBSCRIBE extra {"A".repeat(32)} {"C".repeat(32)} 0", "ERR too_many_samples")

    // The first line is exactly 1 MiB long, and the second is a byte over.
    (first, second) = tags[sample_count - 1]
    size = (1 << 19) - 4 - 64
    rest = "{first}{"G".repeat(size)}{second} {"I".repeat(size + 64)}"
    machine.send("READ a {rest}\nREAD bb {rest}\n")
    machine.expect_stats(assigned: 1, malformed: 1)
    for edit lab in labs {
      lab.expect_line("READ s{sample_count - 1} a 0 0 {"G".repeat(size)} {"I".repeat(size)}")
    }

    list_most_unknowns(edit machine, tags)
    find_pair_in_noise(edit machine, edit rng, tags[1])
    retag_when_full(edit machine, edit labs, tags)
    labs.clear()
    remove_once_free(edit machine, "s0")
  })
}

fn subscribe_to_all(tags: [(Text, Text)]) -> Client {
  var lab = Client(), lines = ""
  for number, (first, second) in tags { lines.add("SUBSCRIBE s{number} {first} {second} 3\n") }
  lab.send(lines)
  for _ in tags { lab.expect_line("OK") }
  lab
}

fn list_most_unknowns(edit machine: Client, tags: [(Text, Text)]) {
  for at in 1..sample_count {
    machine.send("READ r {tags[at - 1].0}G{tags[at].1} {"I".repeat(65)}\n")
  }

  machine.ask("UNKNOWN 10000", "OK {sample_count - 1}")
  for _ in 1..sample_count {
    if not machine.next_line().contains(" reads=1 at_most=1 mispaired ") { panic("wrong hint") }
  }
}

// The table of unknown pairs is nearly full already. It's purged once before the swapped pair first
// comes, and several more times while that pair is counted.
fn find_pair_in_noise(edit machine: Client, edit rng: random.Rng, sample: (Text, Text)) {
  (first, second) = sample
  var lines = ""
  for number in 1..=50_000 {
    lines.add("READ r {random_letters(edit rng, 65)} {"I".repeat(65)}\n")
    if number % 2_500 == 0 { lines.add("READ r {second}G{first} {"I".repeat(65)}\n") }
  }

  machine.send(lines)
  machine.ask("UNKNOWN 1", "OK 1")
  machine.expect_line("UNKNOWN {second} {first} reads=20 at_most=21 swapped s1")
}

// The first sample is refused the last one's tags, and then has its own swapped.
fn retag_when_full(edit machine: Client, edit labs: List<Client>, tags: [(Text, Text)]) {
  (first, second) = tags[0]
  taken = "{tags[sample_count - 1].0} {tags[sample_count - 1].1}"
  machine.ask("RETAG s0 {taken}", "ERR confusable s{sample_count - 1} {taken}")
  machine.ask("RETAG s0 {second} {first}", "OK")
  scores = "I".repeat(65)
  machine.send("READ a {first}G{second} {scores}\nREAD b NNN{second[3..]}G{first} {scores}\n")
  for edit lab in labs { lab.expect_line("READ s0 b 3 0 G I") }
}

// This only succeeds once every laboratory's subscriptions have been cleaned up.
fn remove_once_free(edit machine: Client, name: Str) {
  for _ in 0..300 {
    machine.send("REMOVE {name}\n")
    if machine.next_line() == "OK" { return }
    _ = tasks.sleep(100ms)
  }

  panic("{name} still has subscribers")
}
