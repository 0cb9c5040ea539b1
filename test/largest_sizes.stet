// Takes the built broker to its limits: the longest tags, the most errors, the most samples and the
// longest line, with many laboratories that each subscribe to every sample.
import random
import ./helpers/client { Client, random_letters, with_broker }
import ./helpers/samples { Body, Sample, draw_samples, expect_samples_freed, subscribe_to_all }

const sample_count = 10_000
const lab_count = 60

fn main() {
  var rng = random.new(1)
  samples = draw_samples(edit rng, sample_count, tag_length: 32)
  with_broker(32, () => {
    var labs = subscribe_to_all(lab_count, samples, errors: 3), machine = Client()
    machine.ask("SUBSCRIBE extra {"A".repeat(32)} {"C".repeat(32)} 0", "ERR too_many_samples")
    send_longest_line(edit machine, edit labs, samples[sample_count - 1])
    list_most_unknowns(edit machine, samples)
    find_pair_in_noise(edit machine, edit rng, samples[1])
    retag_when_full(edit machine, edit labs, samples[0], samples[sample_count - 1])
    labs.clear()
    expect_samples_freed(samples)
  })
}

// The first line is exactly 1 MiB long, and the second is a byte over.
fn send_longest_line(edit machine: Client, edit labs: List<Client>, sample: Sample) {
  body = Body((1 << 19) - 4 - 64)
  machine.send(sample.read_line("a", body) + sample.read_line("bb", body))
  machine.expect_stats(assigned: 1, malformed: 1)
  for edit lab in labs { lab.expect_line(sample.delivery("a", body)) }
}

fn list_most_unknowns(edit machine: Client, samples: [Sample]) {
  for at in 1..sample_count {
    mispaired = Sample { ..samples[at], first: samples[at - 1].first }
    machine.send(mispaired.read_line("r", Body(1)))
  }

  machine.ask("UNKNOWN 10000", "OK {sample_count - 1}")
  for _ in 1..sample_count {
    if not machine.next_line().contains(" reads=1 at_most=1 mispaired ") { panic("wrong hint") }
  }
}

// The table of unknown pairs is nearly full already. It's purged once before the swapped pair first
// comes, and several more times while that pair is counted.
fn find_pair_in_noise(edit machine: Client, edit rng: random.Rng, sample: Sample) {
  var lines = ""
  for number in 1..=50_000 {
    lines.add("READ r {random_letters(edit rng, 65)} {"I".repeat(65)}\n")
    if number % 2_500 == 0 { lines.add(sample.swapped().read_line("r", Body(1))) }
  }

  machine.send(lines)
  machine.ask("UNKNOWN 1", "OK 1")
  machine.expect_line("UNKNOWN {sample.swapped().tags()} reads=20 at_most=21 swapped {sample.name}")
}

// The sample is refused the other's tags, and then has its own swapped.
fn retag_when_full(edit machine: Client, edit labs: List<Client>, sample: Sample, other: Sample) {
  machine.ask("RETAG {sample.name} {other.tags()}", "ERR confusable {other.name} {other.tags()}")
  corrected = sample.swapped()
  machine.ask("RETAG {sample.name} {corrected.tags()}", "OK")
  smudged = Sample { ..corrected, first: "NNN{corrected.first[3..]}" }
  machine.send(sample.read_line("a", Body(1)) + smudged.read_line("b", Body(1)))
  for edit lab in labs { lab.expect_line("READ {sample.name} b 3 0 G I") }
}
