// Plays a sequencing run against the built broker. A machine publishes made-up, noisy reads of a
// plate of samples, while some laboratories read theirs and one stops reading.
import random
import tasks
import ./helpers/client { Client, random_letters, with_broker }
import ./helpers/samples { Sample, draw_samples }

const sample_count = 384
const lab_count = 4
const read_count = 300_000

// What the machine sends, and the lines that the laboratories should then get.
data Run { published: Text = "", delivered: List<Delivered> = [], reversed_count: Int = 0 }
data Delivered { lab: Size, line: Text }

fn main() {
  var rng = random.new(1)
  with_broker(12, () => {
    var labs = List.filled_by(lab_count, _ => Client()), stalled = Client()
    samples = draw_samples(edit rng, sample_count, tag_length: 12)
    for number, sample in samples {
      labs[number % lab_count].ask(sample.subscription(errors: 1), "OK")
      stalled.ask(sample.subscription(errors: 1), "OK")
    }

    run = make_run(edit rng, samples)
    tasks.all(
      () => tasks.each(edit labs, (number, lab) => {
        for each in run.delivered {
          if each.lab == number { lab.expect_line(each.line) }
        }
      }),
      () => {
        var machine = Client()
        machine.send(run.published)
        check_reports(edit machine, run, samples[0])
      },
    )
    check_cut_off(edit stalled, run)
  })
}

// One read in 50 is from the first sample, with its second tag reversed. Each letter of the other
// reads' tags is an N one time in 30.
fn make_run(edit rng: random.Rng, samples: [Sample]) -> Run {
  var run = Run {}
  for id in 0..read_count {
    letters = random_letters(edit rng, 1 + rng.below(100))
    scores = List.filled_by(letters.size, _ => u8(33 + rng.below(41))).utf8_lossy()
    number = rng.below(samples.size)
    var first = smudged(edit rng, samples[number].first)
    var second = smudged(edit rng, samples[number].second)
    if id % 50 == 0 {
      first = samples[0].first
      second = reversed(samples[0].second)
      run.reversed_count += 1
    } else if first.count("N") <= 1 and second.count("N") <= 1 {
      heading = "READ {samples[number].name} {id} {first.count("N")} {second.count("N")}"
      run.delivered.push(Delivered {
        lab: number % lab_count,
        line: "{heading} {letters} {scores}",
      })
    }

    run.published.add("READ {id} {first}{letters}{second} ~~~~~~~~~~~~{scores}~~~~~~~~~~~~\n")
  }

  run
}

fn smudged(edit rng: random.Rng, tag: Str) -> Text {
  tag.bytes.map(letter => if rng.below(30) == 0 { 'N' } else { letter }).utf8_lossy()
}

fn reversed(tag: Str) -> Text { tag.bytes.reversed().utf8_lossy() }

fn check_reports(edit machine: Client, run: Run, mixed_up: Sample) {
  machine.expect_stats(assigned: run.delivered.size, unknown: read_count - run.delivered.size)
  machine.ask("UNKNOWN 1", "OK 1")
  machine.expect_line(
    "UNKNOWN {mixed_up.first} {reversed(mixed_up.second)} reads={run.reversed_count}"
      + " at_most={run.reversed_count} second_reversed {mixed_up.name}"
  )
}

// The stalled laboratory gets the start of the run with no gap, and is then told why it ends.
fn check_cut_off(edit stalled: Client, run: Run) {
  for count, each in run.delivered {
    line = stalled.next_line()
    if line == "BYE too_slow" and count >= 100_000 { return }
    if line != each.line {
      panic("after {count} reads, the stalled laboratory got {line}")
    }
  }

  panic("the stalled laboratory was never cut off")
}
