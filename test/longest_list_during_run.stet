// Asks for the longest list of unknown pairs during a live run that has the most samples.
import tasks
import ./helpers/client { Client, with_broker }
import ./helpers/lists { expect_reads_and_list }
import ./helpers/samples { Body, Sample, make_samples }
import ./helpers/watcher { max_wait }

const sample_count = 10_000

// Both laboratories subscribe to the first sample, and each sample has one read with swapped tags.
unique type Run { samples: List<Sample>, machine: Client, asker: Client, other_lab: Client }

fn main() {
  with_broker(16, () => {
    var run = Run()
    run.ask_while_things_change()
    run.ask_while_reads_pour_in()
  })
}

fn Run.new() -> Run {
  var samples = make_samples(sample_count, tag_length: 16)
  samples.sort_by(sample => sample.second[..])  // This is the order of the list.

  var machine = Client(), asker = Client(), other_lab = Client()
  for sample in samples {
    asker.ask(sample.subscription(), "OK")
    machine.send(sample.swapped().read_line("r", Body(1)))
  }

  other_lab.ask(samples[0].subscription(), "OK")
  machine.expect_stats(unknown: sample_count)
  Run { samples, machine, asker, other_lab }
}

// The list describes the moment it was asked for, and nobody else waits for it.
fn Run.ask_while_things_change(edit self) {
  (first, last) = (@samples[0], @samples[sample_count - 1])

  // The broker holds back the OK until it has carried out the command that came with it.
  asked_at = Clock.monotonic()
  @asker.ask("UNSUBSCRIBE {last.name}\nUNKNOWN 10000", "OK")
  var longest_wait = Clock.monotonic() - asked_at
  @other_lab.ask("REMOVE {last.name}", "OK")
  for id in 0..100 {
    sent_at = Clock.monotonic()
    @machine.send(last.swapped().read_line("r", Body(1)) + first.read_line("{id}", Body(1)))
    @other_lab.expect_line(first.delivery("{id}", Body(1)))
    longest_wait = max(longest_wait, Clock.monotonic() - sent_at)
    _ = tasks.sleep(10ms)
  }

  @asker.expect_line("OK 10000")
  list_time = Clock.monotonic() - asked_at
  for sample in @samples {
    @asker.expect_line("UNKNOWN {sample.swapped().tags()} reads=1 at_most=1 swapped {sample.name}")
  }

  for id in 0..100 { @asker.expect_line(first.delivery("{id}", Body(1))) }

  // On a slower machine, the limit is the time that 1,000 of the hints take there.
  if longest_wait > max(max_wait, list_time / 10) { panic("a read was held up for {longest_wait}") }
}

// Twice as much comes for the asker as its outbox holds, and it's reading all the time.
fn Run.ask_while_reads_pour_in(edit self) {
  (first, read_count, size) = (@samples[0], 320, 50_000)
  @asker.ask("{first.subscription()}UNKNOWN 10000", "OK")
  tasks.all(
    () => expect_reads_and_list(
      edit @asker,
      read_count,
      list_size: 10_000,
      read_wait: forever,
      id => first.delivery("{id}", Body(size)),
    ),
    () => {
      var machine = Client()
      for id in 0..read_count {
        machine.send(first.read_line("{id}", Body(size)))
        _ = tasks.sleep(2ms)
      }
    },
  )
}
