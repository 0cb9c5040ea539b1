// Has a crowd of laboratories leave together, in each way that doesn't take a minute. Nobody may
// wait for them, and a shutdown that comes just then mustn't cost anyone their reads.
import random
import tasks
import ./helpers/client { Client, start_broker, with_broker }
import ./helpers/crowd
import ./helpers/samples { expect_samples_freed, make_samples, subscribe_to_all }
import ./helpers/watcher { expect_no_wait, expect_prompt_welcome, with_watcher }

const lab_count = 370
const sample_count = 1_536

type Way = closing | resetting | not_a_command | too_long

fn main() {
  crowd.skip_if_no_room()
  for way in Way.all { leave_during_a_run(way) }
  leave_at_a_shutdown()
}

// A long line is sent up to the limit beforehand, since just reading 370 of them takes a while.
fn get_ready(edit lab: Client, way: Way) {
  if way is not :too_long { return }
  lab.send("x".repeat(1 << 20))
  expect_prompt_welcome()
}

// Returns the laboratory's connection if it's for the broker to end.
fn leave(take lab: Client, way: Way) -> Client? {
  match way {
    :closing => return none
    :resetting => {
      lab.send("STATS\n")  // TCP resets a connection that's closed before its reply is read.
      return none
    }
    :not_a_command => lab.send("GOODBYE\n")
    :too_long => lab.send("xx")
  }

  lab
}

fn leave_during_a_run(way: Way) {
  with_broker(8, () => {
    samples = make_samples(sample_count)
    var labs = subscribe_to_all(lab_count, samples)
    for edit lab in labs { get_ready(edit lab, way) }
    with_watcher(() => {
      var ended = List<Client>()
      while labs.pop() is some(lab) {
        if leave(lab, way) is some(open) { ended.push(open) }
        _ = tasks.yield_now()
      }

      for edit lab in ended { expect_no_wait(() => lab.expect_line("BYE {way.name}")) }

      expect_samples_freed(samples)
    })
  })
}

// Each laboratory's way is drawn.
fn leave_at_a_shutdown() {
  server = start_broker(8)
  samples = make_samples(sample_count)
  var labs = subscribe_to_all(lab_count, samples), behind = crowd.fall_behind()
  var rng = random.new(1), ended = List<Client>()
  ways = labs.map(_ => Way.all[rng.below(Way.all.size)])
  for at, edit lab in labs { get_ready(edit lab, ways[at]) }
  while labs.pop() is some(lab) {
    if leave(lab, ways[labs.size]) is some(open) { ended.push(open) }
  }

  crowd.expect_reads_at_shutdown(server, edit behind)
}
