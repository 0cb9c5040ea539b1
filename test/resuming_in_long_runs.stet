// Has laboratories resume during runs of real size.
import tasks
import ./helpers/client { Client, with_broker }
import ./helpers/samples { Body, Sample, oak, register }
import ./helpers/watcher { with_watcher }

const elm = Sample { name: "elm", first: "GGGGTTTT", second: "CCCCAAAA" }

fn main() {
  with_broker(8, keep_bytes: 400_000_000, resume_after_cut_off)
  with_broker(8, keep_bytes: 50_000_000, lose_owed_reads)
  with_broker(8, keep_bytes: 1_000_000_000, replay_a_gigabyte)
}

// Each read's id is its number. The machine has sent nothing else.
fn publish_oak(edit machine: Client, from: Int, through: Int) {
  for first in from..=through by 1_000 {
    var lines = ""
    for id in first..=min(first + 999, through) { lines.add(oak.read_line("{id}")) }
    machine.send(lines)
  }

  machine.expect_stats(assigned: through)
}

fn numbered(number: Int) -> Text { oak.numbered(number, id: "{number}") }

// Takes the reads after `after`, up to the first line that isn't the next one. Returns the last
// number, and that line.
fn take_unbroken(edit lab: Client, after: Int) -> (Int, Text) {
  var last = after
  loop {
    line = lab.next_line()
    if line != numbered(last + 1) { return (last, line) }
    last += 1
  }
}

fn take_until_cut_off(edit lab: Client, after: Int) -> Int {
  (last, line) = take_unbroken(edit lab, after)
  if line != "BYE too_slow" { panic("after read {last} came {line.first_bytes(40)}") }
  last
}

fn resume_after_cut_off() {
  var machine = Client(), lab = Client()
  lab.ask(oak.resumption(0, errors: 1), "OK after=0 through=0")
  publish_oak(edit machine, 1, 500_000)
  after = take_until_cut_off(edit lab, 0)
  if after == 0 { panic("it got no reads") }

  tasks.all(
    () => publish_oak(edit machine, 500_001, 1_000_000),
    () => resume_with_pause(after, last: 1_000_000),
  )
}

fn resume_with_pause(after: Int, last: Int) {
  var lab = Client()
  lab.ask(oak.resumption(after, errors: 1), numbered(after + 1))
  _ = tasks.sleep(5s)
  (through, reply) = take_unbroken(edit lab, after + 1)
  if reply != "OK after={after} through={through}" {
    panic("after read {through} came {reply.first_bytes(40)}")
  }

  for number in through + 1..=last { lab.expect_line(numbered(number)) }
  lab.ask("UNSUBSCRIBE oak", "OK")
}

fn lose_owed_reads() {
  var machine = Client(), lab = Client(), again = Client()
  register(edit machine, oak, errors: 1)
  publish_oak(edit machine, 1, 150_000)
  lab.ask(oak.resumption(0, errors: 1), numbered(1))
  publish_oak(edit machine, 150_001, 450_000)
  last = take_until_cut_off(edit lab, 1)

  // Without their numbers, the latest lines are all this long.
  kept = 50_000_000 / (oak.delivery("450000") + "\n").size
  again.ask(oak.resumption(last, errors: 1), "ERR gone {450_000 - kept}")
}

// A laboratory is owed just the last read that's kept, and then all the others, which are then
// removed. Nobody else waits for any of that.
fn replay_a_gigabyte() {
  var machine = Client(), lab = Client()
  count = 3_200_000
  register(edit machine, oak, errors: 1)
  with_watcher(:listing_unknowns, () => {
    publish_oak(edit machine, 1, count)
    machine.ask(elm.subscription(), "OK")
    machine.ask(elm.read_line("e", Body(1)), "READ elm e 0 0 G I")
    lab.ask(elm.resumption(0), "READ elm e 0 0 G I 1")
    lab.expect_line("OK after=0 through=1")

    lab.send("RESUME oak {oak.tags()} 1 oldest\n")
    first = lab.next_line().words().last()?.to_int() else panic("the read has no number")
    if first == 1 or first > 200_000 { panic("a gigabyte back isn't at {first}") }
    if take_unbroken(edit lab, first) != (count, "OK after={first - 1} through={count}") {
      panic("the replay has a gap")
    }

    lab.ask("UNSUBSCRIBE oak", "OK")
    lab.ask("REMOVE oak", "OK")
  })
}
