// Has a crowd of laboratories fall too far behind, and then all take the reads that were waiting.
import tasks
import ./helpers/client { Client, with_broker }
import ./helpers/crowd
import ./helpers/samples { Body, expect_samples_freed, oak, subscribe_to_all }
import ./helpers/watcher { expect_no_wait, unknown_read, with_watcher }

const goodbye = "\nBYE too_slow\n"

fn main() {
  crowd.skip_if_no_room()
  with_broker(8, () => {
    var labs = subscribe_to_all(100, [oak]), machine = Client()

    // Short reads cost the broker more to send than they cost this script to take.
    short_read = oak.read_line("r", Body(1))
    machine.confirm(short_read.repeat(400_000))
    with_watcher(() => {
      tasks.cancel_when(() => read_to_goodbyes(edit labs), keep_publishing)
      expect_samples_freed([oak])
    })
  })
}

// This takes a little from each in turn, so that the broker can write to them all at once.
fn read_to_goodbyes(edit labs: List<Client>) {
  var endings = labs.map(_ => List<u8>())
  while not endings.all(ending => ending == goodbye.bytes) {
    for at, edit lab in labs {
      if endings[at] == goodbye.bytes { continue }
      latest = concat([endings[at], lab.next_bytes().last_items(goodbye.size)])
      endings[at] = copy latest.last_items(goodbye.size)
      _ = tasks.yield_now()
    }
  }
}

// Each batch takes the broker several milliseconds, which mustn't be spread among the crowd's.
fn keep_publishing() {
  reads = unknown_read.repeat(2_000)
  {
    var machine = Client()
    while tasks.sleep(50ms) is :woke { expect_no_wait(() => machine.confirm(reads)) }
  } catch reason {
    if not tasks.is_canceled() { panic("the machine's connection ended: {reason}") }
  }
}
