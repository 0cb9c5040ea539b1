// Has a client connect just behind another newcomer, which has asked for seconds of work.
import ./client { Client, with_broker }
import ./crowd { Sample, room_for_a_crowd }

const read_count = 7_812

fn main() {
  with_broker(8, keep_bytes: 1_000_000_000, env: room_for_a_crowd(), () => {
    samples = crowd.make_samples(384)
    crowd.publish_each(samples, read_count)
    for _ in 0..5 { connect_behind_replays(samples) }
  })
}

// Returns the client that sent the lines.
fn connect_behind(lines: Str) -> Client {
  var busy = Client()
  busy.send(lines)
  crowd.expect_no_wait(() => {
    var newcomer = Client()
    crowd.confirm(edit newcomer, "")
  })

  busy
}

fn connect_behind_replays(samples: [Sample]) {
  var lab = connect_behind(samples.map(sample => sample.resumption(read_count - 1)).join(""))
  for sample in samples {
    crowd.expect_replay(edit lab, sample, read_count - 1, read_count)
  }
}
