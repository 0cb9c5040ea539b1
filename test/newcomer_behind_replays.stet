// Has a client connect just behind a laboratory that has connected and asked for seconds of work.
import ./helpers/client { Client, with_broker }
import ./helpers/samples { Sample, expect_replay, make_samples, publish_each }
import ./helpers/watcher { expect_prompt_welcome }

const read_count = 7_812

fn main() {
  with_broker(8, keep_bytes: 1_000_000_000, () => {
    samples = make_samples(384)
    publish_each(samples, read_count)
    for _ in 0..5 { connect_behind_replays(samples) }
  })
}

fn connect_behind_replays(samples: [Sample]) {
  var lab = Client()
  lab.send(samples.map(sample => sample.resumption(read_count - 1)).join(""))
  expect_prompt_welcome()
  for sample in samples { expect_replay(edit lab, sample, read_count - 1, read_count) }
}
