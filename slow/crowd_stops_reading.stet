// Has 250 laboratories with 9,999 samples each stop reading, until they're dropped a minute later.
// The gate doesn't run this, so after `stet build`:
//
//     PROGRAM=tmp/main PORT=7000 stet run slow/crowd_stops_reading.stet
import ../test/helpers/client { Client, with_broker }
import ../test/helpers/crowd
import ../test/helpers/samples { expect_samples_freed, make_samples, subscribe_to_all }
import ../test/helpers/watcher { with_watcher }

fn main() {
  crowd.skip_if_no_room()
  with_broker(8, () => {
    samples = make_samples(9_999)
    var labs = subscribe_to_all(250, samples), machine = Client()
    machine.confirm(samples[0].read_line().repeat(40_000))
    with_watcher(() => expect_samples_freed(samples, 60s + 30s))
    labs.clear()
  })
}
