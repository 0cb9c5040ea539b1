// Has 250 laboratories with 9,999 samples each close their connections together. In
// slow/crowd_stops_reading.stet they stop reading instead.
import ./helpers/client { with_broker }
import ./helpers/crowd
import ./helpers/samples { expect_samples_freed, make_samples, subscribe_to_all }
import ./helpers/watcher { with_watcher }

fn main() {
  crowd.skip_if_no_room()
  with_broker(8, () => {
    samples = make_samples(9_999)
    var labs = subscribe_to_all(250, samples)
    with_watcher(() => {
      labs.clear()
      expect_samples_freed(samples)
    })
  })
}
