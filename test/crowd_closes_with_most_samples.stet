// Has 250 laboratories with 9,999 samples each close their connections together. In
// slow/crowd_stops_reading.stet they stop reading instead.
import ./helpers/client { with_broker }
import ./helpers/crowd { with_watcher }

fn main() {
  crowd.skip_if_no_room()
  with_broker(8, () => {
    samples = crowd.make_samples(9_999)
    var labs = crowd.subscribe_to_all(250, samples)
    with_watcher(() => {
      labs.clear()
      crowd.expect_samples_freed(samples)
    })
  })
}
