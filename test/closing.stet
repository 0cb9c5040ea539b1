// Has 250 laboratories with 9,999 samples each close their connections together. In
// slow/dropping.stet they stop reading instead.
import ./client { with_broker }
import ./crowd { room_for_a_crowd, with_watcher }

fn main() {
  with_broker(8, env: room_for_a_crowd(), () => {
    samples = crowd.make_samples(9_999)
    var labs = crowd.subscribe_to_all(250, samples)
    with_watcher(() => {
      labs.clear()
      crowd.expect_samples_freed(samples)
    })
  })
}
