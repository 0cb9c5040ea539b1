// Shuts the broker down while one laboratory is behind, and hundreds of others subscribe to 9,999
// samples, or are still doing so.
import tasks
import ./helpers/client { Client, start_broker }
import ./helpers/crowd
import ./helpers/samples { make_samples, subscribe_to_all }
import ./helpers/watcher { expect_no_wait, unknown_read }

fn main() {
  crowd.skip_if_no_room()
  once_they_have_subscribed()
  while_they_are_subscribing()
}

fn once_they_have_subscribed() {
  server = start_broker(8)
  var others = subscribe_to_all(250, make_samples(9_999))
  var lab = crowd.fall_behind()
  crowd.expect_reads_at_shutdown(server, edit lab)
  for edit other in others { other.expect_line("BYE shutdown") }
}

fn while_they_are_subscribing() {
  server = start_broker(8)
  var lab = crowd.fall_behind()
  tasks.cancel_when(
    () => {
      _ = tasks.sleep(1s)

      // Like a fast laboratory's reads, these take the broker several milliseconds with no pause.
      var machine = Client()
      reads = unknown_read.repeat(5_000)
      expect_no_wait(() => machine.confirm(reads))
      crowd.expect_reads_at_shutdown(server, edit lab)
    },
    () => keep_subscribing() catch reason { panic("the crowd couldn't connect: {reason}") },
  )
}

// Subscribing to a sample again is as much work, and spares the time to register 9,999.
fn keep_subscribing() {
  lines = make_samples(100).map(sample => sample.subscription()).join("").repeat(200)
  var others = crowd.connect(370)
  tasks.each(edit others, (_, other) => {
    other.send(lines) catch _ {}  // The shutdown may end its connection.
  })

  _ = tasks.sleep(forever)
}
