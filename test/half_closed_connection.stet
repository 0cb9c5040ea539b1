// Has a laboratory close just its sending side, which ends its connection with no goodbye.
import tasks
import ./helpers/client { Client, with_broker }
import ./helpers/samples { oak }

fn main() {
  with_broker(8, () => {
    var lab = Client(), other = Client()
    lab.send(oak.subscription(errors: 1))
    lab.close_sending_side()
    lab.expect_line("OK")
    lab.expect_end()
    _ = tasks.sleep(1s)
    other.ask("REMOVE oak", "OK")
  })
}
