// Shuts the broker down while one laboratory is behind, and 250 others subscribe to 9,999 samples.
import ./client { start_broker }
import ./crowd

fn main() {
  crowd.skip_if_no_room()
  server = start_broker(8)
  var others = crowd.subscribe_to_all(250, crowd.make_samples(9_999))
  var lab = crowd.fall_behind()
  crowd.expect_reads_at_shutdown(server, edit lab)
  for edit other in others { other.expect_line("BYE shutdown") }
}
