// Has hundreds of clients resume, or ask for a list, at the same moment. Nobody else may wait for
// them, and each has to get its reply.
import ./helpers/client { with_broker }
import ./helpers/crowd
import ./helpers/lists { expect_list }
import ./helpers/samples { expect_replay, make_samples, publish_each, publish_unknowns }
import ./helpers/watcher { with_watcher }

fn main() {
  crowd.skip_if_no_room()
  with_broker(8, keep_bytes: 300_000_000, resume_together)
  with_broker(8, ask_together)
}

fn resume_together() {
  samples = make_samples(384)
  publish_each(samples, 2_500)
  kept = samples.last_items(370)  // The first few samples' reads no longer fit.
  var labs = crowd.connect(kept.size)
  with_watcher(() => {
    for at, edit lab in labs { lab.send(kept[at].resumption(2_499)) }
    for at, edit lab in labs { expect_replay(edit lab, kept[at], 2_499, 2_500) }
  })
}

fn ask_together() {
  publish_unknowns(make_samples(9_990))
  var askers = crowd.connect(300)
  with_watcher(() => {
    for edit asker in askers { asker.send("UNKNOWN\n") }
    for edit asker in askers { expect_list(edit asker, "UNKNOWN", 20) }
  })
}
