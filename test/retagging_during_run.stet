// Retags a sample to and fro while the machine publishes reads that match both pairs of tags.
import tasks
import ./helpers/client { Client, with_broker }

const old_tags = "ACGTACGA TTGGCCAC"
const new_tags = "ACGTACGA GTGGCCAA"
const read_count = 50_000
const retag_count = 200

fn main() {
  with_broker(8, keep_bytes: 1_000_000, () => {
    var lab = Client()
    lab.ask("RESUME oak {old_tags} 1 0", "OK after=0 through=0")
    tasks.all(() => expect_every_read(edit lab), publish_and_retag)
    lab.ask("SAMPLES", "OK 1")
    lab.expect_line("SAMPLE oak {old_tags} errors=1 reads={read_count} subscribers=1")
  })
}

fn expect_every_read(edit lab: Client) {
  for number in 1..=read_count {
    lab.expect_line("READ oak {number} 0 1 GATTACA ABCDEFG {number}")
  }
}

// Each retag is sent just behind a share of the reads, so that they're spread over the whole run.
fn publish_and_retag() {
  var machine = Client(), corrector = Client()
  share = read_count / retag_count
  for round in 0..retag_count {
    lines = List.filled_by(share, at => {
      "READ {round * share + at + 1} ACGTACGAGATTACAGTGGCCAC IIIIIIIIABCDEFGIIIIIIII\n"
    })

    machine.send(lines.join(""))
    corrector.ask("RETAG oak {if round % 2 == 0 { new_tags } else { old_tags }}", "OK")
  }

  machine.expect_stats(assigned: read_count)
}
