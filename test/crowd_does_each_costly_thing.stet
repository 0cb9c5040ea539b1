// Has a crowd do each costly thing at once, both as it connects and once it has connected. Nobody
// else may wait for it, even at a shutdown, and each of its members has to get its reply.
import tasks
import ./helpers/client { Client, start_broker }
import ./helpers/crowd
import ./helpers/lists { expect_list, expect_reads_and_list }
import ./helpers/samples { Sample, expect_replay, make_samples, publish_each, publish_unknowns }
import ./helpers/watcher { expect_prompt_welcome, max_wait, with_watcher }

const crowd_size = 370
const read_count = 1_000
const burst_size = 500

type Request = long_replay | many_resumes | samples | short_list | long_list | new_sample

// The first of the registered samples have reads, and each unregistered one has an unknown read.
type Run { registered: List<Sample>, unregistered: List<Sample> }

fn main() {
  crowd.skip_if_no_room()
  server = start_broker(8, keep_bytes: 200_000_000)
  samples = make_samples(13_000)
  run = Run { registered: copy samples[..4_000], unregistered: copy samples[4_000..] }
  publish_each(run.registered[..crowd_size], read_count)
  publish_each(run.registered[crowd_size..], 0)
  publish_unknowns(run.unregistered)
  with_watcher(() => {
    for request in Request.all {
      for is_connected in [true, false] { run.rush(request, is_connected) }
    }

    ask_behind_crowd(run.registered[crowd_size])
  })

  var behind = crowd.fall_behind()
  var askers = crowd.connect(crowd_size)
  for edit asker in askers { asker.send("UNKNOWN\n".repeat(100)) }
  crowd.expect_reads_at_shutdown(server, edit behind)
}

fn Run.rush(self, request: Request, is_connected: Bool) {
  var clients = crowd.connect(if is_connected { crowd_size } else { 0 })
  for at in 0..crowd_size {
    if not is_connected { clients.push(Client()) }
    clients[at].send(@lines(request, at, is_connected))
    _ = tasks.yield_now()
  }

  for at, edit client in clients { @expect_reply(edit client, request, at) }

  // There's only room for the next crowd once the broker has seen this one leave.
  clients.clear()
  expect_prompt_welcome()
}

// `at` is the client's place in the crowd.
fn Run.lines(self, request: Request, at: Size, is_connected: Bool) -> Text {
  match request {
    :long_replay => @registered[at].resumption(0)
    :many_resumes => {
      burst = @registered.last_items(burst_size)
      burst.map(sample => sample.resumption(0)).join("")
        + burst.map(sample => "UNSUBSCRIBE {sample.name}\n").join("")
    }
    :samples => "SAMPLES\n"
    :short_list => "UNKNOWN\n"
    :long_list => "UNKNOWN 100\n"
    :new_sample => @unregistered[2 * at + Int(is_connected)].resumption(0)
  }
}

fn Run.expect_reply(self, edit client: Client, request: Request, at: Size) {
  match request {
    :long_replay => expect_replay(edit client, @registered[at], 0, read_count)
    :many_resumes => {
      for _ in 0..burst_size { client.expect_line("OK after=0 through=0") }
      for _ in 0..burst_size { client.expect_line("OK") }
    }
    :samples => expect_list(edit client, "SAMPLE", @registered.size)
    :short_list => expect_list(edit client, "UNKNOWN", 20)
    :long_list => expect_list(edit client, "UNKNOWN", 100)
    :new_sample => client.expect_line("OK after=0 through=0")
  }
}

// Two of the sample's subscribers ask for a list behind the crowd. One goes on getting its reads,
// and the other stops reading, which mustn't stop the queue.
fn ask_behind_crowd(sample: Sample) {
  var askers = crowd.connect(crowd_size), lab = Client(), stalled = Client()
  lab.ask(sample.resumption(0), "OK after=0 through=0")
  stalled.ask(sample.subscription(), "OK")
  for edit asker in askers { asker.send("UNKNOWN\n".repeat(2)) }
  stalled.send("UNKNOWN\n")
  lab.send("UNKNOWN 1\n")
  tasks.all(
    () => expect_reads_and_list(edit lab, 60_000, list_size: 1, read_wait: max_wait, at => {
      sample.numbered(at + 1)
    }),
    () => {
      var machine = Client()
      machine.confirm(sample.read_line().repeat(60_000))
    },
  )

  for edit asker in askers {
    for _ in 0..2 { expect_list(edit asker, "UNKNOWN", 20) }
  }
}
