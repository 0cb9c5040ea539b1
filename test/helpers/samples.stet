// Made-up samples, their reads, and the steps that scripts take with them.
import random
import tasks
import ./client { Client, random_letters }

pub data Sample { name: Text, first: Text, second: Text }

pub const oak = Sample { name: "oak", first: "ACGTACGA", second: "TTGGCCAC" }

// Their tags differ from each other's and from oak's.
pub fn draw_samples(edit rng: random.Rng, count: Size, tag_length: Size) -> List<Sample> {
  var taken = Set.of([oak.tags()]), drawn = List<Sample>()
  while drawn.size < count {
    sample = Sample {
      name: "s{drawn.size}",
      first: random_letters(edit rng, tag_length),
      second: random_letters(edit rng, tag_length),
    }

    if taken.add(sample.tags()) { drawn.push(sample) }
  }

  drawn
}

// These are the same each time.
pub fn make_samples(count: Size, tag_length: Size = 8) -> List<Sample> {
  var rng = random.new(1)
  draw_samples(edit rng, count, tag_length)
}

pub fn Sample.tags(self) -> Text { "{@first} {@second}" }

pub fn Sample.swapped(self) -> Sample { Sample { ..self, first: @second, second: @first } }

// ## Lines to send, each with its newline

// What a read has between its tags.
pub data Body { letters: Text, scores: Text }

pub fn Body.new(size: Size) -> Body { Body { letters: "G".repeat(size), scores: "I".repeat(size) } }

pub const usual_body = Body { letters: "GATTACAGAT".repeat(15), scores: "ABCDEFGHIJ".repeat(15) }

pub fn Sample.read_line(self, id: Str = "r", body: Body = usual_body) -> Text {
  tag_scores = "I".repeat(@first.size)
  "READ {id} {@first}{body.letters}{@second} {tag_scores}{body.scores}{tag_scores}\n"
}

pub fn Sample.subscription(self, errors: Int = 0) -> Text {
  "SUBSCRIBE {@name} {@tags()} {errors}\n"
}

pub fn Sample.resumption(self, after: Int, errors: Int = 0) -> Text {
  "RESUME {@name} {@tags()} {errors} {after}\n"
}

// ## Lines to expect, without their newlines

pub fn Sample.delivery(self, id: Str = "r", body: Body = usual_body) -> Text {
  "READ {@name} {id} 0 0 {body.letters} {body.scores}"
}

pub fn Sample.numbered(self, number: Int, id: Str = "r") -> Text { "{@delivery(id)} {number}" }

// ## Steps

// Leaves the sample without subscribers.
pub fn register(edit client: Client, sample: Sample, errors: Int = 0) {
  client.ask(sample.subscription(errors), "OK")
  client.ask("UNSUBSCRIBE {sample.name}", "OK")
}

// Connects that many laboratories, which each subscribe to all the samples.
pub fn subscribe_to_all(lab_count: Size, samples: [Sample], errors: Int = 0) -> List<Client> {
  lines = samples.map(sample => sample.subscription(errors)).join("")
  List.filled_by(lab_count, _ => {
    var lab = Client()
    lab.send(lines)
    for _ in samples { lab.expect_line("OK") }
    lab
  })
}

// Registers the samples, and publishes that many reads of each in turn.
pub fn publish_each(samples: [Sample], count: Size) {
  var machine = Client()
  for sample in samples {
    register(edit machine, sample)
    machine.confirm(sample.read_line().repeat(count))
  }
}

// Publishes one read for each of these, which mustn't be registered.
pub fn publish_unknowns(samples: [Sample]) {
  var machine = Client()
  machine.confirm(samples.map(sample => sample.read_line()).join(""))
}

// Takes the reply to `resumption(after)`.
pub fn expect_replay(edit lab: Client, sample: Sample, after: Int, through: Int) {
  for number in after + 1..=through { lab.expect_line(sample.numbered(number)) }
  lab.expect_line("OK after={after} through={through}")
}

// Waits until no sample has a subscriber, and then removes one.
pub fn expect_samples_freed(samples: [Sample], time_limit: Duration = 30s) {
  var client = Client()
  deadline = Clock.monotonic() + time_limit
  loop {
    client.ask("SAMPLES", "OK {samples.size}")
    if samples.map(_ => client.next_line()).all(line => line.ends_with(" subscribers=0")) { break }
    if Clock.monotonic() > deadline { panic("the subscriptions haven't ended") }
    _ = tasks.sleep(200ms)
  }

  client.ask("REMOVE {samples[0].name}", "OK")
}
