// A slow, plain broker for tags of four letters, which scenes/against_model.tests compares the real
// one with. It's written from the spec and README.md, and calls none of the real code.

pub type Lab = ann | bo | cy
pub type Plant = oak | elm | ash

// There are few tags, and they're close together, so that random steps often match or clash.
pub table Tag | text: Str {
  c0          | "AAAA"
  c1          | "AAAC"
  c2          | "AACC"
  c4          | "CCCC"
}

pub type Allowance = Int where 0 <= it <= 3

// How far before the sample's newest number to resume from.
pub type Back = Int where -1 <= it <= 12

pub type Step =
  | subscribe(Lab, Plant, Tag, Tag, Allowance)
  | share(Lab, Plant, Allowance)  // Subscribes with the tags that the sample already has.
  | resume(Lab, Plant, Tag, Allowance, Back?)  // The tag is for a new sample, and none is `oldest`.
  | unsubscribe(Lab, Plant)
  | retag(Lab, Plant, Tag, Tag)
  | remove(Lab, Plant)
  | disconnect(Lab)

data Sample { plant: Plant, first: Text, second: Text, errors: Int, reads: Int = 0 }

// Every read that has been assigned. It has no plant once its sample has been removed.
data Past { plant: Plant?, number: Int, errors: Int, line: Text }

fn Past.numbered(self) -> Text { @line.replace("\n", " {@number}\n") }

pub type Model {
  keep_bytes: Int,
  past: List<Past> = [],
  resumed: Set<(Lab, Plant)> = Set(),
  samples: List<Sample> = [],
  allowances: Map<(Lab, Plant), Int> = Map(),
  assigned: Int = 0,
  unknown: Int = 0,
  short: Int = 0,
  malformed: Int = 0,
  unknown_pairs: Map<(Text, Text), Int> = Map(),
}

pub fn Model.new(keep_bytes: Int) -> Model { Model { keep_bytes } }

fn wrong_letters(a: Str, b: Str) -> Int { [0, 1, 2, 3].count(at => a[at] != b[at]) }

// Tries every tag of A and C. Any other letter would be wrong for both.
fn some_tag_fits(a: Str, a_errors: Int, b: Str, b_errors: Int) -> Bool {
  List
    .filled_by(16, n => n.to_radix(2, 4).replace("0", "A").replace("1", "C"))
    .any(tag => wrong_letters(tag, a) <= a_errors and wrong_letters(tag, b) <= b_errors)
}

// A line for a laboratory to send, and how the reply to it should start. That's the whole reply,
// except for the tags that end a `confusable`, which the broker may choose.
pub data Exchange { lab: Lab, line: Text, reply: Text }

// Returns none for a step that sends nothing.
pub fn Model.take_step(edit self, step: Step) -> Exchange? {
  match step {
    :subscribe(lab, plant, first, second, errors) =>
      @subscribe(lab, Sample { plant, first: first.text, second: second.text, errors })
    :share(lab, plant, errors) => {
      sample = try @samples.first_where(each => each.plant == plant)
      @subscribe(lab, Sample { ..sample, errors })
    }
    :resume(lab, plant, tag, errors, back) => {
      sample = @samples.first_where(each => each.plant == plant)
        else Sample { plant, first: tag.text, second: tag.text, errors }
      @resume(lab, Sample { ..sample, errors }, back.map(count => max(sample.reads - count, 0)))
    }
    :unsubscribe(lab, plant) => {
      @resumed.swap_remove((lab, plant))
      reply = if @allowances.swap_remove((lab, plant)) is none {
        "ERR not_subscribed\n"
      } else {
        "OK\n"
      }

      Exchange { lab, line: "UNSUBSCRIBE {plant.name}", reply }
    }
    :retag(lab, plant, first, second) => {
      line = "RETAG {plant.name} {first.text} {second.text}"
      Exchange { lab, line, reply: @retag(plant, first.text, second.text) }
    }
    :remove(lab, plant) => Exchange { lab, line: "REMOVE {plant.name}", reply: @remove(plant) }
    :disconnect(lab) => {
      @allowances.retain((key, _) => key.0 != lab)
      @resumed.retain(key => key.0 != lab)
      none
    }
  }
}

fn Model.subscribe(edit self, lab: Lab, wanted: Sample) -> Exchange {
  line = "SUBSCRIBE {wanted.plant.name} {wanted.first} {wanted.second} {wanted.errors}"
  if @refusal(wanted) is some(reply) { return Exchange { lab, line, reply } }
  if edit @samples.first_where(each => each.plant == wanted.plant) is some(sample) {
    sample.errors = max(sample.errors, wanted.errors)
  } else {
    @samples.push(wanted)
  }

  @allowances[(lab, wanted.plant)] = wanted.errors
  Exchange { lab, line, reply: "OK\n" }
}

fn Model.resume(edit self, lab: Lab, wanted: Sample, number: Int?) -> Exchange {
  word = number.map(given => "{given}") else "oldest"
  line = "RESUME {wanted.plant.name} {wanted.first} {wanted.second} {wanted.errors} {word}"
  oldest = @oldest(wanted.plant)
  after = number else oldest
  if @refusal(wanted) is some(reply) { return Exchange { lab, line, reply } }
  if @allowances.has((lab, wanted.plant)) {
    return Exchange { lab, line, reply: "ERR already_subscribed\n" }
  }

  if after > wanted.reads {
    return Exchange { lab, line, reply: "ERR ahead {wanted.reads}\n" }
  }

  if after < oldest { return Exchange { lab, line, reply: "ERR gone {oldest}\n" } }

  _ = @subscribe(lab, wanted)
  @resumed.add((lab, wanted.plant))
  owed = @past.filter(each => {
    each.plant == wanted.plant and each.number > after and each.errors <= wanted.errors
  })

  replayed = owed.map(each => each.numbered()).join("")
  Exchange { lab, line, reply: "{replayed}OK after={after} through={wanted.reads}\n" }
}

// The highest number of the plant's that isn't kept, or 0.
fn Model.oldest(self, plant: Plant) -> Int {
  var bytes = 0
  for each in reverse @past {
    bytes += each.line.size
    if bytes > @keep_bytes and each.plant == plant { return each.number }
  }

  0
}

fn Model.refusal(self, wanted: Sample) -> Text? {
  for sample in @samples.filter(each => each.plant == wanted.plant) {
    if sample.first != wanted.first or sample.second != wanted.second {
      return "ERR other_tags {sample.first} {sample.second}\n"
    }
  }

  @confusion(wanted)
}

fn Model.confusion(self, wanted: Sample) -> Text? {
  clash = try @samples.first_where(
    other => other.plant != wanted.plant
      and some_tag_fits(wanted.first, wanted.errors, other.first, other.errors)
      and some_tag_fits(wanted.second, wanted.errors, other.second, other.errors)
  )
  "ERR confusable {clash.plant.name} "
}

fn Model.retag(edit self, plant: Plant, first: Str, second: Str) -> Text {
  at = @samples.find_where(each => each.plant == plant) else return "ERR no_such_sample\n"
  corrected = Sample { ..@samples[at], first, second }
  if @confusion(corrected) is some(reply) { return reply }
  @samples[at] = corrected
  "OK\n"
}

fn Model.remove(edit self, plant: Plant) -> Text {
  if not @samples.any(each => each.plant == plant) { return "ERR no_such_sample\n" }
  if @subscribers(plant) > 0 { return "ERR has_subscribers\n" }
  @samples.retain(each => each.plant != plant)
  for edit each in @past {
    if each.plant == plant { each.plant = none }
  }

  "OK\n"
}

fn Model.subscribers(self, plant: Plant) -> Int { @allowances.count((key, _) => key.1 == plant) }

// What the machine sends, and what each laboratory should then get.
pub data Round { published: Text = "", delivered: List<Text> = ["", "", ""] }

// Publishes a read with every pair of a few tags, and some bad reads that carry the same tags.
pub fn Model.publish_round(edit self) -> Round {
  seen = ["AAAA", "AAAC", "AACC", "ACCC", "CCCC", "NAAC", "CAAA", "GTTT"]
  var round = Round {}
  for first in seen {
    for second in seen { @publish(edit round, first, second) }
    @publish_bad(edit round, first)
  }

  round
}

fn Model.publish(edit self, edit round: Round, first: Str, second: Str) {
  id = @assigned + @unknown
  round.published.add("READ {id} {first}GTN{second} abcdefghijk\n")
  var owners = 0
  for edit sample in @samples {
    (a, b) = (wrong_letters(first, sample.first), wrong_letters(second, sample.second))
    if max(a, b) > sample.errors { continue }
    owners += 1
    sample.reads += 1
    line = "READ {sample.plant.name} {id} {a} {b} GTN efg\n"
    past = Past { plant: sample.plant, number: sample.reads, errors: max(a, b), line }
    @past.push(past)
    for lab in Lab.all {
      if @allowances.get((lab, sample.plant)) is some(allowed) and max(a, b) <= allowed {
        is_numbered = @resumed.has((lab, sample.plant))
        round.delivered[Int(lab)].add(if is_numbered { past.numbered() } else { line })
      }
    }
  }

  expect owners <= 1
  if owners == 0 {
    @unknown += 1
    @unknown_pairs.increment((Text(first), Text(second)))
  } else {
    @assigned += 1
  }
}

// These go to nobody, and their tags aren't unknown, whether or not they're a sample's.
fn Model.publish_bad(edit self, edit round: Round, tag: Str) {
  for short in ["READ r {tag}{tag} abcdefgh", "READ r {tag} abcd"] {
    round.published.add("{short}\n")
    @short += 1
  }

  for malformed in [
    "READ r {tag}G{tag} abcdefgh",
    "READ r {tag}U{tag} abcdefghi",
    "READ r {tag}G{tag} abcd fghi",
    "READ {tag}G{tag} abcdefghi",
  ] {
    round.published.add("{malformed}\n")
    @malformed += 1
  }
}

pub const report_commands = "STATS\nSAMPLES\nUNKNOWN\nUNKNOWN 10000\n"

// The replies to `report_commands`.
pub fn Model.report(self) -> Text {
  unassigned = @unknown + @short + @malformed
  var text = "OK received={@assigned + unassigned} assigned={@assigned} unassigned={unassigned}"
    + " unknown={@unknown} short={@short} malformed={@malformed}\nOK {@samples.size}\n"
  for sample in @samples {
    text.add("SAMPLE {sample.plant.name} {sample.first} {sample.second} errors={sample.errors}")
    text.add(" reads={sample.reads} subscribers={@subscribers(sample.plant)}\n")
  }

  // There are too few pairs for the broker to forget any, so its counts are exact.
  mix_ups = @mix_ups()
  lines = @unknown_pairs
    .map((pair, reads) => (-reads, pair.0, pair.1))
    .sorted()
    .map(
      ((
        negated,
        first,
        second,
      )) => "UNKNOWN {first} {second} reads={-negated} at_most={-negated} {hint(mix_ups, first, second)}\n"
    )
  for listed in [lines.first_items(20), lines[..]] {
    text.add("OK {listed.size}\n{listed.join("")}")
  }

  text
}

// The tags that a mix-up would put on a read, and the errors that each tag's sample allows.
data MixUp { hint: Text, first: Text, first_errors: Int, second: Text, second_errors: Int }

fn hint(mix_ups: [MixUp], first: Str, second: Str) -> Text {
  var best: Text = "unexplained", fewest = 9
  for each in mix_ups {
    (a, b) = (wrong_letters(first, each.first), wrong_letters(second, each.second))
    if a > each.first_errors or b > each.second_errors { continue }
    if each.hint.starts_with("registered_late") { return each.hint }
    if a + b < fewest { (best, fewest) = (each.hint, a + b) }
  }

  best
}

// Every way to mix up the samples' tags, in the order that breaks a tie.
fn Model.mix_ups(self) -> List<MixUp> {
  var all = List<MixUp>()
  turned = @samples.map(turned_around)
  for way in 0..10 { all.append(turned.map(ways => ways[way])) }
  for a in @samples {
    for b in @samples.filter(each => each.plant != a.plant) {
      all.push(MixUp {
        hint: "mispaired {a.plant.name} {b.plant.name}",
        first: a.first,
        first_errors: a.errors,
        second: b.second,
        second_errors: b.errors,
      })
    }
  }

  all
}

fn turned_around(sample: Sample) -> List<MixUp> {
  (a, b) = (sample.first, sample.second)
  ways: List<(Str, Text, Text)> = [
    ("registered_late", a, b),
    ("second_reverse_complement", a, other_strand(b)),
    ("first_reverse_complement", other_strand(a), b),
    ("both_reverse_complement", other_strand(a), other_strand(b)),
    ("other_strand", other_strand(b), other_strand(a)),
    ("swapped", b, a),
    ("second_reversed", a, backward(b)),
    ("first_reversed", backward(a), b),
    ("both_reversed", backward(a), backward(b)),
    ("read_backward", backward(b), backward(a)),
  ]
  ways.map(((word, first, second)) => MixUp {
    hint: "{word} {sample.plant.name}",
    first,
    first_errors: sample.errors,
    second,
    second_errors: sample.errors,
  })
}

fn backward(tag: Str) -> Text { tag.bytes.reversed().utf8_lossy() }

// A sample's tags here have only A and C.
fn other_strand(tag: Str) -> Text { backward(tag).replace("A", "T").replace("C", "G") }
