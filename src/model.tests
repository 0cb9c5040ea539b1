// A slow, plain broker for tags of four letters, which main.tests compares the real one with. It's
// written from the spec and README.md, and calls none of the real code.

pub type Lab = ann | bo | cy
pub type Plant = oak | elm | ash

// There are few tags, and they're close together, so that random steps often match or clash.
pub table Tag | text: Str {
  c0          | "AAAA"
  c1          | "AAAC"
  c2          | "AACC"
  c4          | "CCCC"
}

pub type Allowance = Int where 0 <= it <= 2

pub type Step =
  | subscribe(Lab, Plant, Tag, Tag, Allowance)
  | share(Lab, Plant, Allowance)  // Subscribes with the tags that the sample already has.
  | unsubscribe(Lab, Plant)
  | remove(Lab, Plant)
  | disconnect(Lab)

data Sample { plant: Plant, first: Text, second: Text, errors: Int, reads: Int = 0 }

pub type Model {
  samples: List<Sample> = [],
  allowances: Map<(Lab, Plant), Int> = Map(),
  assigned: Int = 0,
  unknown: Int = 0,
}

pub fn Model.new() -> Model { Model {} }

fn wrong_letters(a: Str, b: Str) -> Int { [0, 1, 2, 3].count(at => a[at] != b[at]) }

// Tries every tag of A and C. Any other letter would be wrong for both.
fn some_tag_fits(a: Str, a_errors: Int, b: Str, b_errors: Int) -> Bool {
  List
    .filled_by(16, n => n.to_radix(2, 4).replace("0", "A").replace("1", "C"))
    .any(tag => wrong_letters(tag, a) <= a_errors and wrong_letters(tag, b) <= b_errors)
}

// A line for a laboratory to send, and how the reply to it should start.
pub data Exchange { lab: Lab, line: Text, reply: Text }

// Returns none for a step that sends nothing.
pub fn Model.take_step(edit self, step: Step) -> Exchange? {
  match step {
    :subscribe(lab, plant, first, second, errors) =>
      @subscribe(lab, Sample { plant, first: first.text, second: second.text, errors })
    :share(lab, plant, errors) => {
      sample = try @samples.first_where(each => each.plant == plant)
      @subscribe(lab, Sample { ..sample, errors })
    }
    :unsubscribe(lab, plant) => {
      reply = if @allowances.swap_remove((lab, plant)) is none {
        "ERR not_subscribed"
      } else {
        "OK"
      }

      Exchange { lab, line: "UNSUBSCRIBE {plant.name}", reply }
    }
    :remove(lab, plant) => Exchange { lab, line: "REMOVE {plant.name}", reply: @remove(plant) }
    :disconnect(lab) => {
      @allowances.retain((key, _) => key.0 != lab)
      none
    }
  }
}

fn Model.subscribe(edit self, lab: Lab, wanted: Sample) -> Exchange {
  line = "SUBSCRIBE {wanted.plant.name} {wanted.first} {wanted.second} {wanted.errors}"
  if @refusal(wanted) is some(reply) { return Exchange { lab, line, reply } }
  if edit @samples.first_where(each => each.plant == wanted.plant) is some(sample) {
    sample.errors = max(sample.errors, wanted.errors)
  } else {
    @samples.push(wanted)
  }

  @allowances[(lab, wanted.plant)] = wanted.errors
  Exchange { lab, line, reply: "OK" }
}

fn Model.refusal(self, wanted: Sample) -> Text? {
  for sample in @samples.filter(each => each.plant == wanted.plant) {
    if sample.first != wanted.first or sample.second != wanted.second { return "ERR other_tags " }
  }

  clash = try @samples.first_where(
    other => other.plant != wanted.plant
      and some_tag_fits(wanted.first, wanted.errors, other.first, other.errors)
      and some_tag_fits(wanted.second, wanted.errors, other.second, other.errors)
  )
  "ERR confusable {clash.plant.name} "
}

fn Model.remove(edit self, plant: Plant) -> Text {
  if not @samples.any(each => each.plant == plant) { return "ERR no_such_sample" }
  if @subscribers(plant) > 0 { return "ERR has_subscribers" }
  @samples.retain(each => each.plant != plant)
  "OK"
}

fn Model.subscribers(self, plant: Plant) -> Int { @allowances.count((key, _) => key.1 == plant) }

// What the machine sends, and what each laboratory should then get.
pub data Round { published: Text = "", delivered: List<Text> = ["", "", ""] }

// Publishes a read with every pair of a few tags.
pub fn Model.publish_round(edit self) -> Round {
  seen = ["AAAA", "AAAC", "AACC", "ACCC", "CCCC", "NAAC"]
  var round = Round {}
  for first in seen {
    for second in seen {
      id = @assigned + @unknown
      round.published.add("READ {id} {first}GTN{second} abcdefghijk\n")
      var owners = 0
      for edit sample in @samples {
        (a, b) = (wrong_letters(first, sample.first), wrong_letters(second, sample.second))
        if max(a, b) > sample.errors { continue }
        owners += 1
        sample.reads += 1
        for lab in Lab.all {
          if @allowances.get((lab, sample.plant)) is some(allowed) and max(a, b) <= allowed {
            round.delivered[Int(lab)].add("READ {sample.plant.name} {id} {a} {b} GTN efg\n")
          }
        }
      }

      expect owners <= 1
      if owners == 0 { @unknown += 1 } else { @assigned += 1 }
    }
  }

  round
}

// The replies to STATS and SAMPLES.
pub fn Model.report(self) -> Text {
  var text = "OK received={@assigned + @unknown} assigned={@assigned} unassigned={@unknown}"
    + " unknown={@unknown} short=0 malformed=0\nOK {@samples.size}\n"
  for sample in @samples {
    text.add("SAMPLE {sample.plant.name} {sample.first} {sample.second} errors={sample.errors}")
    text.add(" reads={sample.reads} subscribers={@subscribers(sample.plant)}\n")
  }

  text
}
