// Compares the whole broker with the plain one in src/model.tests.
import server/scenarios { close }
import ../main { with_broker }
import ../model { Lab, Model, Step, report_commands }
import ./steps { receive, send }

with scenarios

type Steps = List<Step> where it.size <= 16

// A round of the model's reads adds from 25 to 1,600 bytes.
table Keeping | bytes: Int {
  nothing     | 0
  a_few       | 100
  a_round     | 1_000
  everything  | 1_000_000
}

test "the broker agrees with a plain model" (steps: Steps, keeping: Keeping) {
  set_time_limit(120s)
  compare_with_model(steps, keeping)
}

// Random steps seldom get two samples registered when one of them allows the most errors.
test "the broker agrees with the model when a sample allows three errors" {
  compare_with_model([
    :subscribe(:ann, :oak, :c0, :c1, 0),
    :subscribe(:bo, :elm, :c4, :c2, 0),
    :share(:cy, :oak, 3),
    :share(:cy, :elm, 1),
    :share(:bo, :oak, 2),
    :disconnect(:cy),
    :unsubscribe(:bo, :elm),
    :remove(:ann, :elm),
    :subscribe(:cy, :ash, :c2, :c4, 0),
  ])
}

test "the broker agrees with the model when laboratories resume around a removal" {
  compare_with_model(
    [
      :resume(:ann, :oak, :c0, 1, 0),
      :resume(:bo, :elm, :c4, 1, none),
      :disconnect(:ann),
      :resume(:ann, :oak, :c0, 0, 12),
      :resume(:cy, :oak, :c0, 2, none),
      :disconnect(:bo),
      :remove(:bo, :elm),
      :resume(:bo, :elm, :c4, 0, -1),
      :resume(:bo, :elm, :c4, 0, 0),
      :resume(:cy, :elm, :c4, 1, none),
      :share(:cy, :elm, 0),
    ],
    each(Keeping.all),
  )
}

test "the broker agrees with the model when two samples exchange tags by way of a third pair" {
  compare_with_model(
    [
      :resume(:ann, :oak, :c0, 1, 0),
      :subscribe(:bo, :elm, :c4, :c4, 0),
      :retag(:cy, :oak, :c4, :c4),
      :retag(:cy, :oak, :c0, :c4),
      :retag(:bo, :elm, :c0, :c0),
      :retag(:ann, :oak, :c4, :c4),
      :subscribe(:cy, :elm, :c4, :c4, 0),
      :share(:cy, :elm, 2),
      :retag(:cy, :elm, :c1, :c1),
      :resume(:bo, :oak, :c0, 1, none),
      :retag(:cy, :ash, :c0, :c4),
    ],
    each(Keeping.all),
  )
}

fn compare_with_model(steps: [Step], keeping: Keeping = :nothing) {
  with_broker(tag_length: 4, keep_bytes: keeping.bytes, () => {
    var plain = Model(keeping.bytes)
    for lab in Lab.all { expect send(lab.name, "SAMPLES\n") == "OK 0\n" }
    for step in steps {
      if plain.take_step(step) is some(exchange) {
        expect send(exchange.lab.name, "{exchange.line}\n").starts_with(exchange.reply)
      } else if step is :disconnect(lab) {
        close(lab.name)
        expect send(lab.name, "STATS\n").starts_with("OK ")
      }

      round = plain.publish_round()
      expect send("machine", "{round.published}{report_commands}") == plain.report()
      for lab in Lab.all { expect receive(lab.name) == round.delivered[Int(lab)] }
    }
  })
}
