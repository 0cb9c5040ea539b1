// Turns lines into requests, and answers into lines. README.md describes each of them.
import ./hints { Hint }
import ./reads { Read, is_well_formed, written }
import ./refusal { Refusal }
import ./samples { Name, Registry, Sample }
import ./state { After, State }
import ./tags { Errors, Pair }
import ./tally { Tally }
import ./unknowns { Unknown }

// ## Requests

// How many unknown pairs of tags to list.
pub type Limit = Int where 1 <= it <= max_limit
const max_limit = 10_000
const default_limit = 20

const max_number_digits = 18

pub type Command =
  | subscribe(Sample)
  | resume(Sample, After)
  | unsubscribe(Name)
  | retag(Name, Pair)
  | remove(Name)
  | stats
  | samples
  | unknown(Limit)

// Whether the line's first word is READ, and begins here.
pub spec fn has_read_at(line: [u8], start: Int) -> Bool {
  0 <= start <= line.size - 4
    and line[start..start + 4] == "READ".bytes
    and (start + 4 == line.size or line[start + 4] is ' ' | '\t' | '\r')
    and every at in 0..start { line[at] is ' ' | '\t' | '\r' }
}

pub fn is_read(line: [u8]) -> Bool {
  claim result == any start: Int { has_read_at(line, start) }

  first_word(line) == "READ"
}

// This takes the place of `is_read` for a line that's too long to be read whole. `start` is what
// has arrived of it. If that stops just after READ, the word may go on, so it doesn't count.
pub fn is_start_of_long_read(start: [u8]) -> Bool {
  claim if any at in 0..start.size - 4 { has_read_at(start, at) } { result }

  next = unindented(start).strip_prefix("READ")?.first() else return false
  next == '\n' or is_spacing(next)
}

fn first_word(line: [u8]) -> [u8] {
  rest = unindented(line)
  rest[..rest.find_where(is_spacing) else rest.size]
}

fn unindented(line: [u8]) -> [u8] {
  line[line.find_where(byte => not is_spacing(byte)) else line.size..]
}

fn is_spacing(byte: u8) -> Bool { byte is ' ' | '\t' | '\r' }

pub fn is_blank(line: [u8]) -> Bool { line.all(is_spacing) }

// Whether the line is like "POST /path HTTP/1.1".
pub fn is_http_request(line: [u8]) -> Bool {
  // Neither a blank line nor a read, however badly it's written, is taken for one.
  claim if result {
    line.any(byte => byte != ' ' and byte != '\t' and byte != '\r')
  }

  claim if result {
    every start: Int { not has_read_at(line, start) }
  }

  if first_word(line) == "READ" { return false }
  (method, rest) = line.cut(' ')
  (path, version) = (rest else return false).cut(' ')
  number = version?.strip_prefix("HTTP/") else return false
  not method.is_empty() and not path.is_empty() and number.all(byte => byte is '0'..='9' | '.')
}

// Returns none if the read is malformed.
pub fn parse_read(line: [u8]) -> Read? {
  claim if result is some(whole) {
    line == "READ ".bytes + written(whole.id, whole.letters, whole.scores)
      and is_well_formed(whole.id, whole.letters, whole.scores)
  }

  claim every id: List<u8> {
    every letters: List<u8> {
      every scores: List<u8> {
        if is_well_formed(id, letters, scores)
            and line == "READ ".bytes + written(id, letters, scores) {
          result is some(whole)
            and whole.id == id
            and whole.letters == letters
            and whole.scores == scores
        }
      }
    }
  }

  reads.parse(try line.strip_prefix("READ "))
}

// Returns none if the line doesn't begin with a command's name.
pub fn parse_command(line: [u8]) -> Command? fails Refusal {
  match line.utf8_lossy().words().list() {
    ["SUBSCRIBE", name, first, second, errors] =>
      :subscribe(parse_sample(name, first, second, errors))
    ["RESUME", name, first, second, errors, after] =>
      :resume(parse_sample(name, first, second, errors), parse_after(after) else fail :bad_number)
    ["UNSUBSCRIBE", name] => :unsubscribe(parse_name(name))
    ["RETAG", name, first, second] => :retag(parse_name(name), parse_tags(first, second))
    ["REMOVE", name] => :remove(parse_name(name))
    ["STATS"] => :stats
    ["SAMPLES"] => :samples
    ["UNKNOWN"] => :unknown(default_limit)
    ["UNKNOWN", limit] => :unknown(parse_limit(limit) else fail :bad_limit)
    [
      "SUBSCRIBE" | "RESUME" | "UNSUBSCRIBE" | "RETAG" | "REMOVE" | "STATS" | "SAMPLES" | "UNKNOWN",
      ..,
    ] => fail :bad_arguments
    else => none
  }
}

fn parse_sample(name: Str, first: Str, second: Str, errors: Str) -> Sample fails Refusal {
  Sample {
    name: parse_name(name),
    tags: parse_tags(first, second),
    errors: parse_errors(errors) else fail :bad_errors,
  }
}

fn parse_name(word: Str) -> Name { Name.of(word) else fail Refusal.bad_name }

fn parse_tags(first: Str, second: Str) -> Pair fails Refusal {
  if first.size != second.size or not is_tag(first) or not is_tag(second) { fail :bad_tags }
  Pair { first: copy first.bytes, second: copy second.bytes }
}

// A sample's tag has no N, so an N on a read is always an error.
fn is_tag(word: Str) -> Bool { word.bytes.all(byte => byte is 'A' | 'C' | 'G' | 'T') }

fn parse_errors(word: Str) -> Errors? { Errors.of(try word.parse_digits(10)) }

fn parse_limit(word: Str) -> Limit? { Limit.of(try word.parse_digits(10)) }

fn parse_after(word: Str) -> After? {
  if word == "oldest" { return :oldest }
  if word.size > max_number_digits { return none }
  :number(try word.parse_digits(10))
}

// ## Replies

pub fn refusal_reply(refusal: Refusal) -> Text {
  match refusal {
    :bad_arguments => "ERR bad_arguments\n"
    :bad_name => "ERR bad_name\n"
    :bad_tags => "ERR bad_tags\n"
    :bad_errors => "ERR bad_errors\n"
    :bad_limit => "ERR bad_limit\n"
    :bad_number => "ERR bad_number\n"
    :tag_length(expected) => "ERR tag_length {expected}\n"
    :other_tags(registered) => "ERR other_tags {registered.text()}\n"
    :confusable(other, seen) => "ERR confusable {other} {seen.text()}\n"
    :too_many_samples => "ERR too_many_samples\n"
    :already_subscribed => "ERR already_subscribed\n"
    :ahead(newest) => "ERR ahead {newest}\n"
    :gone(oldest) => "ERR gone {oldest}\n"
    :not_subscribed => "ERR not_subscribed\n"
    :no_such_sample => "ERR no_such_sample\n"
    :has_subscribers => "ERR has_subscribers\n"
  }
}

pub fn resume_reply(after: Size, through: Size) -> Text { "OK after={after} through={through}\n" }

pub fn stats_reply(tally: Tally) -> Text {
  "OK received={tally.received} assigned={tally.assigned} unassigned={tally.unassigned()}"
    + " unknown={tally.unknown} short={tally.short} malformed={tally.malformed}\n"
}

pub fn samples_reply(state: State) -> Text {
  listing(state.registry.samples.map((_, sample) => {
    "SAMPLE {sample.name} {sample.tags.text()} errors={sample.errors}"
      + " reads={state.read_count(sample.name)}"
      + " subscribers={state.labs.subscriber_count(sample.name)}"
  }))
}

// All that a reply to UNKNOWN is made from, as it was at one moment.
pub data UnknownReport { unknowns: List<Unknown>, registry: Frozen<Registry> }

pub fn unknown_report(state: State, limit: Limit) -> UnknownReport {
  // The longest list has every pair that makes up more than one in 10,000 of the unknown reads.
  claim every seen: Pair {
    if limit == max_limit and state.unknowns.history.count_of(seen) * 10_000 > state.tally.unknown {
      any unknown in result.unknowns { unknown.tags == seen }
    }
  }

  claim every unknown in result.unknowns {
    unknown.count.reads <= state.unknowns.history.count_of(unknown.tags) <= unknown.count.at_most()
  }

  UnknownReport { unknowns: state.unknowns.commonest(limit), registry: state.registry }
}

// This is slow, since each hint compares its pair with every sample.
pub fn unknown_lines(unknowns: [Unknown], registry: Registry) -> List<Text> {
  unknowns.map(unknown => {
    "UNKNOWN {unknown.tags.text()} reads={unknown.count.reads} at_most={unknown.count.at_most()}"
      + " {hint_text(hints.explain(registry, unknown.tags))}"
  })
}

fn hint_text(hint: Hint?) -> Text {
  match hint else return "unexplained" {
    :registered_late(name) => "registered_late {name}"
    :reversed(reversal, name) => "{reversal.name} {name}"
    :mispaired(first, second) => "mispaired {first} {second}"
  }
}

pub fn listing(lines: [Text]) -> Text {
  var reply = "OK {lines.size}\n"
  for line in lines { reply.add("{line}\n") }
  reply
}
