// The state that all connections share. A change runs on a draft, so if it fails or panics, the
// state stays as it was and the other connections carry on.
import shared_state { SharedState, Table, Tx, Visitor }
import ./delivery { Delivery }
import ./labs { LabId, Labs }
import ./reads { Read }
import ./refusal { Refusal }
import ./samples { Name, Registry, Sample, belongs }
import ./tags { TagLength }
import ./tally { Tally }
import ./unknowns { Unknowns }

pub shared port Broker = SharedState<State>

pub type State {
  pub readonly registry: Frozen<Registry>,  // Frozen, so that a read doesn't have to copy it.
  pub readonly tally: Tally = Tally(),
  pub readonly unknowns: Unknowns = Unknowns(),
  pub labs: Labs = Labs(),
  read_counts: Table<Name, Size> = Table(),
}

pub fn State.new(tag_length: TagLength) -> State {
  State { registry: Frozen.of(Registry(tag_length)) }
}

fn State.visit_tables(edit self, edit visitor: Visitor) {
  @unknowns.visit_tables(edit visitor)
  @labs.visit_tables(edit visitor)
  @read_counts.visit(edit visitor)
}

pub fn new(tag_length: TagLength) -> SharedState<State> {
  shared_state.new(State(tag_length), State.visit_tables)
}

// Takes one read from the machine, or none for one that was malformed.
pub fn State.publish(edit self, edit tx: Tx, parsed: Read?) {
  claim @tally.received == old @tally.received + 1
  claim @tally.assigned == old @tally.assigned + Int(has_sample(@registry.value, parsed))

  whole = parsed else return @tally.count(:malformed)
  seen = whole.tags(@registry.tag_length) else return @tally.count(:short)
  sample = @registry.value.find(seen) else {
    @unknowns.add(seen)
    return @tally.count(:unknown)
  }

  @tally.count(:assigned)
  @read_counts.get_or_insert(sample.name, 0) += 1
  @labs.deliver(edit tx, sample.name, Delivery(whole, seen, sample))
}

spec fn has_sample(registry: Registry, parsed: Read?) -> Bool {
  parsed is some(whole)
    and whole.tags(registry.tag_length) is some(seen)
    and any _, sample in registry.samples { belongs(seen, sample) }
}

pub fn State.subscribe(edit self, lab: LabId, wanted: Sample) {
  // An edit copies the registry, which most subscribers after a sample's first don't need.
  if not @registry.value.includes(wanted) {
    @registry.edit_value(registry => registry.register(wanted))
  }

  @labs.subscribe(lab, wanted.name, wanted.errors)
}

// The sample's reads stay in the tally.
pub fn State.remove_sample(edit self, name: Name) {
  // Its subscribers would otherwise get the reads of the next sample to have that name.
  if @labs.subscriber_count(name) > 0 { fail Refusal.has_subscribers }
  @registry.edit_value(registry => registry.remove(name))
  @read_counts.remove(name)
}

// How many reads the sample has had since it was registered.
pub fn State.read_count(self, name: Name) -> Size { @read_counts.get(name) else 0 }
