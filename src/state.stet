// The state that all connections share. A change runs on a draft, so if it fails or panics, the
// state stays as it was and the other connections carry on.
import shared_state { SharedState, Tx, Visitor }
import ./archive { Archive, Cursor, Stretch, owed }
import ./delivery { Delivery, line_for }
import ./labs { Feed, LabId, Labs, Subscription }
import ./outbox { Batch }
import ./reads { Read }
import ./refusal { Refusal }
import ./samples { Name, Registry, Sample, belongs }
import ./tags { Errors, Pair, TagLength, differences, max_errors }
import ./tally { Tally }
import ./unknowns { Unknowns }

pub shared port Broker = SharedState<State>

pub type State {
  pub readonly registry: Frozen<Registry>,  // Frozen, so that a read doesn't have to copy it.
  pub readonly tally: Tally = Tally(),
  pub readonly unknowns: Unknowns = Unknowns(),
  pub readonly labs: Labs = Labs(),
  archive: Archive,
}
  // A subscriber's sample is registered, with at least the errors that the subscriber was granted.
  claim every lab: LabId {
    every name: Name {
      if @labs.allowance(lab, name) is some(allowed) {
        @registry.samples.get(name) is some(sample) and allowed <= sample.errors
      }
    }
  }

  // Only a retag changes a registered sample's tags.
  claim every method except [retag] {
    every name, sample in @registry.samples {
      if (old @registry).samples.get(name) is some(was) { sample.tags == was.tags }
    }
  }

  // A new sample's count starts at 0.
  claim every name: Name { @registry.samples.has(name) or @archive.newest(name) == 0 }

  // A laboratory that's catching up hasn't passed over the next read that it needs.
  claim every lab: LabId {
    every name: Name {
      if @labs.subscription(lab, name)?.feed is some(:catching_up(cursor)) {
        cursor.is_within(@archive.reads(name), @archive.end())
      }
    }
  }

  // The table of unknown tags has been given just the reads that were counted as unknown.
  claim @unknowns.history.size == @tally.unknown and @unknowns.capacity == 10_000

  // What the claims on these methods say can't be done in any other way.
  claim every method except [publish] {
    @tally == old @tally and @unknowns.history == old @unknowns.history
  }
  claim every method except [publish, take_batch, join, leave] {
    @labs.has_same_outboxes(old @labs)
  }
  claim every method except [subscribe, resume, catch_up, unsubscribe, unsubscribe_all] {
    @labs.has_same_subscriptions(old @labs)
  }
  claim every method except [subscribe, resume, retag, remove_sample] {
    identical(@registry, old @registry)
  }
  claim every method except [publish, remove_sample] {
    every name: Name { @read_count(name) == (old self).read_count(name) }
  }

  claim every method except [publish, remove_sample] {
    every name: Name { @archive.reads(name) == (old @archive).reads(name) }
  }

pub fn State.new(tag_length: TagLength, keep_bytes: Size) -> State {
  State { registry: Frozen.of(Registry(tag_length)), archive: Archive(keep_bytes) }
}

fn State.visit_tables(edit self, edit visitor: Visitor) {
  @unknowns.visit_tables(edit visitor)
  @labs.visit_tables(edit visitor)
  @archive.visit_tables(edit visitor)
}

pub fn new(tag_length: TagLength, keep_bytes: Size) -> SharedState<State> {
  shared_state.new(State(tag_length, keep_bytes), State.visit_tables)
}

// ## Reads

// Takes one read from the machine, or none for one that was malformed.
pub fn State.publish(edit self, edit tx: Tx, parsed: Read?) {
  claim @tally.received == old @tally.received + 1
  claim @tally.assigned == old @tally.assigned + Int(has_sample(@registry.value, parsed))
  claim @tally.malformed == old @tally.malformed + Int(parsed is none)

  // A laboratory that asked for the read gets it once, after those that are waiting for it, unless
  // it's catching up.
  claim every lab: LabId {
    every _, sample in @registry.samples {
      if parsed is some(whole) and @asked_for(lab, sample, whole) {
        @labs.has_added(
          old @labs,
          lab,
          @labs.as_sent(lab, sample.name, line_for(whole, sample), @read_count(sample.name)),
        )
      }
    }
  }

  // No other laboratory gets anything.
  claim every lab: LabId {
    @labs.has_same_outbox(old @labs, lab)
      or (parsed is some(whole)
        and any _, sample in @registry.samples { @asked_for(lab, sample, whole) })
  }

  // It counts toward its own sample, and no other.
  claim every name, sample in @registry.samples {
    @read_count(name)
      == (old self).read_count(name)
        + Int(parsed is some(whole) and is_near(whole, sample, sample.errors))
  }

  // A replay would have the same line, for just the same laboratories, and only of that sample.
  claim every name, sample in @registry.samples {
    if parsed is some(whole) and is_near(whole, sample, sample.errors) {
      @has_archived(old self, whole, sample)
    } else {
      @archive.reads(name) == (old @archive).reads(name)
    }
  }

  // The tags are counted as unknown exactly when they match no sample.
  claim if parsed is some(whole)
      and whole.tags(@registry.tag_length) is some(seen)
      and not has_sample(@registry.value, parsed) {
    @unknowns.history == old @unknowns.history + [seen]
  } else {
    @unknowns.history == old @unknowns.history
  }

  whole = parsed else return @tally.count(:malformed)
  seen = whole.tags(@registry.tag_length) else return @tally.count(:short)
  sample = @registry.value.find(seen) else {
    @unknowns.add(seen)
    return @tally.count(:unknown)
  }

  @tally.count(:assigned)
  delivery = Delivery(whole, seen, sample)
  number = @archive.add(sample.name, delivery)

  // The read is near no other sample, so only this one's subscribers asked for it.
  prove every lab: LabId {
    every _, other in @registry.samples {
      if @asked_for(lab, other, whole) {
        other == sample and @labs.wants(lab, sample.name, delivery.errors)
      }
    }
  }

  @labs.deliver(edit tx, sample.name, delivery, number)
}

spec fn has_sample(registry: Registry, parsed: Read?) -> Bool {
  parsed is some(whole)
    and whole.tags(registry.tag_length) is some(seen)
    and any _, sample in registry.samples { belongs(seen, sample) }
}

// Whether the read has letters between its two ends, and those are this near the sample's tags.
spec fn is_near(whole: Read, sample: Sample, errors: Int) -> Bool {
  length = sample.tags.first.size
  whole.letters.size > 2 * length
    and differences(whole.letters[..length], sample.tags.first) <= errors
    and differences(whole.letters[whole.letters.size - length..], sample.tags.second) <= errors
}

spec fn State.asked_for(self, lab: LabId, sample: Sample, whole: Read) -> Bool {
  @labs.is_live(lab, sample.name)
    and @labs.allowance(lab, sample.name) is some(allowed)
    and is_near(whole, sample, allowed)
}

spec fn State.has_archived(self, earlier: State, whole: Read, sample: Sample) -> Bool {
  reads = @archive.reads(sample.name)
  reads.last() is some(newest)
    and reads == earlier.archive.reads(sample.name) + [newest]
    and newest.line == line_for(whole, sample)
    and every allowed: Errors {
      (newest.errors <= allowed) == is_near(whole, sample, allowed)
    }
}

pub fn State.take_batch(edit self, lab: LabId, max_reads: Size) -> Batch {
  claim @labs.has_taken(old @labs, lab, result)
  claim every other: LabId { other == lab or @labs.has_same_outbox(old @labs, other) }

  @labs.take_batch(lab, max_reads)
}

// ## Laboratories and their samples

pub fn State.join(edit self) -> LabId {
  claim (old @labs).outbox(result) is none
  claim @labs.outbox(result) is some(outbox) and outbox.offered.is_empty()
  claim every other: LabId { other == result or @labs.has_same_outbox(old @labs, other) }

  @labs.join()
}

// Unsubscribe the laboratories from all their samples first.
pub fn State.leave(edit self, leavers: Set<LabId>) {
  claim every lab: LabId {
    if leavers.has(lab) { @labs.outbox(lab) is none } else { @labs.has_same_outbox(old @labs, lab) }
  }

  @labs.leave(leavers)
}

pub fn State.subscribe(edit self, lab: LabId, wanted: Sample) fails Refusal {
  claim succeeds == (old @registry).value.can_register(wanted)
  claim if fails { identical(self, old self) }
  claim if succeeds { @has_subscribed(old self, lab, wanted) }

  // Only a laboratory that has resumed gets numbers, and it goes on getting them.
  claim if succeeds {
    @labs.subscription(lab, wanted.name)?.feed
      == ((old @labs).subscription(lab, wanted.name)?.feed else :plain)
  }

  claim @labs.has_same_subscriptions_except(old @labs, lab, wanted.name)
  claim @has_same_samples_except(old self, wanted.name)

  @registry = registry_with(@registry, wanted)
  feed = @labs.subscription(lab, wanted.name)?.feed else :plain
  @labs.subscribe(lab, wanted.name, Subscription { errors: wanted.errors, feed })
}

spec fn State.has_subscribed(self, earlier: State, lab: LabId, wanted: Sample) -> Bool {
  @labs.allowance(lab, wanted.name) == wanted.errors
    and @registry.samples.get(wanted.name) is some(sample)
    and sample.tags == wanted.tags
    and sample.errors
      == max(wanted.errors, earlier.registry.samples.get(wanted.name)?.errors else 0)
}

fn registry_with(take registry: Frozen<Registry>, wanted: Sample) -> Frozen<Registry>
    fails Refusal {
  // An edit copies the registry, which most subscribers after a sample's first don't need.
  if not registry.value.includes(wanted) { registry.edit_value(value => value.register(wanted)) }
  registry
}

pub fn State.unsubscribe(edit self, lab: LabId, name: Name) fails Refusal {
  claim succeeds == ((old @labs).allowance(lab, name) is not none)
  claim @labs.allowance(lab, name) is none
    and @labs.has_same_subscriptions_except(old @labs, lab, name)

  @labs.unsubscribe(lab, name)
}

pub fn State.unsubscribe_all(edit self, leavers: Set<LabId>, name: Name) {
  claim @labs.has_unsubscribed(old @labs, leavers, name)

  @labs.unsubscribe_all(leavers, name)
}

// Subscriptions and kept reads go by the sample's name, so they carry on as they are.
pub fn State.retag(edit self, name: Name, corrected: Pair) fails Refusal {
  claim succeeds == (old @registry).value.can_retag(name, corrected)
  claim if fails or (old @registry).samples.get(name)?.tags == corrected {
    identical(self, old self)
  }

  claim if succeeds {
    @registry.value.has_retagged((old @registry).value, name, corrected)
  }

  claim @has_same_samples_except(old self, name)
  claim @registry.samples.keys() == (old @registry).samples.keys()

  // No subscription or replay is disturbed, and no count or read, whether it's waiting or kept.
  claim identical(self, State { ..old self, registry: @registry })

  @registry.edit_value(registry => registry.retag(name, corrected))
}

// The sample's reads stay in the tally.
pub fn State.remove_sample(edit self, name: Name) fails Refusal {
  claim succeeds
    == ((old @registry).samples.has(name)
      and every lab: LabId { (old @labs).allowance(lab, name) is none })
  claim if fails { identical(self, old self) }
  claim if succeeds { not @registry.samples.has(name) and @read_count(name) == 0 }
  claim @has_same_samples_except(old self, name)

  // Its subscribers would otherwise get the reads of the next sample to have that name.
  if @labs.subscriber_count(name) > 0 { fail :has_subscribers }
  @registry.edit_value(registry => registry.remove(name))
  @archive.forget(name)
}

spec fn State.has_same_samples_except(self, earlier: State, name: Name) -> Bool {
  every other: Name {
    other == name
      or (@registry.samples.get(other) == earlier.registry.samples.get(other)
        and @read_count(other) == earlier.read_count(other)
        and @archive.reads(other) == earlier.archive.reads(other))
  }
}

// How many reads the sample has had since it was registered.
pub fn State.read_count(self, name: Name) -> Size { @archive.newest(name) }

// ## Resuming

// The last read that a laboratory has.
pub type After = number(Int) | oldest

// Subscribes the laboratory, which then has to catch up. Returns the number that `from` stands for.
pub fn State.resume(edit self, lab: LabId, wanted: Sample, from: After) -> Size fails Refusal {
  claim succeeds
    == ((old @registry).value.can_register(wanted)
      and (old @labs).allowance(lab, wanted.name) is none
      and (from is not :number(number) or (old self).can_resume(wanted.name, number)))
  claim if fails { identical(self, old self) }
  claim if fails :ahead(newest) { newest == @read_count(wanted.name) }
  claim if fails :gone(oldest) { @is_oldest(wanted.name, oldest) }
  claim if succeeds {
    @has_subscribed(old self, lab, wanted)
      and @replayed_through(lab, wanted.name) == result
      and if from is :number(number) { result == number } else { @is_oldest(wanted.name, result) }
  }

  claim @labs.has_same_subscriptions_except(old @labs, lab, wanted.name)
  claim @has_same_samples_except(old self, wanted.name)

  registry = registry_with(@registry, wanted)
  if @labs.subscription(lab, wanted.name) is not none { fail :already_subscribed }

  oldest = @archive.newest_dropped(wanted.name, max_errors)
  newest = @archive.newest(wanted.name)
  after = match from {
    :number(number) => number
    :oldest => oldest
  }

  if after > newest { fail :ahead(newest) }
  if after < oldest { fail :gone(oldest) }

  @registry = registry
  feed: Feed = :catching_up(Cursor { after })
  @labs.subscribe(lab, wanted.name, Subscription { errors: wanted.errors, feed })
  after
}

spec fn State.can_resume(self, name: Name, after: Int) -> Bool {
  0 <= after <= @read_count(name) and @archive.keeps_after(name, max_errors, after)
}

spec fn State.is_oldest(self, name: Name, after: Int) -> Bool {
  @can_resume(name, after) and not @can_resume(name, after - 1)
}

// This is none unless the laboratory is catching up.
spec fn State.replayed_through(self, lab: LabId, name: Name) -> Size? {
  if @labs.subscription(lab, name)?.feed is some(:catching_up(cursor)) {
    cursor.after
  } else {
    none
  }
}

// Returns none if a read that the laboratory is owed is no longer kept. The stretch that catches up
// also makes the subscription live, so that no read can come between the two.
pub fn State.catch_up(edit self, lab: LabId, name: Name) -> Stretch? {
  spec after = (old self).replayed_through(lab, name) else 0
  spec allowed = (old @labs).allowance(lab, name) else 0
  claim (result is not none) == @archive.keeps_after(name, allowed, after)

  // It's sent just what it's owed from where it was to where it now is.
  claim if result is some(stretch) {
    through = @replayed_through(lab, name) else @read_count(name)
    after <= through and stretch.bytes == owed(@archive.reads(name), allowed, after, through)
  }

  // It's told that it has caught up exactly when its reads begin to come live, with their numbers.
  claim if result is some(stretch) and stretch.is_last {
    stretch.cursor.after == @read_count(name)
      and @labs.subscription(lab, name)?.feed is some(:numbered)
  } else {
    @replayed_through(lab, name) is not none
  }

  claim @labs.allowance(lab, name) == allowed
    and @labs.has_same_subscriptions_except(old @labs, lab, name)

  some(Subscription { errors, feed: :catching_up(from) }) = @labs.subscription(lab, name)
    else panic("only the laboratory's own task changes its subscriptions")

  next = try @archive.replay(name, errors, from)
  feed: Feed = if next.is_last { :numbered } else { :catching_up(next.cursor) }
  @labs.subscribe(lab, name, Subscription { errors, feed })
  next
}
