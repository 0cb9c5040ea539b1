// The connected clients, what they subscribe to, and the reads that are waiting to be sent to them.
// Any client may subscribe, so each one counts as a laboratory here.
import shared_state { Table, Tx, Visitor }
import tasks
import ./archive { Cursor }
import ./delivery { Delivery, with_number }
import ./outbox { Backlog, Batch, Outbox }
import ./refusal { Refusal }
import ./samples { Name }
import ./tags { Errors }

const outbox_changed = tasks.Notify.new()

pub type LabId = distinct Int

// How a subscriber gets its sample's reads.
pub type Feed =
  | plain
  | catching_up(Cursor)  // They all come from the archive, even the new ones.
  | numbered             // It has caught up.

pub data Subscription { errors: Errors, feed: Feed }

pub type Labs {
  last_id: Int = 0,
  outboxes: Table<LabId, Outbox> = Table(),
  subscribers: Table<Name, Map<LabId, Subscription>> = Table(),  // A sample with none has no row.
}
  // Every subscriber is connected.
  claim every name: Name {
    every lab: LabId {
      if @subscribers.get(name) is some(subscribers) and subscribers.has(lab) { @outboxes.has(lab) }
    }
  }

  claim every lab: LabId {
    if @outboxes.has(lab) { Int(lab) <= @last_id }
  }

pub fn Labs.subscription(self, lab: LabId, name: Name) -> Subscription? {
  (try @subscribers.get(name)).get(lab)
}

// The errors that the laboratory allows in the sample's reads, or none if it isn't subscribed.
pub spec fn Labs.allowance(self, lab: LabId, name: Name) -> Errors? {
  @subscription(lab, name)?.errors
}

// This is none if the laboratory isn't connected.
pub spec fn Labs.outbox(self, lab: LabId) -> Outbox? { @outboxes.get(lab) }

// Whether the laboratory has the same reads as it had, or else is still not connected.
pub spec fn Labs.has_same_outbox(self, earlier: Labs, lab: LabId) -> Bool {
  was = earlier.outbox(lab) else return @outbox(lab) is none
  @outbox(lab) is some(now) and now.is_like(was)
}

pub spec fn Labs.has_same_outboxes(self, earlier: Labs) -> Bool {
  every lab: LabId { @has_same_outbox(earlier, lab) }
}

pub spec fn Labs.has_same_subscriptions(self, earlier: Labs) -> Bool {
  every lab: LabId {
    every name: Name { @subscription(lab, name) == earlier.subscription(lab, name) }
  }
}

// Whether no subscription but this one has changed.
pub spec fn Labs.has_same_subscriptions_except(
  self,
  earlier: Labs,
  lab: LabId,
  name: Name,
) -> Bool {
  every other_lab: LabId {
    every other_name: Name {
      (other_lab == lab and other_name == name)
        or @subscription(other_lab, other_name) == earlier.subscription(other_lab, other_name)
    }
  }
}

// Whether these laboratories' subscriptions to the sample have ended, and no other has changed.
pub spec fn Labs.has_unsubscribed(self, earlier: Labs, leavers: Set<LabId>, name: Name) -> Bool {
  every lab: LabId {
    every each: Name {
      if leavers.has(lab) and each == name {
        @subscription(lab, each) is none
      } else {
        @subscription(lab, each) == earlier.subscription(lab, each)
      }
    }
  }
}

// Whether this line, and nothing else, was added to the laboratory's outbox.
pub spec fn Labs.has_added(self, earlier: Labs, lab: LabId, line: [u8]) -> Bool {
  earlier.outbox(lab) is some(was) and @outbox(lab) is some(now) and now.is_after_adding(was, line)
}

// Whether this batch, and nothing else, was taken from the front of the laboratory's outbox.
pub spec fn Labs.has_taken(self, earlier: Labs, lab: LabId, batch: Batch) -> Bool {
  earlier.outbox(lab) is some(was) and @outbox(lab) is some(now) and now.is_after_taking(was, batch)
}

pub fn Labs.new() -> Labs {
  claim every lab: LabId { result.outbox(lab) is none }

  Labs {}
}

pub fn Labs.visit_tables(edit self, edit visitor: Visitor) {
  claim @has_same_outboxes(old self) and @has_same_subscriptions(old self)

  @outboxes.visit_with_rows(edit visitor, Outbox.visit_tables)
  @subscribers.visit(edit visitor)
}

// ## Coming and going

pub fn Labs.join(edit self) -> LabId {
  // A newcomer never gets the id, the subscriptions or the reads of a connected laboratory.
  claim (old self).outbox(result) is none
  claim @outbox(result) is some(outbox) and outbox.offered.is_empty()
  claim every name: Name { @allowance(result, name) is none }
  claim every other: LabId { other == result or @has_same_outbox(old self, other) }
  claim @has_same_subscriptions(old self)

  @last_id += 1
  @outboxes.put(LabId(@last_id), Outbox())
  LabId(@last_id)
}

pub fn Labs.leave(edit self, leavers: Set<LabId>) {
  require @samples_of(leavers).is_empty()
  claim every lab: LabId {
    if leavers.has(lab) { @outbox(lab) is none } else { @has_same_outbox(old self, lab) }
  }

  claim @has_same_subscriptions(old self)

  for lab in leavers { @outboxes.remove(lab) }
}

pub fn Labs.connected(self) -> List<LabId> { @outboxes.keys() }

// The samples that any of these laboratories subscribes to.
pub fn Labs.samples_of(self, group: Set<LabId>) -> List<Name> {
  claim every name in result {
    any lab in group { @allowance(lab, name) is not none }
  }

  claim every name: Name {
    every lab in group { @allowance(lab, name) is none or result.has(name) }
  }

  // Either side may have hundreds, so this goes through the smaller.
  @subscribers.keys_where((_, subscribers) => if group.size <= subscribers.size {
    group.any(lab => subscribers.has(lab))
  } else {
    subscribers.any((lab, _) => group.has(lab))
  })
}

// This replaces any subscription that the laboratory has to the sample.
pub fn Labs.subscribe(edit self, lab: LabId, name: Name, subscription: Subscription) {
  require @outboxes.has(lab)
  claim @subscription(lab, name) == subscription
  claim @has_same_subscriptions_except(old self, lab, name) and @has_same_outboxes(old self)

  @subscribers.get_or_insert(name, Map())[lab] = subscription
}

pub fn Labs.unsubscribe(edit self, lab: LabId, name: Name) {
  claim succeeds == ((old self).allowance(lab, name) is not none)
  claim @allowance(lab, name) is none
  claim @has_same_subscriptions_except(old self, lab, name) and @has_same_outboxes(old self)

  if @subscribers.get(name)?.has(lab) != true { fail Refusal.not_subscribed }
  edit subscribers = @subscribers.at_to_edit(name)
  subscribers.swap_remove(lab)
  if subscribers.is_empty() { @subscribers.remove(name) }
}

pub fn Labs.unsubscribe_all(edit self, leavers: Set<LabId>, name: Name) {
  claim @has_unsubscribed(old self, leavers, name) and @has_same_outboxes(old self)

  edit subscribers = @subscribers.get_to_edit(name) else return
  subscribers.retain((lab, _) => not leavers.has(lab))
  if subscribers.is_empty() { @subscribers.remove(name) }
}

pub fn Labs.subscriber_count(self, name: Name) -> Size {
  claim (result > 0) == any lab: LabId { @allowance(lab, name) is not none }

  @subscribers.get(name)?.size else 0
}

// ## Outboxes

// This is woken when the laboratory has something to be sent.
pub fn notify_for(lab: LabId) -> tasks.Notify { outbox_changed.derive(Int(lab)) }

// Copies a read to each of the sample's subscribers that allows as many errors as it has, unless
// it's catching up.
pub fn Labs.deliver(edit self, edit tx: Tx, name: Name, delivery: Delivery, number: Size) {
  claim every lab: LabId {
    if (old self).wants(lab, name, delivery.errors) {
      @has_added(old self, lab, (old self).as_sent(lab, name, delivery.line.value, number))
    } else {
      @has_same_outbox(old self, lab)
    }
  }

  claim @has_same_subscriptions(old self)

  subscribers = @subscribers.get(name) else return
  var numbered: Frozen<List<u8>>? = none  // This is made once, if anyone needs it.
  for lab, subscription in subscribers {
    invariant every each: LabId {
      if (old self).wants(each, name, delivery.errors) and not _rest.has(each) {
        @has_added(old self, each, (old self).as_sent(each, name, delivery.line.value, number))
      } else {
        @has_same_outbox(old self, each)
      }
    }

    invariant if numbered is some(line) { line.value == with_number(delivery.line.value, number) }

    if delivery.errors > subscription.errors { continue }
    match subscription.feed {
      :plain => @outboxes.at_to_edit(lab).add(delivery.line)
      :catching_up(_) => continue
      :numbered => {
        line = numbered else delivery.numbered_line(number)
        @outboxes.at_to_edit(lab).add(line)
        numbered = line
      }
    }

    tx.wake_all(notify_for(lab))
  }
}

pub spec fn Labs.wants(self, lab: LabId, name: Name, errors: Int) -> Bool {
  @is_live(lab, name) and @allowance(lab, name) is some(allowed) and errors <= allowed
}

pub spec fn Labs.is_live(self, lab: LabId, name: Name) -> Bool {
  @subscription(lab, name) is some(subscription) and subscription.feed is not :catching_up(_)
}

// A read's line as this subscriber is sent it.
pub spec fn Labs.as_sent(self, lab: LabId, name: Name, line: [u8], number: Int) -> [u8] {
  if @subscription(lab, name)?.feed is some(:plain) { line } else { with_number(line, number) }
}

pub fn Labs.backlog(self, lab: LabId) -> Backlog { @outboxes.at(lab).backlog() }

pub fn Labs.take_batch(edit self, lab: LabId, max_reads: Size) -> Batch {
  claim @has_taken(old self, lab, result)
  claim every other: LabId { other == lab or @has_same_outbox(old self, other) }
  claim @has_same_subscriptions(old self)

  @outboxes.at_to_edit(lab).take_batch(max_reads)
}
