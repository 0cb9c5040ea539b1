// The connected clients, what they subscribe to, and the reads that are waiting to be sent to them.
// Any client may subscribe, so each one counts as a laboratory here.
import shared_state { Table, Tx, Visitor }
import tasks
import ./delivery { Delivery }
import ./outbox { Backlog, Batch, Outbox }
import ./refusal { Refusal }
import ./samples { Name }
import ./tags { Errors }

const outbox_changed = tasks.Notify.new()

pub type LabId = distinct Int

pub type Labs {
  last_id: Int = 0,
  outboxes: Table<LabId, Outbox> = Table(),
  subscribers: Table<Name, Map<LabId, Errors>> = Table(),  // A sample with none has no row.
}

pub fn Labs.new() -> Labs { Labs {} }

pub fn Labs.visit_tables(edit self, edit visitor: Visitor) {
  @outboxes.visit_with_rows(edit visitor, Outbox.visit_tables)
  @subscribers.visit(edit visitor)
}

// ## Coming and going

pub fn Labs.join(edit self) -> LabId {
  @last_id += 1
  @outboxes.put(LabId(@last_id), Outbox())
  LabId(@last_id)
}

// Unsubscribe the laboratory from all its samples first.
pub fn Labs.leave(edit self, lab: LabId) { @outboxes.remove(lab) }

pub fn Labs.samples_of(self, lab: LabId) -> List<Name> {
  @subscribers.keys_where((_, allowances) => allowances.has(lab))
}

// Subscribing again changes the errors that this laboratory allows.
pub fn Labs.subscribe(edit self, lab: LabId, name: Name, errors: Errors) {
  @subscribers.get_or_insert(name, Map())[lab] = errors
}

pub fn Labs.unsubscribe(edit self, lab: LabId, name: Name) {
  if @subscribers.get(name)?.has(lab) != true { fail Refusal.not_subscribed }
  @remove_subscriber(lab, name)
}

pub fn Labs.remove_subscriber(edit self, lab: LabId, name: Name) {
  edit allowances = @subscribers.at_to_edit(name)
  allowances.swap_remove(lab)
  if allowances.is_empty() { @subscribers.remove(name) }
}

pub fn Labs.subscriber_count(self, name: Name) -> Size { @subscribers.get(name)?.size else 0 }

// ## Outboxes

// This is woken when the laboratory has something to be sent.
pub fn notify_for(lab: LabId) -> tasks.Notify { outbox_changed.derive(Int(lab)) }

// Copies a read to each of the sample's subscribers that allows as many errors as it has.
pub fn Labs.deliver(edit self, edit tx: Tx, name: Name, delivery: Delivery) {
  for lab, allowed in @subscribers.get(name) else return {
    if delivery.errors > allowed { continue }
    @outboxes.at_to_edit(lab).add(delivery.line)
    tx.wake_all(notify_for(lab))
  }
}

pub fn Labs.backlog(self, lab: LabId) -> Backlog { @outboxes.at(lab).backlog() }

pub fn Labs.take_batch(edit self, lab: LabId, max_reads: Size) -> Batch {
  @outboxes.at_to_edit(lab).take_batch(max_reads)
}
