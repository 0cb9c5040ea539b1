// The connected clients, what they subscribe to, and the reads that are waiting to be sent to them.
// Any client may subscribe, so each one counts as a laboratory here.
import shared_state { Queue, Table, Tx, Visitor }
import tasks
import ./delivery { Delivery }
import ./refusal { Refusal }
import ./samples { Name }
import ./tags { Errors }

// How far a laboratory may fall behind.
pub const max_waiting_reads = 100_000
pub const max_waiting_bytes = 16 << 20

const batch_size = 64 << 10
const outbox_changed = tasks.Notify.new()

pub type LabId = distinct Int

type Outbox { lines: Queue<Frozen<List<u8>>> = Queue(), bytes: Size = 0, is_cut_off: Bool = false }

fn Outbox.visit_tables(edit self, edit visitor: Visitor) { @lines.visit(edit visitor) }

// Once one read hasn't fitted, no later one is accepted, so what's sent never has a gap.
fn Outbox.add(edit self, line: Frozen<List<u8>>) {
  claim if old @is_cut_off { identical(self, old self) }

  if @lines.size() >= max_waiting_reads or @bytes + line.value.size > max_waiting_bytes {
    @is_cut_off = true
  }

  if @is_cut_off { return }
  @bytes += line.value.size
  @lines.push_back(line)
}

pub type Labs {
  last_id: Int = 0,
  outboxes: Table<LabId, Outbox> = Table(),
  subscribers: Table<Name, Map<LabId, Errors>> = Table(),  // A sample with none has no row.
}

pub fn Labs.new() -> Labs { Labs {} }

pub fn Labs.visit_tables(edit self, edit visitor: Visitor) {
  @outboxes.visit_with_rows(edit visitor, Outbox.visit_tables)
  @subscribers.visit(edit visitor)
}

// ## Coming and going

pub fn Labs.join(edit self) -> LabId {
  @last_id += 1
  @outboxes.put(LabId(@last_id), Outbox {})
  LabId(@last_id)
}

// Unsubscribe the laboratory from all its samples first.
pub fn Labs.leave(edit self, lab: LabId) { @outboxes.remove(lab) }

pub fn Labs.samples_of(self, lab: LabId) -> List<Name> {
  @subscribers.keys_where((_, allowances) => allowances.has(lab))
}

// Subscribing again changes the errors that this laboratory allows.
pub fn Labs.subscribe(edit self, lab: LabId, name: Name, errors: Errors) {
  @subscribers.get_or_insert(name, Map())[lab] = errors
}

pub fn Labs.unsubscribe(edit self, lab: LabId, name: Name) {
  if @subscribers.get(name)?.has(lab) != true { fail Refusal.not_subscribed }
  @remove_subscriber(lab, name)
}

pub fn Labs.remove_subscriber(edit self, lab: LabId, name: Name) {
  edit allowances = @subscribers.at_to_edit(name)
  allowances.swap_remove(lab)
  if allowances.is_empty() { @subscribers.remove(name) }
}

pub fn Labs.subscriber_count(self, name: Name) -> Size { @subscribers.get(name)?.size else 0 }

// ## Outboxes

// This is woken when the laboratory has something to be sent.
pub fn notify_for(lab: LabId) -> tasks.Notify { outbox_changed.derive(Int(lab)) }

// Copies a read to each of the sample's subscribers that allows as many errors as it has.
pub fn Labs.deliver(edit self, edit tx: Tx, name: Name, delivery: Delivery) {
  for lab, allowed in @subscribers.get(name) else return {
    if delivery.errors > allowed { continue }
    @outboxes.at_to_edit(lab).add(delivery.line)
    tx.wake_all(notify_for(lab))
  }
}

pub data Backlog { reads: Size, is_cut_off: Bool }

pub fn Backlog.is_empty(self) -> Bool { @reads == 0 and not @is_cut_off }

pub fn Labs.backlog(self, lab: LabId) -> Backlog {
  outbox = @outboxes.at(lab)
  Backlog { reads: outbox.lines.size(), is_cut_off: outbox.is_cut_off }
}

pub data Batch { reads: Size = 0, bytes: List<u8> = [] }

// Removes the oldest waiting reads, up to `max_reads` or about what suits one write.
pub fn Labs.take_batch(edit self, lab: LabId, max_reads: Size) -> Batch {
  edit outbox = @outboxes.at_to_edit(lab)
  var batch = Batch {}
  while batch.reads < max_reads and batch.bytes.size < batch_size {
    line = outbox.lines.pop_front() else panic("only the laboratory's own task takes its reads")
    batch.bytes.extend(line.value)
    batch.reads += 1
  }

  outbox.bytes -= batch.bytes.size
  batch
}
