// The reads that are waiting to be sent to one laboratory, each as the line that it will be sent.
import shared_state { Queue, Visitor }

// How far a laboratory may fall behind.
pub const max_waiting_reads = 100_000
pub const max_waiting_bytes = 16 << 20

const batch_size = 64 << 10

pub type Outbox {
  lines: Queue<Frozen<List<u8>>> = Queue(),
  bytes: Size = 0,
  pub readonly is_cut_off: Bool = false,

  // Every line that has been passed to `add`, those that have been taken, and those still here.
  pub readonly offered: ProofOnly<List<List<u8>>> = proof_only([]),
  pub readonly taken: ProofOnly<List<List<u8>>> = proof_only([]),
  pub readonly waiting: ProofOnly<List<List<u8>>> = proof_only([]),
}
  // What a laboratory is sent never has a gap, a repeat, or a read that's out of order.
  claim (@taken + @waiting).is_prefix_of(@offered)

  // It's cut off exactly when a read has been left out.
  claim @is_cut_off == (@taken.size + @waiting.size < @offered.size)

  // The real fields hold what's waiting.
  claim @lines.size() == @waiting.size
  claim every at in 0..@waiting.size { @lines.get(at) is some(line) and line.value == @waiting[at] }
  claim every at: Int { 0 <= at < @waiting.size or is_vacant(@lines, at) }
  claim @bytes == size_of(@waiting)

spec fn is_vacant(lines: Queue<Frozen<List<u8>>>, at: Int) -> Bool {
  opaque

  not (Int.min_value() <= at <= Int.max_value()) or lines.get(at) is none
}

spec fn size_of(lines: [List<u8>]) -> Int { lines.sum(line => line.size) }

pub spec fn joined(lines: [List<u8>]) -> [u8] { lines.flat_map(line => line) }

pub fn Outbox.new() -> Outbox {
  claim result.offered.is_empty()

  Outbox {}
}

pub fn Outbox.visit_tables(edit self, edit visitor: Visitor) {
  claim @is_like(old self)

  @lines.visit(edit visitor)
}

// Whether the two differ only in how they're stored.
pub spec fn Outbox.is_like(self, other: Outbox) -> Bool {
  @offered == other.offered and @taken == other.taken and @waiting == other.waiting
}

// Once one read hasn't fitted, no later one is accepted, so what's sent never has a gap.
pub fn Outbox.add(edit self, line: Frozen<List<u8>>) {
  claim @is_after_adding(old self, line.value)

  @offered = proof_only(@offered + [line.value])
  if @lines.size() >= max_waiting_reads or @bytes + line.value.size > max_waiting_bytes {
    @is_cut_off = true
  }

  if @is_cut_off { return }
  @bytes += line.value.size
  prove is_vacant(@lines, @lines.size())
  @lines.push_back(line)
  @waiting = proof_only(@waiting + [line.value])
}

// A read goes at the end if it fits within the limits in README.md, and nothing else changes.
pub spec fn Outbox.is_after_adding(self, earlier: Outbox, line: [u8]) -> Bool {
  fits = not earlier.is_cut_off
    and earlier.waiting.size < 100_000
    and size_of(earlier.waiting) + line.size <= 16 * 1024 * 1024
  @offered == earlier.offered + [line]
    and @taken == earlier.taken
    and @waiting == if fits { earlier.waiting + [line] } else { earlier.waiting }
}

pub data Backlog { reads: Size, bytes: Size, is_cut_off: Bool }

pub fn Backlog.is_empty(self) -> Bool { @reads == 0 and not @is_cut_off }

pub fn Backlog.is_half_full(self) -> Bool {
  @reads >= max_waiting_reads / 2 or @bytes >= max_waiting_bytes / 2
}

pub fn Outbox.backlog(self) -> Backlog {
  claim result.reads == @waiting.size and result.is_cut_off == @is_cut_off

  Backlog { reads: @lines.size(), bytes: @bytes, is_cut_off: @is_cut_off }
}

pub data Batch { reads: Size = 0, bytes: List<u8> = [] }

// Removes the oldest waiting reads, up to `max_reads` or about what suits one write.
pub fn Outbox.take_batch(edit self, max_reads: Size) -> Batch {
  claim @is_after_taking(old self, result)
  claim min(max_reads, 1) <= result.reads <= max_reads

  var batch = Batch {}
  while batch.reads < max_reads and batch.bytes.size < batch_size {
    batch.bytes.extend(@take_first().value)
    batch.reads += 1
  }

  batch
}

fn Outbox.take_first(edit self) -> Frozen<List<u8>> {
  claim old @waiting == [result.value] + @waiting
  claim @taken == old @taken + [result.value] and @offered == old @offered

  spec earlier = @lines
  line = @lines.pop_front() else panic("only the laboratory's own task takes its reads")

  // Every line moves up one place, and a Queue's places wrap around.
  prove @lines.size() == earlier.size() - 1
  prove if is_vacant(earlier, Int.min_value()) { is_vacant(@lines, Int.max_value()) }
  prove is_vacant(@lines, -1)
  prove every at in Int.min_value()..Int.max_value() {
    if is_vacant(earlier, at + 1) { is_vacant(@lines, at) }
  }

  @bytes -= line.value.size
  @taken = proof_only(@taken + [line.value])
  @waiting = proof_only(@waiting[1..])
  line
}

// A batch is the lines from the front, whole and in order, and the rest go on waiting.
pub spec fn Outbox.is_after_taking(self, earlier: Outbox, batch: Batch) -> Bool {
  batch.reads <= earlier.waiting.size
    and batch.bytes == joined(earlier.waiting[..batch.reads])
    and @taken == earlier.taken + earlier.waiting[..batch.reads]
    and @waiting == earlier.waiting[batch.reads..]
    and @offered == earlier.offered
}
