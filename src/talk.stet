// Handles one connection: it carries out each line, and sends the replies and the client's reads.
import cores
import net
import shared_state
import tasks
import server/listener
import ./departures { Departures }
import ./labs { LabId }
import ./outbox { Backlog, Batch, max_waiting_bytes, max_waiting_reads }
import ./protocol { Command, UnknownReport }
import ./reads { Read }
import ./refusal { Refusal }
import ./samples { Name }
import ./state { Broker, Replayed, State }
import ./turns { Turns, Work }

const max_line_size = 1 << 20

// A burst of this many bytes has few enough subscriptions or unsubscriptions to need no turn.
const max_short_burst = 512

// With 10,000 samples, this many hints take about 15 ms.
const hints_per_step = 50

pub const options: listener.Options = listener.Options {
  // A machine may pause for hours, before its first line or partway through any, and a laboratory
  // may only listen. Neither loses its place for that. TCP keepalive drops a dead one.
  idle_timeout: forever,
  evict_when_full: :never,
  // By default, a newcomer would wait for up to 5 s while an earlier one is busy.
  queues_new_callers: false,
  // The listener's own check would take a badly written read for HTTP, so `converse` does that.
  http: true,
  shutdown_timeout: 4s,
  files_per_connection: 0,
  // A waiting read takes about 100 bytes besides its line.
  memory_per_connection: 4 * max_line_size + max_waiting_bytes + 100 * max_waiting_reads,
  limits: tasks.Limits { cpu: :per_slice(10s), memory: 16 * max_line_size },
}

// However the connection ends, even in a panic, its Member is dropped, and that runs the cleanup.
unique type Member { lab: LabId } cleanup Departures.add(lab)

// A reason of the broker's own to end a connection. The client gets "BYE" and the case's name.
type Farewell = not_a_command | too_slow

pub fn handle_connection(edit connection: listener.Connection) {
  // No read is taken once a shutdown has begun, when its laboratory may already have gone.
  claim before publish(_) { last listener.is_draining returned false }

  // There's no way around the claims on these functions and their callers.
  claim never uses State.publish except [publish]
  claim never uses State.take_batch except [send_backlog]
  claim never uses State.catch_up except [send_replay]
  claim never uses State.unsubscribe_all

  Turns.count_newcomer()
  member = Member { lab: shared_state.change(Broker, (state, _) => state.join()) }
  converse_until_shutdown(edit connection, member.lab) catch Farewell(reason) {
    connection.send("BYE {reason.name}\n")
  }
}

// Whatever the connection was doing when it learned of a shutdown, its waiting reads are sent.
fn converse_until_shutdown(edit connection: listener.Connection, lab: LabId) {
  // A connection never changes another's subscriptions, or takes another's reads.
  claim before State.subscribe(_, subscriber, _) { subscriber == lab }
  claim before State.resume(_, subscriber, _, _) { subscriber == lab }
  claim before State.catch_up(_, subscriber, _) { subscriber == lab }
  claim before State.unsubscribe(_, subscriber, _) { subscriber == lab }
  claim before State.take_batch(_, taker, _) { taker == lab }

  converse(edit connection, lab) catch listener.EndReason.draining {
    send_backlog(edit connection, lab)
    connection.mark_idle()  // Without this, the connection is reset and gets no goodbye.
    fail listener.EndReason.draining
  }
}

fn converse(edit connection: listener.Connection, lab: LabId) {
  // Each line that's seen to be a read is published once, before the next line is read.
  claim before next_line(_, _) {
    publish.calls.size
      == protocol.is_read.calls.count(call => call.result == true)
        + protocol.begins_read.calls.count(call => call.result == true)
  }

  // A blank line never gets a reply, and is never taken for another protocol.
  claim before respond(_, _, line) {
    line.any(byte => byte != ' ' and byte != '\t' and byte != '\r')
  }

  // The same goes for a read, however badly it's written.
  claim before respond(_, _, line) {
    every start: Int { not protocol.has_read_at(line, start) }
  }

  var has_spoken = false
  loop {
    send_backlog(edit connection, lab)
    line = next_line(edit connection, lab) else continue
    is_first = not replace(edit has_spoken, true)
    if protocol.is_read(line) {
      fail_if_shutting_down()
      publish(protocol.parse_read(line))
      continue
    }

    if protocol.is_blank(line) { continue }

    // A web page can make a browser send a request here, with lines of its own choosing after it.
    if is_first and protocol.is_http_request(line) { fail listener.EndReason.closed }

    // A reply comes after the reads that were published before its command, and before the rest.
    // A replay sends those itself, since its first reads could be dropped during a wait here.
    reply = respond(edit connection, lab, line)
    if reply is not some(:replay(_, _)) { send_backlog(edit connection, lab) }

    // After a line that isn't a command, the client may be speaking some other protocol.
    match reply else fail Farewell.not_a_command {
      :text(text) => connection.send(text)
      :unknowns(report) => send_unknowns(edit connection, lab, report)
      :replay(name, after) => send_replay(edit connection, lab, name, after)
    }
  }
}

// Returns none if there's no line to carry out yet, and there may be reads to send.
fn next_line(edit connection: listener.Connection, lab: LabId) -> List<u8>? {
  read_line_or_backlog(edit connection, lab) catch :too_long {
    skip_long_read(edit connection, lab)
    none
  }
}

fn read_line_or_backlog(edit connection: listener.Connection, lab: LabId) -> List<u8>? {
  connection.mark_idle()  // A shutdown doesn't wait for a connection that is between requests.

  // In a burst, read_line gives other tasks a turn each millisecond, where read_line_or would give
  // one for each line. So a subscriber gets many reads in one write.
  if connection.buffered().has('\n') { return connection.read_line(max_line_size) }
  line = connection.read_line_or(
    max_line_size,
    labs.notify_for(lab),
    () => listener.is_draining() or not backlog_of(lab).is_empty(),
  )
  if line is none { fail_if_shutting_down() }
  line
}

// At a shutdown the listener would wait for a client that has paused within a line.
pub fn wake_everyone_at_shutdown() {
  if Signal.wait_for_term() is not :stop { return }

  // The listener hears the same signal, but it may not have had its turn yet.
  while not listener.is_draining() and tasks.sleep(10ms) is :woke {}
  for lab in shared_state.read(Broker, state => state.labs.connected()) {
    labs.notify_for(lab).wake_all()
  }
}

fn backlog_of(lab: LabId) -> Backlog { shared_state.read(Broker, state => state.labs.backlog(lab)) }

// Sends the reads that are waiting now. Those that arrive meanwhile are left for the next call.
fn send_backlog(edit connection: listener.Connection, lab: LabId) {
  // Each batch is sent as it is, once, before the next is taken.
  claim before listener.Connection.send(_, bytes) {
    last take_batch returned batch and bytes == batch.bytes
  }

  claim before take_batch(_, _) { listener.Connection.send.calls.size == take_batch.calls.size }
  claim if succeeds { listener.Connection.send.calls.size == take_batch.calls.size }

  // The stream ends if a send fails, or if a read had been left out.
  claim if succeeds { listener.Connection.send never failed }
  claim if succeeds { last backlog_of returned backlog and not backlog.is_cut_off }

  backlog = backlog_of(lab)
  var left = backlog.reads
  while left > 0 {
    batch = if backlog.is_cut_off { take_in_turn(lab, left) } else { take_batch(lab, left) }
    connection.send(batch.bytes)
    left -= batch.reads
  }

  if backlog.is_cut_off { fail Farewell.too_slow }
}

// A laboratory that has been cut off can lose nothing more by waiting. One that hasn't could.
fn take_in_turn(lab: LabId, max_reads: Size) -> Batch {
  if Turns.is_over(:leaving) {
    outcome = turns.wait(:leaving, Turns.take_ticket(), labs.notify_for(lab), () => false)
    if outcome is not :my_turn { fail listener.EndReason.draining }
  }

  turns.timed(:leaving, () => take_batch(lab, max_reads))
}

fn take_batch(lab: LabId, max_reads: Size) -> Batch {
  shared_state.change(Broker, (state, _) => state.take_batch(lab, max_reads))
}

type Reply = text(Text) | unknowns(UnknownReport) | replay(Name, after: Size)

// Returns none if the line isn't a command.
fn respond(edit connection: listener.Connection, lab: LabId, line: [u8]) -> Reply? {
  command = try (protocol.parse_command(line) catch refusal { return refuse(refusal) })
  work = work_of(command, connection.buffered_size()) else return answer(lab, command)
  wait_for_turn(edit connection, lab, work)
  turns.timed(work, () => answer(lab, command))
}

// Returns none for a command that never waits in line. `bytes_behind` is the input that follows it.
fn work_of(command: Command, bytes_behind: Int) -> Work? {
  match command {
    :resume(_, _) => :resuming
    :samples => :listing_samples
    :unknown(_) => :listing_unknowns
    :subscribe(_) if bytes_behind > max_short_burst => :subscribing
    :unsubscribe(_) if bytes_behind > max_short_burst => :unsubscribing
    :subscribe(_) | :unsubscribe(_) | :retag(_, _) | :remove(_) | :stats => none
  }
}

// The client is sent its reads meanwhile. It steps out of line for that, since it may be slow.
fn wait_for_turn(edit connection: listener.Connection, lab: LabId, work: Work) {
  if not Turns.is_over(work) { return }
  ticket = Turns.take_ticket()
  loop {
    if Turns.has_line(work) { connection.flush() }
    match turns.wait(work, ticket, labs.notify_for(lab), () => not backlog_of(lab).is_empty()) {
      :my_turn => return
      :called_away => send_backlog(edit connection, lab)
      :canceled => fail listener.EndReason.draining
    }
  }
}

fn answer(lab: LabId, command: Command) -> Reply {
  run(lab, command) catch refusal { refuse(refusal) }
}

fn refuse(refusal: Refusal) -> Reply { :text(protocol.refusal_reply(refusal)) }

fn run(lab: LabId, command: Command) -> Reply {
  match command {
    :subscribe(wanted) => apply(state => state.subscribe(lab, wanted))
    :resume(wanted, from) => :replay(
      wanted.name,
      shared_state.change(Broker, (state, _) => state.resume(lab, wanted, from)),
    )
    :unsubscribe(name) => apply(state => state.unsubscribe(lab, name))
    :retag(name, corrected) => apply(state => state.retag(name, corrected))
    :remove(name) => apply(state => state.remove_sample(name))
    :stats => :text(shared_state.read(Broker, state => protocol.stats_reply(state.tally)))
    :samples => :text(shared_state.read(Broker, state => protocol.samples_reply(state)))
    :unknown(limit) =>
      :unknowns(shared_state.read(Broker, state => protocol.unknown_report(state, limit)))
  }
}

fn apply(change: pure fn(edit State) fails Refusal) -> Reply {
  shared_state.change(Broker, (state, _) => change(edit state))
  :text("OK\n")
}

// Sends the reads that the laboratory is owed, as fast as it takes them, and then the reply.
fn send_replay(edit connection: listener.Connection, lab: LabId, name: Name, after: Size) {
  // Each step's lines are sent as they are, once, before the next step or the reply.
  claim before send_step(_, bytes) {
    last catch_up returned some(replayed) and bytes == replayed.bytes
  }

  claim before catch_up(_, _) { send_step.calls.size == catch_up.calls.size }
  claim before protocol.resume_reply(_, through) {
    send_step.calls.size == catch_up.calls.size
      and last catch_up returned some(replayed)
      and replayed.through == through
  }

  // The stream ends unless it has caught up.
  claim if succeeds { protocol.resume_reply called and send_step never failed }

  var work: Work = :resuming
  loop {
    // Once it has caught up, the sample's new reads go to the outbox, and have to follow these. So
    // there's no wait before send_backlog counts the other samples' reads.
    step = turns.timed(work, () => catch_up(lab, name))
    send_backlog(edit connection, lab)
    replayed = step else fail Farewell.too_slow
    send_step(edit connection, replayed.bytes)
    if replayed.through is some(newest) {
      return connection.send(protocol.resume_reply(after, newest))
    }

    if not tasks.yield_now() { fail listener.EndReason.draining }
    work = :replaying
    wait_for_turn(edit connection, lab, work)
    fail_if_shutting_down()
  }
}

// Nothing is held back, since the next step that has any lines may be a long way off.
fn send_step(edit connection: listener.Connection, bytes: [u8]) {
  claim if succeeds {
    listener.Connection.send.calls.size == 1 and listener.Connection.send never failed
  }

  claim before listener.Connection.send(_, sent) { sent == bytes }

  connection.send(bytes)
  connection.flush()
}

fn catch_up(lab: LabId, name: Name) -> Replayed? {
  shared_state.change(Broker, (state, _) => state.catch_up(lab, name))
}

// The hints can take seconds, so they're worked out on another thread while the run goes on.
fn send_unknowns(edit connection: listener.Connection, lab: LabId, report: UnknownReport) {
  connection.flush()
  var lines = List<Text>()
  for unknowns in report.unknowns.chunks(hints_per_step) {
    // The client's new reads wait behind a long list, unless that risks losing them.
    if not lines.is_empty() {
      fail_if_shutting_down()
      if backlog_of(lab).is_half_full() { send_backlog(edit connection, lab) }
    }

    worded = cores.compute(() => protocol.unknown_lines(unknowns, report.registry.value))
    lines.append(worded else fail listener.EndReason.draining)
  }

  connection.send(protocol.listing(lines))
}

// During a shutdown the listener goes on giving a busy connection the lines that have arrived.
fn fail_if_shutting_down() {
  if listener.is_draining() { fail listener.EndReason.draining }
}

// A read gets no reply, even if it's malformed, so a machine that never listens is never held up.
fn publish(parsed: Read?) {
  shared_state.change(Broker, (state, tx) => state.publish(edit tx, parsed))
}

// One oversized read mustn't cost the machine its connection. Any other long line does.
fn skip_long_read(edit connection: listener.Connection, lab: LabId) {
  if not protocol.begins_read(connection.buffered()) { fail listener.EndReason.too_long }
  skip_line(edit connection, lab)
  fail_if_shutting_down()
  publish(none)
}

// Unlike the connection's own skip_line, this sends the client's reads while it waits.
fn skip_line(edit connection: listener.Connection, lab: LabId) {
  loop {
    send_backlog(edit connection, lab)
    rest = read_line_or_backlog(edit connection, lab) catch :too_long {
      connection.skip(connection.buffered().find_or_end('\n'))
      continue
    }

    if rest is not none { return }
  }
}

// The listener calls this whenever a connection ends, unless handle_connection returned normally.
pub fn send_goodbye(socket: net.Conn, reason: listener.EndReason) {
  match reason {
    :full => _ = Net.write(socket, "BYE full\n")
    :draining => _ = Net.write(socket, "BYE shutdown\n")
    :too_long => _ = Net.write(socket, "BYE too_long\n")
    :idle | :stopped(_) | :closed | :aborted => {}
  }
}
