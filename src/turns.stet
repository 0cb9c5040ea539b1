// Has clients take turns at costly work, so that hundreds who ask at once don't hold up the rest.
//
// Anyone may do such work until it adds up to a turn. The next to come then joins a queue, and
// whoever is first there lets the other tasks run before it begins a new turn.
import tasks

// Each kind has its own queue, so that a client only waits for others who want what it does.
pub table Work      | turn: Duration {
  subscribing       | 1ms
  unsubscribing     | 1ms
  taking_last_reads | 1ms  // This is for a laboratory that's been cut off.
  resuming          | 1ms  // This includes a replay's first stretch.
  replaying         | 5ms  // It's longer so that dozens of replays can outrun the machine.
  listing_samples   | 1ms
  listing_unknowns  | 1ms
}

// How long a flood of newcomers can put off a turn.
const max_pause = 50ms

pub shared port Turns = Queues {
  charge,
  is_over,
  begin_turn,
  take_ticket,
  has_queue,
  stand,
  is_first,
  step_out,
  count_newcomer,
  newcomer_count,
}

// The lowest goes first. A client keeps its ticket while it steps out of the queue.
pub type Ticket = distinct Int

data Waiter { ticket: Ticket, notify: tasks.Notify }

// The first keeps its place even if one with a lower ticket comes back.
data Queue { spent: Duration = 0s, first: Waiter? = none, others: List<Waiter> = [] }

pub type Queues { by_work: List<Queue>, last_ticket: Int = 0, newcomers: Size = 0 }

pub fn new() -> Queues { Queues { by_work: Work.all.map(_ => Queue {}) } }

fn Queues.charge(edit self, work: Work, time: Duration) { @by_work[Int(work)].spent += time }

fn Queues.is_over(self, work: Work) -> Bool { @by_work[Int(work)].spent >= work.turn }

fn Queues.begin_turn(edit self, work: Work) { @by_work[Int(work)].spent = 0s }

fn Queues.take_ticket(edit self) -> Ticket {
  @last_ticket += 1
  Ticket(@last_ticket)
}

fn Queues.has_queue(self, work: Work) -> Bool { @by_work[Int(work)].first is not none }

fn Queues.stand(edit self, work: Work, ticket: Ticket, notify: tasks.Notify) {
  edit queue = @by_work[Int(work)]
  waiter = Waiter { ticket, notify }
  if queue.first is none {
    queue.first = waiter
  } else {
    queue.others.insert(queue.others.partition_point(other => other.ticket < ticket), waiter)
  }
}

fn Queues.is_first(self, work: Work, ticket: Ticket) -> Bool {
  @by_work[Int(work)].first?.ticket == ticket
}

fn Queues.step_out(edit self, work: Work, ticket: Ticket) {
  was_first = @is_first(work, ticket)
  edit queue = @by_work[Int(work)]
  if not was_first { return queue.others.retain(other => other.ticket != ticket) }
  queue.first = if queue.others.is_empty() { none } else { queue.others.remove(0) }
  if queue.first is some(next) { next.notify.wake_all() }
}

fn Queues.count_newcomer(edit self) { @newcomers += 1 }

fn Queues.newcomer_count(self) -> Size { @newcomers }

// However a wait ends, even in a panic, the queue moves on.
unique type Place { work: Work, ticket: Ticket } cleanup Turns.step_out(work, ticket)

pub type Outcome = my_turn | called_away | canceled

// Stands in the queue until a new turn has begun for this ticket, or until `is_called_away`, which
// is tested whenever `notify` is woken.
pub fn wait(
  work: Work,
  ticket: Ticket,
  notify: tasks.Notify,
  is_called_away: nonblocking fn() -> Bool,
) -> Outcome {
  Turns.stand(work, ticket, notify)
  place = Place { work, ticket }
  if not notify.wait_until(() => Turns.is_first(work, ticket) or is_called_away()) {
    return :canceled
  }

  if not Turns.is_first(work, ticket) { return :called_away }
  if not let_others_run() { return :canceled }
  Turns.begin_turn(place.work)
  :my_turn
}

// The listener lets in only a few newcomers each time that it runs, so this goes on while they keep
// coming. Returns false if it's canceled.
fn let_others_run() -> Bool {
  deadline = Clock.monotonic() + max_pause
  loop {
    earlier = Turns.newcomer_count()
    if tasks.sleep(0s) is not :woke { return false }
    if Turns.newcomer_count() == earlier or Clock.monotonic() >= deadline { return true }
  }
}

// Counts the time that `action` takes toward the turn.
pub fn timed<R>(work: Work, action: nonblocking fn() -> R) -> R {
  began_at = Clock.monotonic()
  answer = action()
  Turns.charge(work, Clock.monotonic() - began_at)
  answer
}
