// Cleans up after the clients that have left. That can take a while, so one task does it for them
// all, a little at a time, and a connection's place is free as soon as it ends.
import shared_state
import tasks
import ./labs { LabId }
import ./outbox { max_waiting_reads }
import ./state { Broker }

const departed = tasks.Notify.new()

pub shared port Departures = Leavers { add, take_all }

// The laboratories whose connections have ended, but that are still in the broker's state.
pub type Leavers { labs: Set<LabId> = Set() }

pub fn new() -> Leavers { Leavers {} }

fn Leavers.add(edit self, lab: LabId) {
  @labs.add(lab)
  departed.wake_all()
}

fn Leavers.take_all(edit self) -> Set<LabId>? {
  if @labs.is_empty() { none } else { replace(edit @labs, Set()) }
}

// This runs until it's canceled.
pub fn clean_up() {
  tasks.workers(
    max_tasks: 1,
    () => departed.wait_for_item(() => Departures.take_all()),
    leavers => forget(leavers),
  )
}

fn forget(leavers: Set<LabId>) {
  // A change copies the row that it edits, so all of a sample's leavers go in one.
  for name in shared_state.read(Broker, state => state.labs.samples_of(leavers)) {
    if not tasks.yield_now() { return }
    shared_state.change(Broker, (state, _) => state.unsubscribe_all(leavers, name))
  }

  for group in in_groups(leavers) {
    if not tasks.yield_now() { return }
    shared_state.change(Broker, (state, _) => state.leave(group))
  }
}

// Freeing a full outbox takes milliseconds, so a group ends once it has that many reads waiting.
// Each group costs a look at every sample, so those with few reads go together.
fn in_groups(leavers: Set<LabId>) -> List<Set<LabId>> {
  var groups = List<Set<LabId>>(), group = Set<LabId>(), reads = 0
  for lab in leavers {
    group.add(lab)
    reads += shared_state.read(Broker, state => state.labs.backlog(lab).reads)
    if reads >= max_waiting_reads {
      groups.push(replace(edit group, Set()))
      reads = 0
    }
  }

  if not group.is_empty() { groups.push(group) }
  groups
}
