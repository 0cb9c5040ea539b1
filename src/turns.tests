with Turns = new()

const woken = tasks.Notify.new()

test "a turn is over once its own kind of work adds up to it" {
  Turns.charge(:replaying, 4ms)
  Turns.charge(:resuming, 4ms)
  expect not Turns.is_over(:replaying)
  Turns.charge(:replaying, 1ms)
  expect Turns.is_over(:replaying) and not Turns.is_over(:listing_samples)

  expect wait(:replaying, Turns.take_ticket(), woken, () => false) is :my_turn
  expect not Turns.is_over(:replaying) and Turns.is_over(:resuming)
}

test "a client that steps out of the queue comes back ahead of later tickets, but not of the first" {
  tickets = List.filled_by(4, _ => Turns.take_ticket())
  for ticket in tickets[..3] { Turns.stand(:resuming, ticket, woken) }
  Turns.step_out(:resuming, tickets[0])
  for at in [3, 0] { Turns.stand(:resuming, tickets[at], woken) }
  for at in [1, 0, 2, 3] {
    expect Turns.is_first(:resuming, tickets[at])
    Turns.step_out(:resuming, tickets[at])
  }

  expect not Turns.has_queue(:resuming)
}

// How a client in the queue behaves. One that's called away stays away for an hour.
type Habit = patient | called_away | canceled
type Habits = List<Habit> where it.size <= 6

test "whoever leaves the queue, those who stay each get a turn without waiting for them" (
  habits: Habits,
) {
  simulate(only: [], () => tasks.each_index(habits.size, client => {
    (ticket, notify, began_at) = (Turns.take_ticket(), woken.derive(client), Clock.monotonic())
    match habits[client] {
      :patient => {
        expect wait(:resuming, ticket, notify, () => false) is :my_turn
        expect Clock.monotonic() - began_at < 1m
      }
      :called_away => if wait(:resuming, ticket, notify, () => true) is :called_away {
        _ = tasks.sleep(1h)
        expect wait(:resuming, ticket, notify, () => false) is :my_turn
      }
      :canceled => {
        _ = tasks.limit_waits(0s, () => wait(:resuming, ticket, notify, () => false))
      }
    }
  }))

  expect not Turns.has_queue(:resuming)
}
