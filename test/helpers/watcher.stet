// Checks that clients aren't held up by what others do.
import tasks
import ./client { Client }

pub const max_wait = 333ms

// It's for tags of 8 letters, and matches no sample.
pub const unknown_read = "READ r NNNNNNNNGNNNNNNNN IIIIIIIIIIIIIIIII\n"

// What the client that's already connected keeps doing.
pub type Probe =
  | publishing
  | listing_unknowns  // This changes no count, and expects that no read is unknown.

// Runs `scene`, and panics if another client has to wait over a third of a second meanwhile,
// whether it's already connected or a newcomer.
pub fn with_watcher<E>(probe: Probe = :publishing, scene: fn() fails E) {
  tasks.cancel_when(
    () => {
      _ = tasks.sleep(500ms)
      scene()
      _ = tasks.sleep(500ms)
    },
    () => {
      _ = tasks.all(() => keep_probing(probe), keep_connecting) catch reason {
        if not tasks.is_canceled() { panic("a watcher's connection ended: {reason}") }
      }
    },
  )
}

fn keep_probing(probe: Probe) {
  var watcher = Client()
  while tasks.sleep(5ms) is :woke {
    expect_no_wait(() => match probe {
      :publishing => watcher.confirm(unknown_read)
      :listing_unknowns => watcher.ask("UNKNOWN", "OK 0")
    })
  }
}

fn keep_connecting() {
  while tasks.sleep(20ms) is :woke { expect_prompt_welcome() }
}

pub fn expect_prompt_welcome() {
  expect_no_wait(() => {
    var newcomer = Client()
    newcomer.confirm()
  })
}

pub fn expect_no_wait<E>(limit: Duration = max_wait, exchange: fn() fails E) {
  began_at = Clock.monotonic()
  exchange()
  pause = Clock.monotonic() - began_at
  if pause > limit { panic("a client was held up for {pause}") }
}
