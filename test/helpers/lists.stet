// Takes the replies to SAMPLES and UNKNOWN, and checks that they come whole.
import ./client { Client }
import ./watcher { expect_no_wait }

// Each of the list's lines begins with `word`.
pub fn expect_list(edit asker: Client, word: Str, size: Size) {
  asker.expect_line("OK {size}")
  expect_entries(edit asker, word, size)
}

fn expect_entries(edit asker: Client, word: Str, size: Size) {
  for _ in 0..size {
    if not asker.next_line().starts_with("{word} ") { panic("the list is broken up") }
  }
}

// The reads come in order, each within `read_wait`, and a list of unknown pairs comes anywhere
// among them. `nth_read` counts from 0.
pub fn expect_reads_and_list(
  edit lab: Client,
  read_count: Int,
  list_size: Size,
  read_wait: Duration,
  nth_read: fn(Int) -> Text,
) {
  var received = 0, has_list = false
  while received < read_count {
    expect_no_wait(read_wait, () => {
      line = lab.next_line()
      if line == nth_read(received) {
        received += 1
      } else if line == "OK {list_size}" and not has_list {
        expect_entries(edit lab, "UNKNOWN", list_size)
        has_list = true
      } else {
        panic("after {received} reads, the laboratory got {line.first_bytes(40)}")
      }
    })
  }

  if not has_list { expect_list(edit lab, "UNKNOWN", list_size) }
}
