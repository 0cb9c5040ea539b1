fn Outbox.add_text(edit self, text: Str) { @add(Frozen.of(copy text.bytes)) }

test "reads are taken in the order that they were added" {
  var outbox = Outbox()
  for text in ["a\n", "b\n", "c\n"] { outbox.add_text(text) }
  expect outbox.take_batch(2).bytes == "a\nb\n"
  outbox.add_text("d\n")
  expect outbox.take_batch(2).bytes == "c\nd\n"
  expect outbox.backlog().is_empty()
}

test "exactly 100,000 reads may wait" {
  var outbox = Outbox()
  for _ in 0..100_000 { outbox.add_text("a\n") }
  expect outbox.backlog() == Backlog { reads: 100_000, bytes: 200_000, is_cut_off: false }
  outbox.add_text("b\n")
  expect outbox.backlog() == Backlog { reads: 100_000, bytes: 200_000, is_cut_off: true }
}

test "exactly 16 MiB may wait, and making room doesn't undo a cut-off" {
  var outbox = Outbox()
  line = Frozen.of(List.filled(1 << 20, u8('A')))
  for _ in 0..16 { outbox.add(line) }
  expect outbox.take_batch(16).reads == 1
  outbox.add(line)
  expect outbox.backlog() == Backlog { reads: 16, bytes: 16 << 20, is_cut_off: false }

  outbox.add_text("\n")
  expect outbox.take_batch(16).reads == 1
  outbox.add_text("\n")
  expect outbox.backlog() == Backlog { reads: 15, bytes: 15 << 20, is_cut_off: true }
}

test "an outbox is half full at 50,000 reads, or at 8 MiB" {
  (count, size) = each((50_000, 1), (8, 1 << 20))
  var outbox = Outbox()
  line = Frozen.of(List.filled(size, u8('A')))
  for _ in 1..count { outbox.add(line) }
  expect not outbox.backlog().is_half_full()
  outbox.add(line)
  expect outbox.backlog().is_half_full()
}
