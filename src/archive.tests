fn Archive.add_read(edit self, name: Name, size: Size, errors: Errors = 0) -> Size {
  @add(name, Delivery { errors, line: Frozen.of(List.filled(size - 1, u8('A')) + ['\n']) })
}

// The numbers after the first of these are kept, up to the second.
fn Archive.range(self, name: Name) -> (Size, Size) {
  (@newest_dropped(name, max_errors), @newest(name))
}

test "each sample's reads are numbered from 1, whether or not they're kept" {
  var archive = Archive(each(0, 1, 1_000))
  names: List<Name> = ["oak", "elm", "oak", "oak", "elm"]
  var numbers = List<Size>()
  for name in names { numbers.push(archive.add_read(name, 31)) }
  expect numbers == [1, 1, 2, 3, 2] and archive.newest("ash") == 0
}

test "a read is kept while it and all later ones fit" {
  (keep_bytes, oak, elm) =
    each((0, 3, 1), (30, 3, 1), (31, 2, 1), (92, 2, 0), (93, 1, 0), (124, 0, 0))
  var archive = Archive(keep_bytes)
  names: List<Name> = ["oak", "oak", "elm", "oak"]
  for name in names { _ = archive.add_read(name, 31) }
  expect archive.range("oak") == (oak, 3) and archive.range("elm") == (elm, 1)
}

test "a read that's too large to keep leaves nothing kept" {
  var archive = Archive(100)
  _ = archive.add_read("oak", 31)
  _ = archive.add_read("elm", 101)
  _ = archive.add_read("oak", 31)
  expect archive.range("oak") == (1, 2) and archive.range("elm") == (1, 1)
}

test "a removed sample's reads still take room, and aren't its successor's" {
  var archive = Archive(93)
  names: List<Name> = ["elm", "oak", "oak"]
  for name in names { _ = archive.add_read(name, 31) }
  archive.forget("oak")
  expect archive.range("oak") == (0, 0) and archive.store?.names.size() == 1

  for _ in 0..3 { _ = archive.add_read("oak", 31) }
  expect archive.range("oak") == (0, 3) and archive.range("elm") == (1, 1)
}
