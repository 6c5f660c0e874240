fn guest(page_count: PageCount, batch_size: Int) -> Migration {
  Migration(page_count, Limits(4096, batch_size, 1 << 30), first_id: 1)
}

// Takes a batch, and returns its pages with their generations.
fn Migration.next(edit self) -> List<(Int, Int)> {
  batch = @take_batch("sender") else return []
  batch.copies.map(each => (each.page, each.generation))
}

test "every page goes out once, with its newest generation" {
  var migration = guest(3, batch_size: 2)
  expect migration.write(1, 4) == :recorded
  expect migration.write(1, 9) == :recorded
  expect migration.next() == [(0, 0), (1, 9)]
  expect migration.next() == [(2, 0)]
  expect migration.next() == []
}

test "no batch is handed out while too many are in flight" {
  var migration = guest(max_batches_in_flight + 1, batch_size: 1)
  for page in 0..max_batches_in_flight { expect migration.next() == [(page, 0)] }
  expect migration.next() == []
}
