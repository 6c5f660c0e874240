import ./model { Model }
import ./page_table { Page }
import ./protocol

fn new_migration(page_count: PageCount, batch_size: Int) -> Migration {
  Migration(page_count, Limits(4096, batch_size, 1 << 30), first_id: 1)
}

// Takes a batch, and returns its pages with their generations.
fn Migration.next(edit self, sender: Str = "ann") -> List<(Int, Int)> {
  batch = @next_batch(sender) else return []
  batch.copies.map(each => (each.page, each.generation))
}

fn Migration.accepts(edit self, change: LimitChange) -> Bool {
  @set_limit(change) catch _ { return false }
  true
}

test "every page goes out once, with its newest generation" {
  var migration = new_migration(3, batch_size: 2)
  expect migration.write(1, 4) == :already_dirty
  expect migration.write(1, 9) == :already_dirty
  expect migration.next() == [(0, 0), (1, 9)]
  expect migration.next() == [(2, 0)]
  expect migration.next() == []
}

test "no batch is handed out while too many are in flight" {
  var migration = new_migration(max_batches_in_flight + 1, batch_size: 1)
  for page in 0..max_batches_in_flight { expect migration.next() == [(page, 0)] }
  expect migration.next() == []
  expect migration.acknowledge(7, "ann") is :landed(_)
  expect migration.next() == [(max_batches_in_flight, 0)]
}

test "a page rewritten in flight waits for its acknowledgment, then goes out at its newest" {
  var migration = new_migration(2, batch_size: 2)
  expect migration.next() == [(0, 0), (1, 0)]
  expect migration.write(1, 3) == :dirtied
  expect migration.next() == []

  expect migration.acknowledge(1, "ann") is :landed(reported)
    and reported.requeued == [PageCopy { page: 1, generation: 3 }]
  expect migration.guest.pages[1].acknowledged == 0
  expect migration.write(1, 4) == :already_dirty
  expect migration.next() == [(1, 4)]
}

test "a repeated acknowledgment doesn't count for the page's next copy" {
  var migration = new_migration(1, batch_size: 1)
  expect migration.next() == [(0, 0)]
  expect migration.acknowledge(1, "ann") is :landed(_)
  expect migration.write(0, 1) == :dirtied
  expect migration.next() == [(0, 1)]

  expect migration.acknowledge(1, "ann") is :no_such_batch
  expect migration.guest.pages[0] == Page { latest: 1, acknowledged: 0, phase: :in_flight(2, 1) }
}

test "a page in flight can't be taken, even if it has been rewritten" {
  var migration = new_migration(2, batch_size: 1)
  if each(true, false) { _ = migration.next() } else { _ = migration.take_page("ann", 0) }
  expect migration.take_page("ann", 0) is :unavailable
  expect migration.write(0, 3) == :dirtied
  expect migration.take_page("bob", 0) is :unavailable

  expect migration.acknowledge(1, "ann") is :landed(_)
  expect migration.take_page("bob", 0) == :taken(Batch {
    id: 2,
    sender: "bob",
    copies: Frozen.of([PageCopy { page: 0, generation: 3 }]),
  })

  expect migration.next() == [(1, 0)]
  expect migration.next() == []
}

// These ranges are small so that steps often meet on one page or batch. Pages -1 and 4 don't exist.
type SomePage = Int where -1 <= it <= 4
type Few = Int where 0 <= it <= 6
type SomeBudget = Int where 0 <= it <= 41

table Sender  | label: Str {
  ann         | "ann"
  capital_ann | "Ann"
  anna        | "anna"
}

type Step =
  | write(SomePage, Few)
  | next(Sender)
  | take_page(Sender, SomePage)
  | ack(Few, Sender)
  | batch_size(Few)
  | byte_budget(SomeBudget)
  | tracker_breaks
  | resynced

test "a migration agrees with the model" (steps: List<Step>) {
  var migration = Migration(4, Limits(10, 3, 29), first_id: 0)
  var model = Model(4, page_size: 10, batch_size: 3, byte_budget: 29)
  for step in steps {
    match step {
      :write(page, generation) => expect (migration.write(page, generation) is :dirtied
          | :already_dirty)
        == model.write(page, generation)
      :next(sender) => expect migration.next(sender.label) == model.next(sender.label)
      :take_page(sender, page) => expect protocol.take_text(migration.take_page(sender.label, page))
        == model.take_page(sender.label, page)
      :ack(id, sender) => {
        already_queued = model.queue.size
        outcome = migration.acknowledge(id, sender.label)
        expect (outcome is :landed(_)) == model.ack(id, sender.label)
        if outcome is :landed(reported) {
          expect reported.requeued == model.queue[already_queued..].map(page => PageCopy {
            page,
            generation: model.latest[page],
          })
        }
      }
      :batch_size(pages) =>
        expect migration.accepts(:batch_size(pages)) == model.set_batch_size(pages)
      :byte_budget(bytes) =>
        expect migration.accepts(:byte_budget(bytes)) == model.set_byte_budget(bytes)
      :tracker_breaks => {
        migration.count_broken_tracker()
        model.break_tracker()
      }
      :resynced => {
        migration.mark_resynced()
        model.broken_trackers = 0
      }
    }

    progress = migration.progress()
    expect (progress.dirty, progress.in_flight, progress.done) == model.counts()
    expect progress.left == model.left()
    expect progress.copies_landed == model.copies_landed
    expect progress.broken_trackers == model.broken_trackers
    expect progress.is_complete == model.is_complete()
    for number, page in migration.guest.pages {
      expect page.latest == model.latest[number]
      expect page.acknowledged == model.destination[number]
    }
  }
}
