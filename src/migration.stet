// One guest's migration: its pages, and the batches that carry them.
import ./limits { LimitChange, Limits, was_applied }
import ./page_table {
  BatchId, Generation, Page, PageCopy, PageCount, PageTable, WriteOutcome, is_in_flight,
  never_goes_back,
}

// This bounds the memory that senders can tie up by never acknowledging.
pub const max_batches_in_flight = 10_000

pub data Batch { id: BatchId, sender: Text, copies: List<PageCopy> }

pub type Migration {
  pub readonly limits: Limits,
  pub readonly guest: PageTable,
  pub readonly batches: Map<BatchId, Batch> = Map(),  // those in flight
  next_id: BatchId,
}
  claim every id, batch in @batches { batch.id == id and id < @next_id and batch.copies.size > 0 }

  // The batches and the pages agree on what's in flight.
  claim every id, batch in @batches { are_in_flight(@guest.pages, batch.copies, id) }
  claim every number, page in @guest.pages {
    if page.phase is :in_flight(id, _) {
      @batches.get(id) is some(batch) and has_page(batch.copies, number)
    }
  }

  claim every method { moves_forward(old self, self) }
  claim every method except [set_limit] { @limits == old @limits }
  claim every method except [acknowledge] { keeps_flights(old self, self) }

// No generation goes back, and no id is used again, so a repeated acknowledgment can't count for a
// later batch.
pub spec fn moves_forward(before: Migration, after: Migration) -> Bool {
  never_goes_back(before.guest.pages, after.guest.pages) and every id: BatchId {
    if before.is_spent(id) { after.is_spent(id) }
  }
}

spec fn Migration.is_spent(self, id: BatchId) -> Bool { id < @next_id and not @batches.has(id) }

// No flight has ended or changed, and no page's acknowledged generation has moved.
pub spec fn keeps_flights(before: Migration, after: Migration) -> Bool {
  (every id, batch in before.batches { after.batches.get(id) == batch })
    and every number, was in before.guest.pages {
      after.guest.pages.get(number) is some(page)
        and page.acknowledged == was.acknowledged
        and (was.phase is not :in_flight(_, _) or page.phase == was.phase)
    }
}

spec fn keeps_other_batches(before: Migration, after: Migration, id: BatchId) -> Bool {
  every other: BatchId {
    other == id or after.batches.get(other) == before.batches.get(other)
  }
}

spec fn has_page(copies: [PageCopy], number: Int) -> Bool {
  any sent in copies { sent.page == number }
}

spec fn page_numbers(copies: [PageCopy]) -> [Int] { copies.map(sent => sent.page) }

// The copies are of different pages, and all are in flight in this batch.
spec fn are_in_flight(pages: [Page], copies: [PageCopy], id: BatchId) -> Bool {
  (every sent in copies { is_in_flight(pages, sent, id) }) and every i in 0..copies.size {
    every j in 0..i { copies[i].page != copies[j].page }
  }
}

pub proof fn no_page_is_in_two_batches(migration: Migration) {
  claim every id, batch in migration.batches {
    every other_id, other in migration.batches {
      every sent in batch.copies { id == other_id or not has_page(other.copies, sent.page) }
    }
  }
}

pub proof fn no_write_is_forgotten(migration: Migration) {
  claim every number, page in migration.guest.pages {
    page.acknowledged == page.latest
      or migration.guest.queue.has(number)
      or any _, batch in migration.batches { has_page(batch.copies, number) }
  }
}

pub fn Migration.new(page_count: PageCount, limits: Limits, first_id: BatchId) -> Migration {
  claim result.limits == limits and result.batches.is_empty()
  claim result.guest.pages.size == page_count
  claim every page in result.guest.pages { page == Page {} }

  Migration { limits, guest: PageTable(page_count), next_id: first_id }
}

// Batches that are already in flight stay as they are.
pub fn Migration.set_limit(edit self, change: LimitChange) {
  claim succeeds == (old @limits).accepts(change)
  claim if succeeds { was_applied(old @limits, @limits, change) } else { @limits == old @limits }
  claim identical(self, Migration { ..old self, limits: @limits })

  @limits = @limits.changed(change)
}

pub fn Migration.write(edit self, number: Int, generation: Generation) -> WriteOutcome {
  claim (result is :dirtied | :already_dirty)
    == ((old @guest.pages).get(number) is some(was) and generation > was.latest)
  claim if result is :dirtied | :already_dirty { @guest.pages[number].latest == generation }

  @guest.write(number, generation)
}

pub fn Migration.has_batch_ready(self) -> Bool {
  not @guest.queue.is_empty() and @batches.size < max_batches_in_flight
}

// Puts as many dirty pages in flight as the limits allow, each at its latest generation.
pub fn Migration.take_batch(edit self, sender: Str) -> Batch? {
  claim (result is none)
    == (old @guest.queue.size == 0 or old @batches.size >= max_batches_in_flight)
  claim if result is some(batch) {
    @batches.get(batch.id) == batch
      and batch.sender == sender
      and not (old @batches).has(batch.id)
      and keeps_other_batches(old self, self, batch.id)
      and 0 < batch.copies.size <= old @limits.batch_size
      and batch.copies.size * old @limits.page_size <= old @limits.byte_budget
      and were_sent(old @guest.pages, @guest.pages, batch.copies, batch.id)
  }

  // Pages leave from the front of the queue, and one is left behind only if it wouldn't fit.
  claim if result is some(batch) {
    (old @guest).queued() == page_numbers(batch.copies) + @guest.queued()
      and (@guest.queue.is_empty() or not (old @limits).allows(batch.copies.size + 1))
  } else {
    identical(self, old self)
  }

  if not @has_batch_ready() { return none }
  id = @next_id
  @next_id += 1
  batch = Batch { id, sender, copies: send_pages(edit @guest, id, @limits.pages_per_batch()) }
  @batches[id] = batch
  batch
}

// The copies are the latest generations of pages that were dirty, and only those pages have
// changed.
spec fn were_sent(before: [Page], after: [Page], copies: [PageCopy], id: BatchId) -> Bool {
  after.size == before.size
    and are_in_flight(after, copies, id)
    and (every sent in copies {
      before[sent.page].phase is :dirty and sent.generation == before[sent.page].latest
    })
    and every number, was in before {
      after[number]
        == if has_page(copies, number) {
          Page { ..was, phase: :in_flight(id, was.latest) }
        } else {
          was
        }
    }
}

fn send_pages(edit guest: PageTable, id: BatchId, limit: Size) -> List<PageCopy> {
  claim result.size == min(limit, old guest.queue.size)
  claim (old guest).queued() == page_numbers(result) + guest.queued()
  claim were_sent(old guest.pages, guest.pages, result, id)

  var copies = List<PageCopy>()
  while copies.size < limit {
    invariant copies.size <= limit and copies.size + guest.queue.size == old guest.queue.size
    invariant (old guest).queued() == page_numbers(copies) + guest.queued()
    invariant were_sent(old guest.pages, guest.pages, copies, id)

    copies.push(guest.send_next(id) else break)
  }

  copies
}

// `requeued` has the batch's pages that were rewritten in flight, with their new generations.
pub data Acknowledgment { batch: Batch, requeued: List<PageCopy> }

// Records that a batch has landed. Returns none if no such batch is in flight.
pub fn Migration.acknowledge(edit self, id: BatchId) -> Acknowledgment? {
  claim (result is none) == not (old @batches).has(id)
  claim not @batches.has(id)
  claim if (old @batches).get(id) is some(batch) {
    have_landed(old @guest.pages, @guest.pages, batch.copies)
  } else {
    identical(self, old self)
  }

  claim if result is some(reported) {
    (old @batches).get(id) == reported.batch
      and @is_spent(id)
      and keeps_other_batches(old self, self, id)
      and reported.requeued == rewritten(old @guest.pages, reported.batch.copies)
      and @guest.queued() == (old @guest).queued() + page_numbers(reported.requeued)
  }

  batch = try @batches.swap_remove(id)
  requeued = land_pages(edit @guest, batch)
  Acknowledgment { batch, requeued }
}

// The copies' generations are now acknowledged, and only their pages have changed.
spec fn have_landed(before: [Page], after: [Page], copies: [PageCopy]) -> Bool {
  after.size == before.size
    and (every sent in copies {
      0 <= sent.page < before.size
        and after[sent.page] == before[sent.page].after_landing(sent.generation)
    })
    and every number, was in before { has_page(copies, number) or after[number] == was }
}

// The pages that have been rewritten since these copies were made, at their latest generations.
spec fn rewritten(pages: [Page], copies: [PageCopy]) -> [PageCopy] {
  copies.filter_map(sent => PageCopy {
    page: sent.page,
    generation: try (try pages.get(sent.page)).newer_than(sent.generation),
  })
}

// Returns the pages that were queued again.
fn land_pages(edit guest: PageTable, batch: Batch) -> List<PageCopy> {
  proved require are_in_flight(guest.pages, batch.copies, batch.id)
  claim have_landed(old guest.pages, guest.pages, batch.copies)
  claim result == rewritten(old guest.pages, batch.copies)
  claim guest.queued() == (old guest).queued() + page_numbers(result)

  var requeued = List<PageCopy>()
  for at, sent in batch.copies {
    // A batch has no page twice, so the rest are still in flight.
    invariant have_landed(old guest.pages, guest.pages, batch.copies[..at])
    invariant requeued == rewritten(old guest.pages, batch.copies[..at])
    invariant guest.queued() == (old guest).queued() + page_numbers(requeued)

    if guest.land(sent) is some(generation) {
      requeued.push(PageCopy { page: sent.page, generation })
    }
  }

  requeued
}

// Each page counts once. One that has been rewritten in flight is still in flight.
pub data Progress { dirty: Int, in_flight: Int, done: Int, is_complete: Bool }

pub fn Migration.progress(self) -> Progress {
  claim result.is_complete
    == (@batches.is_empty() and every page in @guest.pages { page.acknowledged == page.latest })
  claim result.dirty == @guest.pages.count(page => page.phase is :dirty)
  claim result.in_flight == @guest.pages.count(page => page.phase is :in_flight(_, _))
  claim result.done == @guest.pages.count(page => page.acknowledged == page.latest)

  dirty = @guest.queue.size
  Progress {
    dirty,
    in_flight: @guest.in_flight,
    done: @guest.pages.size - dirty - @guest.in_flight,
    is_complete: dirty == 0 and @batches.is_empty(),
  }
}
