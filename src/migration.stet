// One guest's migration: its pages, and the batches that carry them.
import ./limits { LimitChange, Limits }
import ./page_table { BatchId, Generation, PageCopy, PageCount, PageTable, WriteOutcome }

// This bounds the memory that senders can tie up by never acknowledging.
pub const max_batches_in_flight = 10_000

pub data Batch { id: BatchId, sender: Text, copies: List<PageCopy> }

pub type Migration {
  pub readonly limits: Limits,
  pub readonly guest: PageTable,
  pub readonly batches: Map<BatchId, Batch> = Map(),  // those in flight
  next_id: BatchId,
}

pub fn Migration.new(page_count: PageCount, limits: Limits, first_id: BatchId) -> Migration {
  Migration { limits, guest: PageTable(page_count), next_id: first_id }
}

// Batches that are already in flight stay as they are.
pub fn Migration.set_limit(edit self, change: LimitChange) { @limits = @limits.changed(change) }

pub fn Migration.write(edit self, number: Int, generation: Generation) -> WriteOutcome {
  @guest.write(number, generation)
}

pub fn Migration.has_batch_ready(self) -> Bool {
  not @guest.queue.is_empty() and @batches.size < max_batches_in_flight
}

// Puts as many dirty pages in flight as the limits allow, each at its latest generation.
pub fn Migration.take_batch(edit self, sender: Str) -> Batch? {
  if not @has_batch_ready() { return none }
  id = @next_id
  @next_id += 1
  batch = Batch { id, sender, copies: send_pages(edit @guest, id, @limits.pages_per_batch()) }
  @batches[id] = batch
  batch
}

fn send_pages(edit guest: PageTable, id: BatchId, limit: Size) -> List<PageCopy> {
  var copies = List<PageCopy>()
  while copies.size < limit { copies.push(guest.send_next(id) else break) }
  copies
}

// `requeued` has the batch's pages that were rewritten in flight, with their new generations.
pub data Acknowledgment { batch: Batch, requeued: List<PageCopy> }

// Records that a batch has landed. Returns none if no such batch is in flight.
pub fn Migration.acknowledge(edit self, id: BatchId) -> Acknowledgment? {
  batch = try @batches.swap_remove(id)
  requeued = land_pages(edit @guest, batch)
  Acknowledgment { batch, requeued }
}

// Returns the pages that were queued again.
fn land_pages(edit guest: PageTable, batch: Batch) -> List<PageCopy> {
  var requeued = List<PageCopy>()
  for sent in batch.copies {
    if guest.land(sent) is some(generation) {
      requeued.push(PageCopy { page: sent.page, generation })
    }
  }

  requeued
}

// Each page counts once. One that has been rewritten in flight is still in flight.
pub data Progress { dirty: Int, in_flight: Int, done: Int, is_complete: Bool }

pub fn Migration.progress(self) -> Progress {
  dirty = @guest.queue.size
  Progress {
    dirty,
    in_flight: @guest.in_flight,
    done: @guest.pages.size - dirty - @guest.in_flight,
    is_complete: dirty == 0 and @batches.is_empty(),
  }
}
