// One guest's migration: its pages, and the batches that carry them.
import ./limits { LimitChange, Limits, max_batch_size, was_applied }
import ./page_queue { PageCount }
import ./page_table {
  BatchId, Generation, Page, PageCopy, PageTable, WriteOutcome, is_in_flight, never_goes_back,
  records_write, sends_page,
}

// This bounds the memory that senders can tie up by never acknowledging.
pub const max_batches_in_flight = 10_000

pub type BatchCount = Int where 0 <= it <= max_batches_in_flight

// The copies are shared, so that a sender's connection needs no memory for them.
pub data Batch { id: BatchId, sender: Text, copies: Frozen<List<PageCopy>> }

pub type Migration {
  pub readonly limits: Limits,
  pub readonly guest: PageTable,
  pub readonly batches: Map<BatchId, Batch> = Map(),  // those in flight
  pub readonly broken_trackers: Int = 0,              // since the last resync
  pub readonly late_writes: Int = 0,
  next_id: BatchId,
}
  claim @broken_trackers >= 0 and @late_writes >= 0
  claim @batches.size <= max_batches_in_flight
  claim every id, batch in @batches {
    batch.id == id and id < @next_id and 0 < batch.copies.size <= max_batch_size
  }

  // The batches and the pages agree on what's in flight.
  claim every id, batch in @batches { are_in_flight(@guest.pages, batch.copies, id) }
  claim every number, page in @guest.pages {
    if page.phase is :in_flight(id, _) {
      @batches.get(id) is some(batch) and has_page(batch.copies, number)
    }
  }

  claim every method { moves_forward(old self, self) }
  claim every method except [set_limit] { @limits == old @limits }
  claim every method except [acknowledge] { keeps_flights(old self, self) }
  claim every method except [count_broken_tracker, mark_resynced] {
    @broken_trackers == old @broken_trackers
  }
  claim every method except [write_late] { @late_writes == old @late_writes }

// No generation goes back, and no id is used again, so a repeated acknowledgment can't count for a
// later batch.
pub spec fn moves_forward(before: Migration, after: Migration) -> Bool {
  never_goes_back(before.guest.pages, after.guest.pages) and every id: BatchId {
    if before.is_spent(id) { after.is_spent(id) }
  }
}

spec fn Migration.is_spent(self, id: BatchId) -> Bool { id < @next_id and not @batches.has(id) }

// No flight has ended or changed, and no page's acknowledged generation has moved.
pub spec fn keeps_flights(before: Migration, after: Migration) -> Bool {
  (every id, batch in before.batches { after.batches.get(id) == batch })
    and after.guest.copies_landed == before.guest.copies_landed
    and every number, was in before.guest.pages {
      after.guest.pages.get(number) is some(page)
        and page.acknowledged == was.acknowledged
        and (was.phase is not :in_flight(_, _) or page.phase == was.phase)
    }
}

spec fn keeps_other_batches(before: Migration, after: Migration, id: BatchId) -> Bool {
  every other: BatchId {
    other == id or after.batches.get(other) == before.batches.get(other)
  }
}

spec fn has_page(copies: [PageCopy], number: Int) -> Bool {
  any sent in copies { sent.page == number }
}

spec fn page_numbers(copies: [PageCopy]) -> [Int] { copies.map(sent => sent.page) }

// The copies are of different pages, and all are in flight in this batch.
spec fn are_in_flight(pages: [Page], copies: [PageCopy], id: BatchId) -> Bool {
  (every sent in copies { is_in_flight(pages, sent, id) }) and every i in 0..copies.size {
    every j in 0..i { copies[i].page != copies[j].page }
  }
}

pub proof fn no_page_is_in_two_batches(migration: Migration) {
  claim every id, batch in migration.batches {
    every other_id, other in migration.batches {
      every sent in batch.copies { id == other_id or not has_page(other.copies, sent.page) }
    }
  }
}

pub proof fn no_write_is_forgotten(migration: Migration) {
  claim every number, page in migration.guest.pages {
    page.acknowledged == page.latest
      or migration.guest.queue.has(number)
      or any _, batch in migration.batches { has_page(batch.copies, number) }
  }
}

pub fn Migration.new(page_count: PageCount, limits: Limits, first_id: BatchId) -> Migration {
  claim result.limits == limits and result.batches.is_empty()
  claim result.guest.pages.size == page_count
  claim result.late_writes == 0 and result.guest.copies_landed == 0
  claim every page in result.guest.pages { page == Page {} }

  Migration { limits, guest: PageTable(page_count), next_id: first_id }
}

// A limit that can work is put in force, and nothing else changes, even the batches in flight.
pub spec fn sets_limit(before: Migration, after: Migration, change: LimitChange) -> Bool {
  if not before.limits.accepts(change) { return identical(after, before) }
  was_applied(before.limits, after.limits, change)
    and identical(after.guest, before.guest)
    and identical(after.batches, before.batches)
}

pub fn Migration.set_limit(edit self, change: LimitChange) {
  claim succeeds == (old @limits).accepts(change)
  claim sets_limit(old self, self, change)

  @limits = @limits.changed(change)
}

pub fn Migration.write(edit self, number: Int, generation: Generation) -> WriteOutcome {
  claim records_write(old @guest, @guest, number, generation, result)
  claim @batches == old @batches

  @guest.write(number, generation)
}

// A write that would have been recorded is counted, and nothing else changes.
pub spec fn refuses_write(
  before: Migration,
  after: Migration,
  number: Int,
  generation: Generation,
  outcome: WriteOutcome,
) -> Bool {
  was = before.guest.pages.get(number)
    else return outcome is :no_such_page and identical(after, before)
  if generation <= was.latest {
    return outcome == :stale(was.latest) and identical(after, before)
  }

  outcome is :late
    and after.late_writes == before.late_writes + 1
    and identical(after, Migration { ..before, late_writes: after.late_writes })
}

// Counts a write that came after the switch, unless it would have been refused anyway.
pub fn Migration.write_late(edit self, number: Int, generation: Generation) -> WriteOutcome {
  claim refuses_write(old self, self, number, generation, result)

  page = @guest.pages.get(number) else return :no_such_page
  if generation <= page.latest { return :stale(page.latest) }
  @late_writes += 1
  :late
}

pub spec fn Migration.can_send(self) -> Bool {
  @batches.size < max_batches_in_flight and any page in @guest.pages { page.phase is :dirty }
}

pub fn Migration.has_batch_ready(self) -> Bool {
  claim result == @can_send()

  not @guest.queue.is_empty() and @batches.size < max_batches_in_flight
}

// A batch is made whenever one can be, within the limits that were in force.
pub spec fn hands_out(before: Migration, after: Migration, sender: Str, taken: Batch?) -> Bool {
  batch = taken else return not before.can_send() and identical(after, before)
  before.can_send()
    and batch.sender == sender
    and not before.batches.has(batch.id)
    and after.batches.get(batch.id) == batch
    and keeps_other_batches(before, after, batch.id)
    and 0 < batch.copies.size <= before.limits.batch_size
    and batch.copies.size * before.limits.page_size <= before.limits.byte_budget
    and were_sent(before.guest.pages, after.guest.pages, batch.copies, batch.id)
    // Pages leave from the front of the queue, and one is left behind only if it wouldn't fit.
    and before.guest.queued() == page_numbers(batch.copies) + after.guest.queued()
    and (after.guest.queue.is_empty() or not before.limits.allows(batch.copies.size + 1))
}

// Puts as many dirty pages in flight as the limits allow, each at its latest generation.
pub fn Migration.next_batch(edit self, sender: Str) -> Batch? {
  claim hands_out(old self, self, sender, result)

  if not @has_batch_ready() { return none }
  copies = send_pages(edit @guest, @next_id, @limits.pages_per_batch())
  record_batch(edit @batches, edit @next_id, sender, copies)
}

// Makes a batch of copies that have been put in flight under `next_id`, and uses that id up.
fn record_batch(
  edit batches: Map<BatchId, Batch>,
  edit next_id: BatchId,
  sender: Str,
  take copies: List<PageCopy>,
) -> Batch {
  batch = Batch { id: next_id, sender, copies: Frozen.of(copies) }
  batches[next_id] = batch
  next_id += 1
  batch
}

// The copies are the latest generations of pages that were dirty, and only those pages have
// changed.
spec fn were_sent(before: [Page], after: [Page], copies: [PageCopy], id: BatchId) -> Bool {
  after.size == before.size
    and are_in_flight(after, copies, id)
    and (every sent in copies {
      before[sent.page].phase is :dirty and sent.generation == before[sent.page].latest
    })
    and every number, was in before {
      after[number]
        == if has_page(copies, number) {
          Page { ..was, phase: :in_flight(id, was.latest) }
        } else {
          was
        }
    }
}

fn send_pages(edit guest: PageTable, id: BatchId, limit: Size) -> List<PageCopy> {
  claim result.size == min(limit, old guest.queue.size)
  claim (old guest).queued() == page_numbers(result) + guest.queued()
  claim were_sent(old guest.pages, guest.pages, result, id)
  claim guest.copies_landed == old guest.copies_landed

  var copies = List<PageCopy>()
  while copies.size < limit {
    invariant were_sent(old guest.pages, guest.pages, copies, id)

    copies.push(guest.send_next(id) else break)
  }

  copies
}

// A page is `unavailable` while it's in flight, or too many batches are. It's the hub that answers
// `finished`, after the switch.
pub type TakeOutcome = taken(Batch) | done(Generation) | unavailable | no_such_page | finished

// The page goes out alone, at its latest generation, if it needs a copy and can have one. Otherwise
// nothing changes.
pub spec fn hands_out_page(
  before: Migration,
  after: Migration,
  sender: Str,
  number: Int,
  outcome: TakeOutcome,
) -> Bool {
  was = before.guest.pages.get(number)
    else return outcome is :no_such_page and identical(after, before)
  if was.acknowledged == was.latest {
    return outcome == :done(was.latest) and identical(after, before)
  }

  if before.batches.size >= max_batches_in_flight or before.is_carrying(number) {
    return outcome is :unavailable and identical(after, before)
  }

  outcome is :taken(batch)
    and batch.id == before.next_id
    and batch.sender == sender
    and batch.copies == [PageCopy { page: number, generation: was.latest }]
    and before.limits.allows(batch.copies.size)
    and not before.batches.has(batch.id)
    and after.batches.get(batch.id) == batch
    and keeps_other_batches(before, after, batch.id)
    and sends_page(before.guest, after.guest, number, batch.id)
}

spec fn Migration.is_carrying(self, number: Int) -> Bool {
  any _, batch in @batches { has_page(batch.copies, number) }
}

// Puts one page in flight, ahead of the queue.
pub fn Migration.take_page(edit self, sender: Str, number: Int) -> TakeOutcome {
  claim hands_out_page(old self, self, sender, number, result)

  page = @guest.pages.get(number) else return :no_such_page
  match page.phase {
    :done => :done(page.latest)

    // With a second copy on its way, the older one could land last.
    :in_flight(_, _) => :unavailable
    :dirty if @batches.size >= max_batches_in_flight => :unavailable
    :dirty => {
      sent = @guest.send(number, @next_id)
      :taken(record_batch(edit @batches, edit @next_id, sender, [sent]))
    }
  }
}

// `requeued` has the batch's pages that were rewritten in flight, with their new generations.
pub data Acknowledgment { batch: Batch, requeued: List<PageCopy> }

pub type AckOutcome = landed(Acknowledgment) | held_by(sender: Text) | no_such_batch

// The batch that this sender held has landed, and the pages that are reported as requeued are those
// that were rewritten, and those that joined the queue. Any other id or name changes nothing.
pub spec fn acknowledges(
  before: Migration,
  after: Migration,
  id: BatchId,
  sender: Str,
  outcome: AckOutcome,
) -> Bool {
  batch = before.batches.get(id) else return outcome is :no_such_batch and identical(after, before)
  if batch.sender != sender {
    return outcome == :held_by(batch.sender) and identical(after, before)
  }

  outcome is :landed(reported)
    and reported.batch == batch
    and after.is_spent(id)
    and keeps_other_batches(before, after, id)
    and have_landed(before.guest.pages, after.guest.pages, reported.batch.copies)
    and after.guest.copies_landed == before.guest.copies_landed + batch.copies.size
    and reported.requeued == rewritten(before.guest.pages, reported.batch.copies)
    and after.guest.queued() == before.guest.queued() + page_numbers(reported.requeued)
}

// Records that a batch has landed, if `sender` is the name that took it.
pub fn Migration.acknowledge(edit self, id: BatchId, sender: Str) -> AckOutcome {
  claim acknowledges(old self, self, id, sender, result)

  // Whatever is asked, no other sender's batch leaves flight.
  claim every held_id, held in old @batches {
    if held_id != id or held.sender != sender { @batches.get(held_id) == held }
  }

  if @batches.get(id) is some(held) and held.sender != sender { return :held_by(held.sender) }
  batch = @batches.swap_remove(id) else return :no_such_batch
  requeued = land_pages(edit @guest, batch)
  :landed(Acknowledgment { batch, requeued })
}

// The copies' generations are now acknowledged, and only their pages have changed.
spec fn have_landed(before: [Page], after: [Page], copies: [PageCopy]) -> Bool {
  after.size == before.size
    and (every sent in copies {
      0 <= sent.page < before.size
        and after[sent.page] == before[sent.page].after_landing(sent.generation)
    })
    and every number, was in before { has_page(copies, number) or after[number] == was }
}

// The pages that have been rewritten since these copies were made, at their latest generations.
spec fn rewritten(pages: [Page], copies: [PageCopy]) -> [PageCopy] {
  copies.filter_map(sent => PageCopy {
    page: sent.page,
    generation: try (try pages.get(sent.page)).newer_than(sent.generation),
  })
}

// Returns the pages that were queued again.
fn land_pages(edit guest: PageTable, batch: Batch) -> List<PageCopy> {
  proved require are_in_flight(guest.pages, batch.copies, batch.id)
  claim have_landed(old guest.pages, guest.pages, batch.copies)
  claim result == rewritten(old guest.pages, batch.copies)
  claim guest.copies_landed == old guest.copies_landed + batch.copies.size
  claim guest.queued() == (old guest).queued() + page_numbers(result)

  var requeued = List<PageCopy>()
  for at, sent in batch.copies {
    // A batch has no page twice, so the rest are still in flight.
    invariant have_landed(old guest.pages, guest.pages, batch.copies[..at])

    // Only the pages that have landed so far can have been requeued.
    invariant requeued == rewritten(old guest.pages, batch.copies[..at])

    if guest.land(sent) is some(generation) {
      requeued.push(PageCopy { page: sent.page, generation })
    }
  }

  requeued
}

// The count is now `count`, and no page, batch or limit has changed.
pub spec fn sets_broken_trackers(before: Migration, after: Migration, count: Int) -> Bool {
  identical(after, Migration { ..before, broken_trackers: count })
}

// Records that a tracker may have sent writes that never arrived.
pub fn Migration.count_broken_tracker(edit self) {
  claim sets_broken_trackers(old self, self, old @broken_trackers + 1)

  @broken_trackers += 1
}

// Records that every unanswered write has been sent again.
pub fn Migration.mark_resynced(edit self) {
  claim sets_broken_trackers(old self, self, 0)

  @broken_trackers = 0
}

// Each page counts once. One that has been rewritten in flight is still in flight.
pub data Progress {
  dirty: Int,
  in_flight: Int,
  done: Int,
  left: Int,  // the copies still to be acknowledged, if nothing more is written
  copies_landed: Size,
  broken_trackers: Int,
  late_writes: Int,
  is_complete: Bool,
}

// Whether it's time to pause the guest, for an operator who will wait for `most` more copies.
pub fn Progress.is_ready(self, most: Int) -> Bool { @left <= most and @broken_trackers == 0 }

// The destination has the latest generation of every page, and no other copy is on its way.
pub spec fn Migration.is_copied(self) -> Bool {
  @batches.is_empty() and every page in @guest.pages { page.acknowledged == page.latest }
}

pub spec fn Migration.is_complete(self) -> Bool {
  @is_copied() and @broken_trackers == 0 and @late_writes == 0
}

pub spec fn Progress.describes(self, migration: Migration) -> Bool {
  pages = migration.guest.pages
  @is_complete == migration.is_complete()
    and @copies_landed == migration.guest.copies_landed
    and @broken_trackers == migration.broken_trackers
    and @late_writes == migration.late_writes
    and @dirty == pages.count(page => page.phase is :dirty)
    and @in_flight == pages.count(page => page.phase is :in_flight(_, _))
    and @done == pages.count(page => page.acknowledged == page.latest)
    and @left == @dirty + @in_flight + pages.count(page => page.is_rewritten_in_flight())
}

pub fn Migration.progress(self) -> Progress {
  claim result.describes(self)

  dirty = @guest.queue.size
  Progress {
    dirty,
    in_flight: @guest.in_flight,
    done: @guest.pages.size - dirty - @guest.in_flight,
    left: dirty + @guest.in_flight + @guest.rewritten_in_flight,
    copies_landed: @guest.copies_landed,
    broken_trackers: @broken_trackers,
    late_writes: @late_writes,
    is_complete: dirty == 0 and @batches.is_empty() and @broken_trackers == 0 and @late_writes == 0,
  }
}
