// The state of one guest's migration, and the rules for changing it.
import ./limits { LimitChange, Limits }

pub const max_pages = 1 << 26

// This bounds the memory that senders can tie up by never acknowledging.
pub const max_batches_in_flight = 10_000

pub type PageCount = Int where 1 <= it <= max_pages
pub type Generation = Int where it >= 0
pub type BatchId = Int

pub type Phase = dirty | in_flight(batch: BatchId, generation: Generation) | done

// Generation 0 is what a page holds before the guest's first reported write.
pub data Page { latest: Generation = 0, acknowledged: Generation? = none, phase: Phase = :dirty }

pub data PageCopy { page: Int, generation: Generation }
pub data Batch { id: BatchId, sender: Text, copies: List<PageCopy> }

pub type Migration {
  pub readonly limits: Limits,
  pub readonly pages: List<Page>,
  pub readonly batches: Map<BatchId, Batch> = Map(),  // those in flight
  queue: Deque<Int>,                                  // the dirty pages, longest waiting first
  pages_in_flight: Int = 0,
  next_id: BatchId,
}

// Every page starts dirty, since the destination has none of them.
pub fn Migration.new(page_count: PageCount, limits: Limits, first_id: BatchId) -> Migration {
  Migration {
    limits,
    pages: List.filled(page_count, Page {}),
    queue: Deque.of(List.filled_by(page_count, number => number)),
    next_id: first_id,
  }
}

// Batches that are already in flight stay as they are.
pub fn Migration.set_limit(edit self, change: LimitChange) { @limits = @limits.changed(change) }

// A write has `dirtied` its page if that now needs one more copy than it did.
pub type WriteOutcome = dirtied | already_dirty | stale(latest: Generation) | no_such_page

// Records that the guest wrote a page.
pub fn Migration.write(edit self, number: Int, generation: Generation) -> WriteOutcome {
  edit page = @pages.get(number) else return :no_such_page
  if generation <= page.latest { return :stale(page.latest) }
  previous = replace(edit page.latest, generation)
  match page.phase {
    :dirty => :already_dirty

    // The page is queued again when this copy is acknowledged.
    :in_flight(_, sent) => if sent == previous { :dirtied } else { :already_dirty }
    :done => {
      page.phase = :dirty
      @queue.push_back(number)
      :dirtied
    }
  }
}

pub fn Migration.has_batch_ready(self) -> Bool {
  not @queue.is_empty() and @batches.size < max_batches_in_flight
}

// Puts as many dirty pages in flight as the limits allow, each at its latest generation.
pub fn Migration.take_batch(edit self, sender: Str) -> Batch? {
  if not @has_batch_ready() { return none }
  id = @next_id
  @next_id += 1

  var copies = List<PageCopy>()
  while copies.size < @limits.pages_per_batch() {
    number = @queue.pop_front() else break
    edit page = @pages[number]
    page.phase = :in_flight(id, page.latest)
    copies.push(PageCopy { page: number, generation: page.latest })
  }

  @pages_in_flight += copies.size
  batch = Batch { id, sender, copies }
  @batches[id] = batch
  batch
}

// `requeued` has the batch's pages that were rewritten in flight, with their new generations.
pub data Acknowledgment { batch: Batch, requeued: List<PageCopy> }

// Records that a batch has landed. Returns none if no such batch is in flight.
pub fn Migration.acknowledge(edit self, id: BatchId) -> Acknowledgment? {
  batch = try @batches.swap_remove(id)
  @pages_in_flight -= batch.copies.size

  var requeued = List<PageCopy>()
  for sent in batch.copies {
    edit page = @pages[sent.page]
    page.acknowledged = sent.generation
    if page.latest == sent.generation {
      page.phase = :done
    } else {
      page.phase = :dirty
      @queue.push_back(sent.page)
      requeued.push(PageCopy { page: sent.page, generation: page.latest })
    }
  }

  Acknowledgment { batch, requeued }
}

// Each page counts once. One that has been rewritten in flight is still in flight.
pub data Progress { dirty: Int, in_flight: Int, done: Int, is_complete: Bool }

pub fn Migration.progress(self) -> Progress {
  Progress {
    dirty: @queue.size,
    in_flight: @pages_in_flight,
    done: @pages.size - @queue.size - @pages_in_flight,
    is_complete: @queue.is_empty() and @batches.is_empty(),
  }
}
