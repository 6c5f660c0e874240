// The guest's pages, and the steps that take one from dirty to in flight to done.
import ./page_queue { PageCount, PageQueue }

pub type Generation = Int where it >= 0
pub type BatchId = Int

pub type Phase = dirty | in_flight(batch: BatchId, generation: Generation) | done

// Generation 0 is what a page holds before the guest's first reported write.
pub data Page { latest: Generation = 0, acknowledged: Generation? = none, phase: Phase = :dirty }

// The acknowledged generation, or -1 if there's none yet.
pub spec fn Page.landed(self) -> Int {
  if @acknowledged is some(generation) { generation } else { -1 }
}

spec fn Page.is_sound(self) -> Bool {
  match @phase {
    :dirty => @landed() < @latest
    :in_flight(_, generation) => @landed() < generation <= @latest
    :done => @landed() == @latest
  }
}

// What a page becomes when its copy of `generation` is acknowledged.
pub spec fn Page.after_landing(self, generation: Generation) -> Page {
  Page {
    latest: @latest,
    acknowledged: generation,
    phase: if @latest > generation { :dirty } else { :done },
  }
}

// The latest generation, if the page has been rewritten since `generation`.
pub spec fn Page.newer_than(self, generation: Generation) -> Generation? {
  if @latest > generation { @latest } else { none }
}

pub spec fn Page.is_rewritten_in_flight(self) -> Bool {
  @phase is :in_flight(_, generation) and generation < @latest
}

pub data PageCopy { page: Int, generation: Generation }

pub type PageTable {
  pub readonly pages: List<Page>,
  pub readonly queue: PageQueue,  // the dirty pages, longest waiting first
  pub readonly in_flight: Int = 0,
  pub readonly rewritten_in_flight: Int = 0,
  pub readonly copies_landed: Size = 0,
}
  claim every page in @pages { page.is_sound() }

  // The queue has each dirty page, and nothing else.
  claim @queue.page_count() == @pages.size
  claim every number in @queue.numbers() {
    0 <= number < @pages.size and @pages[number].phase is :dirty
  }
  claim every number, page in @pages {
    if page.phase is :dirty { @queue.has(number) }
  }

  claim @queue.size == @pages.count(page => page.phase is :dirty)
  claim @in_flight == @pages.count(page => page.phase is :in_flight(_, _))
  claim @rewritten_in_flight == @pages.count(page => page.is_rewritten_in_flight())
  claim every method { never_goes_back(old @pages, @pages) }
  claim every method except [land] { @copies_landed == old @copies_landed }

// The queue, as a list that claims can slice and join.
pub spec fn PageTable.queued(self) -> [Int] { @queue.numbers() }

// The guest keeps its size, and no page's latest or acknowledged generation has gone down.
pub spec fn never_goes_back(before: [Page], after: [Page]) -> Bool {
  after.size == before.size and every number, page in before {
    after[number].latest >= page.latest and after[number].landed() >= page.landed()
  }
}

// Only the page `number` differs, and it's now `page`.
spec fn only_changes(before: [Page], after: [Page], number: Int, page: Page) -> Bool {
  after.size == before.size and every other, was in before {
    after[other] == if other == number { page } else { was }
  }
}

// Whether this copy is the one that its page has in flight, as part of `batch`.
pub spec fn is_in_flight(pages: [Page], sent: PageCopy, batch: BatchId) -> Bool {
  0 <= sent.page < pages.size and pages[sent.page].phase == :in_flight(batch, sent.generation)
}

// Every page starts dirty, since the destination has none of them.
pub fn PageTable.new(page_count: PageCount) -> PageTable {
  claim result.pages.size == page_count
  claim every page in result.pages { page == Page {} }
  claim result.queued() == range_list(0, page_count) and result.copies_landed == 0

  PageTable { pages: List.filled(page_count, Page {}), queue: PageQueue(page_count) }
}

// A write has `dirtied` its page if that now needs one more copy than it did. A `late` one would
// have been recorded, but came after the switch.
pub type WriteOutcome = dirtied | already_dirty | stale(latest: Generation) | no_such_page | late

// A newer generation of one of the guest's pages is recorded, and any other write changes nothing.
pub spec fn records_write(
  before: PageTable,
  after: PageTable,
  number: Int,
  generation: Generation,
  outcome: WriteOutcome,
) -> Bool {
  was = before.pages.get(number) else return outcome is :no_such_page and identical(after, before)
  if generation <= was.latest {
    return outcome == :stale(was.latest) and identical(after, before)
  }

  // A page joins the queue at the back, and a rewrite doesn't move it.
  phase: Phase = if was.phase is :done { :dirty } else { was.phase }
  joined: [Int] = if was.phase is :done { [number] } else { [] }
  outcome == (if was.needs_copy() { :already_dirty } else { :dirtied })
    and only_changes(before.pages, after.pages, number, Page { ..was, latest: generation, phase })
    and after.queued() == before.queued() + joined
}

// Whether the latest generation has neither landed nor left.
spec fn Page.needs_copy(self) -> Bool {
  @landed() != @latest and not (@phase is :in_flight(_, generation) and generation == @latest)
}

// Records that the guest wrote a page.
pub fn PageTable.write(edit self, number: Int, generation: Generation) -> WriteOutcome {
  claim records_write(old self, self, number, generation, result)

  edit page = @pages.get(number) else return :no_such_page
  if generation <= page.latest { return :stale(page.latest) }
  previous = replace(edit page.latest, generation)
  match page.phase {
    :dirty => :already_dirty

    // The page is queued again when this copy is acknowledged.
    :in_flight(_, sent) if sent == previous => {
      @rewritten_in_flight += 1
      :dirtied
    }
    :in_flight(_, _) => :already_dirty
    :done => {
      page.phase = :dirty
      @queue.push_back(number)
      :dirtied
    }
  }
}

// Puts the page that has been dirty longest in flight, at its latest generation.
pub fn PageTable.send_next(edit self, batch: BatchId) -> PageCopy? {
  claim (result is none) == (old @queue).is_empty()
  claim @queue.size == max(old @queue.size - 1, 0)
  claim if result is some(sent) {
    was = (old @pages)[sent.page]
    (old self).queued() == [sent.page] + @queued()
      and was.phase is :dirty
      and sent.generation == was.latest
      and only_changes(old @pages, @pages, sent.page, Page {
        ..was,
        phase: :in_flight(batch, was.latest),
      })
  } else {
    @pages == old @pages
  }

  number = try @queue.pop_front()
  put_in_flight(edit @pages, edit @in_flight, number, batch)
}

// Only this page has changed: it has left the queue, and is in flight at its latest generation.
pub spec fn sends_page(before: PageTable, after: PageTable, number: Int, batch: BatchId) -> Bool {
  was = before.pages.get(number) else return false
  only_changes(before.pages, after.pages, number, Page {
    ..was,
    phase: :in_flight(batch, was.latest),
  }) and after.queued() == before.queued().filter(other => other != number)
}

// Puts a dirty page in flight, wherever it is in the queue.
pub fn PageTable.send(edit self, number: Int, batch: BatchId) -> PageCopy {
  proved require 0 <= number < @pages.size and @pages[number].phase is :dirty
  claim sends_page(old self, self, number, batch)
  claim result == PageCopy { page: number, generation: (old @pages)[number].latest }

  @queue.remove(number)
  put_in_flight(edit @pages, edit @in_flight, number, batch)
}

// The page has just left the queue, so the table isn't whole until this returns.
fn put_in_flight(
  edit pages: List<Page>,
  edit in_flight: Int,
  number: Int,
  batch: BatchId,
) -> PageCopy {
  proved require 0 <= number < pages.size

  edit page = pages[number]
  page.phase = :in_flight(batch, page.latest)
  in_flight += 1
  PageCopy { page: number, generation: page.latest }
}

// Records that a copy in flight has landed. If its page was rewritten meanwhile, this queues it
// again and returns the new generation.
pub fn PageTable.land(edit self, sent: PageCopy) -> Generation? {
  proved require 0 <= sent.page < @pages.size
  proved require @pages[sent.page].phase is :in_flight(_, generation)
    and generation == sent.generation
  claim only_changes(
    old @pages,
    @pages,
    sent.page,
    (old @pages)[sent.page].after_landing(sent.generation),
  )
  claim result == (old @pages)[sent.page].newer_than(sent.generation)
  claim @copies_landed == old @copies_landed + 1
  claim @queued()
    == if result is none { (old self).queued() } else { (old self).queued() + [sent.page] }

  edit page = @pages[sent.page]
  page.acknowledged = sent.generation
  @in_flight -= 1
  @copies_landed += 1
  if page.latest == sent.generation {
    page.phase = :done
    return none
  }

  page.phase = :dirty
  @rewritten_in_flight -= 1
  @queue.push_back(sent.page)
  page.latest
}
