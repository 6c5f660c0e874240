// The guest's pages, and the steps that take one from dirty to in flight to done.

pub const max_pages = 1 << 26

pub type PageCount = Int where 1 <= it <= max_pages
pub type Generation = Int where it >= 0
pub type BatchId = Int

pub type Phase = dirty | in_flight(batch: BatchId, generation: Generation) | done

// Generation 0 is what a page holds before the guest's first reported write.
pub data Page { latest: Generation = 0, acknowledged: Generation? = none, phase: Phase = :dirty }

pub data PageCopy { page: Int, generation: Generation }

pub type PageTable {
  pub readonly pages: List<Page>,
  pub readonly queue: Deque<Int>,  // the dirty pages, longest waiting first
  pub readonly in_flight: Int = 0,
}

// Every page starts dirty, since the destination has none of them.
pub fn PageTable.new(page_count: PageCount) -> PageTable {
  PageTable {
    pages: List.filled(page_count, Page {}),
    queue: Deque.of(List.filled_by(page_count, number => number)),
  }
}

// A write has `dirtied` its page if that now needs one more copy than it did.
pub type WriteOutcome = dirtied | already_dirty | stale(latest: Generation) | no_such_page

// Records that the guest wrote a page.
pub fn PageTable.write(edit self, number: Int, generation: Generation) -> WriteOutcome {
  edit page = @pages.get(number) else return :no_such_page
  if generation <= page.latest { return :stale(page.latest) }
  previous = replace(edit page.latest, generation)
  match page.phase {
    :dirty => :already_dirty

    // The page is queued again when this copy is acknowledged.
    :in_flight(_, sent) => if sent == previous { :dirtied } else { :already_dirty }
    :done => {
      page.phase = :dirty
      @queue.push_back(number)
      :dirtied
    }
  }
}

// Puts the page that has been dirty longest in flight, at its latest generation.
pub fn PageTable.send_next(edit self, batch: BatchId) -> PageCopy? {
  number = try @queue.pop_front()
  edit page = @pages[number]
  page.phase = :in_flight(batch, page.latest)
  @in_flight += 1
  PageCopy { page: number, generation: page.latest }
}

// Records that a copy in flight has landed. If its page was rewritten meanwhile, this queues it
// again and returns the new generation.
pub fn PageTable.land(edit self, sent: PageCopy) -> Generation? {
  edit page = @pages[sent.page]
  page.acknowledged = sent.generation
  @in_flight -= 1
  if page.latest == sent.generation {
    page.phase = :done
    return none
  }

  page.phase = :dirty
  @queue.push_back(sent.page)
  page.latest
}
