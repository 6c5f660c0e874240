// A queue of page numbers, which any page can leave without a search. Searching the largest guest's
// would hold up every client for over 0.1 seconds. A linked list would make `next` twice as slow
// when writes are scattered, so a page that leaves early leaves a gap in its slot.
part proofs/page_queue

pub const max_pages = 1 << 26

pub type PageCount = Int where 1 <= it <= max_pages

const gap: i32 = -1

// Closing the gaps visits every slot, so it waits until there are more than this many.
fn max_gaps(page_count: Size) -> Size { page_count / 16 }

pub type PageQueue {
  slots: Deque<i32>,

  // Slots are numbered from the front, starting at `first_ticket` and wrapping around. Each queued
  // page's ticket is the number of its slot.
  tickets: List<u32>,
  first_ticket: u32 = 0,
  pub readonly size: Size,
}
  claim @size == @numbers().size and @size <= @tickets.size <= max_pages
  claim @slots.size <= @size + max_gaps(@tickets.size)
  claim match_tickets(@slots.into_list(), @tickets, @first_ticket)
  claim every method { @page_count() == (old self).page_count() }

// A page has just one ticket, so it can't be in two slots.
spec fn match_tickets(slots: [i32], tickets: [u32], first_ticket: u32) -> Bool {
  every at, slot in slots {
    slot == gap or (0 <= slot < tickets.size and Int(tickets[slot] -% first_ticket) == at)
  }
}

// The pages from front to back, as a list that claims can slice and join.
pub spec fn PageQueue.numbers(self) -> [Int] { pages_in(@slots.into_list()) }

spec fn pages_in(slots: [i32]) -> [Int] { slots.filter(slot => slot != gap).map(slot => Int(slot)) }

pub spec fn PageQueue.page_count(self) -> Int { @tickets.size }

pub spec fn PageQueue.has(self, number: Int) -> Bool { @numbers().has(number) }

// Returns a queue of all of the guest's pages, lowest first.
pub fn PageQueue.new(page_count: PageCount) -> PageQueue {
  claim result.numbers() == range_list(0, page_count) and result.page_count() == page_count

  // This is all the room that it can need, so it never grows.
  var slots = Deque<i32>()
  slots.reserve(page_count + max_gaps(page_count))
  for number in 0..page_count { slots.push_back(i32(number)) }
  PageQueue { slots, tickets: List.filled_by(page_count, number => u32(number)), size: page_count }
}

pub fn PageQueue.is_empty(self) -> Bool { @size == 0 }

pub fn PageQueue.push_back(edit self, number: Int) {
  proved require 0 <= number < @page_count() and not @has(number) and @size < @page_count()
  claim @numbers() == (old self).numbers() + [number]

  @tickets[number] = @first_ticket +% u32(@slots.size)
  @slots.push_back(i32(number))
  @size += 1
}

pub fn PageQueue.pop_front(edit self) -> Int? {
  claim if result is some(number) {
    (old self).numbers() == [number] + @numbers() and not @has(number)
  } else {
    (old self).is_empty() and @is_empty()
  }

  loop {
    // Only gaps have been popped so far.
    invariant pages_in(@slots.into_list()) == (old self).numbers()

    proof pops_slot(@slots.into_list(), @tickets, @first_ticket)
    slot = try @slots.pop_front()
    @first_ticket +%= 1
    if slot != gap {
      @size -= 1
      return slot
    }
  }
}

pub fn PageQueue.remove(edit self, number: Int) {
  proved require @has(number)
  claim @numbers() == (old self).numbers().filter(other => other != number)
  claim @size == old @size - 1

  proof empties_slot(@slots.into_list(), @tickets, @first_ticket, number)
  @slots[@tickets[number] -% @first_ticket] = gap
  prove @slots.into_list()
    == (old @slots).into_list().with_item_at(@tickets[number] -% @first_ticket, gap)
  @size -= 1
  if @slots.size > @size + max_gaps(@tickets.size) {
    close_gaps(edit @slots, edit @tickets, @first_ticket)
  }
}

fn close_gaps(edit slots: Deque<i32>, edit tickets: List<u32>, first_ticket: u32) {
  proved require match_tickets(slots.into_list(), tickets, first_ticket) and slots.size < 1 << 32
  claim match_tickets(slots.into_list(), tickets, first_ticket) and tickets.size == old tickets.size
  claim pages_in(slots.into_list()) == pages_in((old slots).into_list())
  claim slots.size == pages_in(slots.into_list()).size

  slots.retain(slot => slot != gap)
  for at in 0..slots.size { tickets[slots[at]] = first_ticket +% u32(at) }
}
