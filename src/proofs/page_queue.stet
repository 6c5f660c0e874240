// How each edit of the slots changes the list of queued pages.
part of page_queue

proof fn finds_page(slots: [i32], number: Int) {
  claim pages_in(slots).has(number) == any slot in slots { slot != gap and Int(slot) == number }
}

proof fn joins_pages(front: [i32], back: [i32]) {
  claim pages_in(front + back) == pages_in(front) + pages_in(back)
}

proof fn pops_slot(slots: [i32], tickets: [u32], first_ticket: u32) {
  require match_tickets(slots, tickets, first_ticket)
  claim if slots.size > 0 { match_tickets(slots[1..], tickets, first_ticket +% 1) }
  claim if slots.size > 0 and slots[0] == gap { pages_in(slots) == pages_in(slots[1..]) }
  claim if slots.size > 0 and slots[0] != gap {
    pages_in(slots) == [Int(slots[0])] + pages_in(slots[1..])
      and not pages_in(slots[1..]).has(slots[0])
  }

  if slots.size > 0 { finds_page(slots[1..], slots[0]) }
}

proof fn empties_slot(slots: [i32], tickets: [u32], first_ticket: u32, number: Int) {
  require match_tickets(slots, tickets, first_ticket) and pages_in(slots).has(number)
  claim 0 <= number < tickets.size and tickets[number] -% first_ticket < slots.size
  claim {
    rest = pages_in(slots.with_item_at(tickets[number] -% first_ticket, gap))
    rest == pages_in(slots).filter(other => other != number)
      and rest.size == pages_in(slots).size - 1
  }

  finds_page(slots, number)
  at = Int(tickets[number] -% first_ticket)
  prove at < slots.size and slots[at] == number
  front = slots[..at]
  back = slots[at + 1..]
  prove slots == front + ([slots[at]] + back)
  joins_pages(front, [slots[at]] + back)
  joins_pages([slots[at]], back)
  joins_pages(front, [gap] + back)
  joins_pages([gap], back)
  finds_page(front, number)
  finds_page(back, number)
  prove pages_in(slots) == pages_in(front) + [number] + pages_in(back)
  prove not pages_in(front).has(number) and not pages_in(back).has(number)
  filter_all(pages_in(front), other => other != number)
  filter_all(pages_in(back), other => other != number)
}
