// The state of one guest's migration, and the rules for changing it.

pub const max_pages = 1 << 26

pub type PageCount = Int where 1 <= it <= max_pages
pub type Generation = Int where it >= 0

// Generation 0 is what a page holds before the guest's first reported write.
pub data Page { latest: Generation = 0 }

pub type Migration { pages: List<Page> }

pub fn Migration.new(page_count: PageCount) -> Migration {
  Migration { pages: List.filled(page_count, Page {}) }
}

pub type WriteOutcome = recorded | stale(latest: Generation) | no_such_page

// Records that the guest wrote a page.
pub fn Migration.write(edit self, number: Int, generation: Generation) -> WriteOutcome {
  edit page = @pages.get(number) else return :no_such_page
  if generation <= page.latest { return :stale(page.latest) }
  page.latest = generation
  :recorded
}
