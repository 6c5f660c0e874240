// How large a batch may be.

pub const max_batch_size = 1 << 16

pub type PageSize = Int where it >= 1

// The batch size is the limit for all batches, and a batch's length is how many pages it has.
pub type BatchSize = Int where 1 <= it <= max_batch_size
pub type BatchLength = Int where 0 <= it <= max_batch_size

// The budget holds at least one page, or nothing could ever be sent.
pub type Limits {
  pub readonly page_size: PageSize,
  pub readonly batch_size: BatchSize,
  pub readonly byte_budget: Int,
} where byte_budget >= page_size

pub type InvalidLimits = batch_size_out_of_range | budget_below_one_page

InvalidLimits is Shown {
  fn text(self) -> LogLine {
    match self {
      :batch_size_out_of_range => "the batch size must be from 1 to {max_batch_size}"
      :budget_below_one_page => "the byte budget must hold at least one page"
    }
  }
}

pub fn Limits.new(page_size: PageSize, batch_size: Int, byte_budget: Int) -> Limits {
  claim succeeds == (1 <= batch_size <= max_batch_size and byte_budget >= page_size)
  claim if succeeds {
    result.page_size == page_size
      and result.batch_size == batch_size
      and result.byte_budget == byte_budget
  }

  size = BatchSize.of(batch_size) else fail InvalidLimits.batch_size_out_of_range
  if byte_budget < page_size { fail InvalidLimits.budget_below_one_page }
  Limits { page_size, batch_size: size, byte_budget }
}

pub type LimitChange = batch_size(Int) | byte_budget(Int)

pub spec fn Limits.accepts(self, change: LimitChange) -> Bool {
  match change {
    :batch_size(pages) => 1 <= pages <= max_batch_size
    :byte_budget(bytes) => bytes >= @page_size
  }
}

// The value that was given is in force, and the other limits are as they were.
pub spec fn was_applied(before: Limits, after: Limits, change: LimitChange) -> Bool {
  after.page_size == before.page_size and match change {
    :batch_size(pages) => after.batch_size == pages and after.byte_budget == before.byte_budget
    :byte_budget(bytes) => after.byte_budget == bytes and after.batch_size == before.batch_size
  }
}

pub fn Limits.changed(self, change: LimitChange) -> Limits {
  claim succeeds == @accepts(change)
  claim if succeeds { was_applied(self, result, change) }

  match change {
    :batch_size(pages) => Limits(@page_size, pages, @byte_budget)
    :byte_budget(bytes) => Limits(@page_size, @batch_size, bytes)
  }
}

pub spec fn Limits.allows(self, page_count: Int) -> Bool {
  page_count <= @batch_size and page_count * @page_size <= @byte_budget
}

// Returns the most pages that fit both limits.
pub fn Limits.pages_per_batch(self) -> BatchSize {
  claim @allows(result) and not @allows(result + 1)

  min(@batch_size, @byte_budget / @page_size)
}

expect Limits(4096, 3, 1 << 20).pages_per_batch() == 3
expect Limits(4096, 3, 8192).pages_per_batch() == 2
expect Limits(4096, 3, 8191).pages_per_batch() == 1
expect Limits(4096, 3, 4095) fails :budget_below_one_page
expect Limits(4096, each(0, max_batch_size + 1), 4096) fails :batch_size_out_of_range
