// How near the process is to its memory limit. Near that, the runtime stops connections, and one
// that's stopped before its sender hears of a batch would strand it.
import runtime
import serving { Split }
import ./limits { BatchLength }

const memory_per_copy = 32  // About what each page adds to the cost of making a batch.

// Not far above this share of the limit, even the smallest connection is stopped.
pub fn has_room_for_batch(page_count: BatchLength) -> Bool {
  claim result or page_count > 0

  page_count == 0 or fits(page_count * memory_per_copy, :shut)
}

// Larger connections are stopped sooner, but not below this share.
pub fn is_short() -> Bool { not fits(0, :half) }

fn fits(bytes: Size, share: Split) -> Bool {
  limit = runtime.read(:memory_limit) else return true

  // A simulated shortage only reports the long-lived part.
  used = runtime.read(:memory) else runtime.read(:memory_long_lived) else return true
  used <= share.of(limit) - bytes
}
