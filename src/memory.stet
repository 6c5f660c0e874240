// The memory policy: which guests the server starts with, and what it does as memory runs short.
// Near the limit the runtime stops connections, and one that's stopped before its sender hears of a
// batch would strand it.
import runtime
import serving { Split }
import tasks
import server/config
import server/listener
import ./client { Client }
import ./limits { BatchLength, max_batch_size }
import ./migration { max_batches_in_flight }
import ./page_queue { PageCount }

// What things cost, in bytes. The scripts in test/ try these on the built server.
const per_page = 84          // A page in flight measures about 65, or 81 in a test's build.
const per_batch = 256        // A batch in flight, apart from its pages.
const per_new_copy = 32      // Each page of a batch, while that's being made.
const per_listed_item = 128  // Each page or batch that a reply to `show` or `batches` lists.

pub const max_per_connection = 16 << 20

// Up to this share of the limit, a batch's reply may be held back for later ones.
const hold_back_share: Split = :half

// Beyond this share no batch is made, since even the smallest connection is stopped at `:last`.
const batch_share: Split = :shut

// These are the percentages that README.md and NOTES.md give.
expect hold_back_share.of(100) == 50 and batch_share.of(100) == 84 and Split.last.of(100) == 93

// Running out of memory partway would cut senders off, and strand their batches.
pub fn has_room_for_guest(page_count: PageCount) -> Bool {
  config.has_memory_for_growth(guest_cost(page_count))
}

// Returns the bytes for a guest with all that it can have in flight, and for its longest reply.
fn guest_cost(page_count: PageCount) -> Size {
  // `has_memory_for_growth` allows 70% of the limit, and 70% of README.md's 120 bytes is 84.
  // Its other 16 MB cover the batches and the reply.
  claim result * 100 <= advised_limit(page_count) * 70

  // That still leaves room to make the longest batch.
  claim (result + min(page_count, max_batch_size) * per_new_copy) * 100
    <= advised_limit(page_count) * 84

  page_count * per_page
    + min(page_count, max_batches_in_flight) * per_batch
    + min(page_count, max_batch_size) * per_listed_item
}

spec fn advised_limit(page_count: Int) -> Int { page_count * 120 + (16 << 20) }

pub fn has_room_for_batch(length: BatchLength) -> Bool {
  claim result or length > 0

  length == 0 or fits(length * per_new_copy, batch_share)
}

// The replies to pipelined commands are held back and sent together, and a stop loses them. Larger
// connections are stopped sooner than small ones, but none within this share.
pub fn may_hold_batch_back() -> Bool { fits(0, hold_back_share) }

fn fits(bytes: Size, share: Split) -> Bool {
  limit = runtime.read(:memory_limit) else return true

  // A simulated shortage only reports the long-lived part.
  used = runtime.read(:memory) else runtime.read(:memory_long_lived) else return true
  used <= share.of(limit) - bytes
}

// How many pages or batches a reply lists.
pub type ItemCount = Int where 0 <= it <= max_batch_size

// Sets memory aside for a long reply. This may wait or fail, so call it before copying anything
// from the hub. The wait reads nothing ahead, so a tracker's backlog can't be measured, and it's
// refused after the second for which its leaving may go unnoticed.
pub fn reserve_reply(edit client: Client, item_count: ItemCount) {
  bytes = item_count * per_listed_item
  if not client.is_tracker() { return client.connection.reserve_memory(bytes) }
  client.connection.flush()  // That second isn't for sending earlier replies.
  tasks.limit_waits(1s, () => {
    client.connection.reserve_memory(bytes) catch reason {
      fail if tasks.cancel_reason() is some(:timed_out) { listener.EndReason.full } else { reason }
    }
  })
}
