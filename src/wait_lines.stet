// The lines that clients wait in, each of which has a key in server/waiters.
import ./switchover { AttemptId }

// As a number of turns, this serves a whole line at once.
pub const everyone = 1 << 32

// All senders wait in one line.
pub const sender_line = "senders"

// Those who wait for at most `most` copies to be left share a line.
pub fn awaiter_line(most: Int) -> Text { "{most}" }

// The client of each attempt to switch waits alone.
pub fn switch_line(id: AttemptId) -> Text { "{id}" }
