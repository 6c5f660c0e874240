// The clients that wait for few enough copies to be left. Each goal has a line of its own, so one
// that's far off holds up nobody else.
import sorted { SortedSet }
import server/waiters { Waiters }
import ./wait_lines { awaiter_line, everyone }

pub type Awaiters {
  lines: Waiters = Waiters.new(),
  goals: SortedSet<Int> = SortedSet.new(),  // those that somebody waits for
}

pub fn Awaiters.new() -> Awaiters { Awaiters {} }

pub fn Awaiters.answer(edit self, query: waiters.Query, most: Int, is_met: Bool) -> waiters.Reply {
  reply = @lines.answer(query, _ => if is_met { everyone } else { 0 })
  if @lines.first(awaiter_line(most)) is none {
    _ = @goals.remove(most)
  } else {
    _ = @goals.add(most)
  }

  reply
}

// Wakes those whose goal is met when `left` copies are left.
pub fn Awaiters.wake(edit self, left: Int) {
  for most in @goals.iter().at_least(left) { @lines.wake(awaiter_line(most), everyone) }
}
