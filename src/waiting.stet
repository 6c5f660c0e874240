// Waits on behalf of a client, and sees that a tracker can't leave unnoticed meanwhile.
import tasks
import server/listener
import server/waiters
import ./client { Client }

// A waiting connection reads no more than this, and TCP holds its close back behind the rest.
const max_backlog = 64 << 10
const check_interval = 250ms

// Waits as `waiters.wait_in_queue` does, but cuts a tracker off if its backlog is full. Each check
// of that sends the tracker to the back of the line.
pub fn in_line<T: Owned>(
  edit client: Client,
  line: Str,
  timeout: Duration,
  query: concurrent nonblocking fn(waiters.Query) -> waiters.Reply,
  get: concurrent fn() -> T?,
) -> T? {
  options = waiters.WaitOptions { read_ahead_bytes: max_backlog }
  started = Clock.monotonic()
  var left = timeout
  loop {
    limit = if client.is_tracker() { min(left, check_interval) } else { left }
    found = waiters.wait_in_queue(edit client.connection, [line], limit, options, query, _ => get())
    if found is not none or not client.is_tracker() or timeout == 0s or listener.is_stopping() {
      return found
    }

    // It may have closed already, with writes that would never be run.
    if client.connection.buffered_size() >= max_backlog { fail listener.EndReason.closed }
    left = timeout - (Clock.monotonic() - started)
    if left <= 0s or tasks.is_canceled() { return none }
  }
}
