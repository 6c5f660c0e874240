// One client of the server. This reads its commands, and spots when it becomes a tracker.
import server/listener { Connection }
import ./protocol { Command }
import ./trackers { Tracker }

const max_line_size = 256
const write_prefix = "write "

pub unique type Client { pub connection: Connection, tracker: Tracker? = none }

// The listener only lends its connection, which a record can't hold. So this takes it, and leaves
// a stand-in that nothing uses. Call `give_back` before the listener carries on.
pub fn Client.new(edit lent: Connection) -> Client {
  stand_in = listener.wrap_outgoing(lent.socket, forever)
  Client { connection: replace(edit lent, stand_in) }
}

pub fn Client.give_back(edit self, edit lent: Connection) { swap(edit lent, edit @connection) }

pub fn Client.is_tracker(self) -> Bool { @tracker is not none }

// Lets the client end without counting as a broken tracker.
pub fn Client.excuse(edit self) { trackers.excuse(@tracker.take()) }

// Returns none for a line that isn't a command, which has to be the client's last.
// It's inline because every command would pay for the call.
pub inline fn Client.read_command(edit self) -> Command? {
  command = protocol.parse_command(@read_line()) else {
    @tracker = none  // This counts the break now, since the reply may have to wait.
    return none
  }

  // A write may also be spaced in ways that `is_at_write` misses.
  if command is :write(_, _) and @tracker is none { @tracker = Tracker() }

  // A tracker is silent for as long as its guest is, and a sender while it copies.
  @connection.idle_timeout = forever
  command
}

fn Client.read_line(edit self) -> List<u8> {
  @connection.mark_idle()
  {
    if @tracker is none and is_at_write(edit @connection) { @tracker = Tracker() }
    @connection.read_line(max_line_size)
  } catch reason {
    // The client has closed after a whole line. That's a clean end, once it has every reply.
    if reason is :closed and @connection.buffered_size() == 0 {
      @connection.flush()
      @excuse()
    }

    fail reason
  }
}

// Waits for just enough of the next line to tell, since the rest of it may never come.
fn is_at_write(edit connection: Connection) -> Bool {
  claim if succeeds {
    result == connection.buffered().starts_with("write ")
      and (result or not "write ".bytes.starts_with(connection.buffered()))
  }

  while not connection.buffered().starts_with(write_prefix) {
    if not write_prefix.bytes.starts_with(connection.buffered()) { return false }
    connection.fill_buffer()
  }

  true
}
