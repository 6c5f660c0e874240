// Clients that send any lines and end in any way, to see which of them count as broken trackers.
import net
import tasks
import server/scenarios { checkpoint, wait }
import ../main { with_server }
import ./helpers { connect, finish_pages, logged, read_replies, status }

with scenarios

// With three pages, page 3 doesn't exist, and generation 0 is always stale.
type Few = Int where 0 <= it <= 3
type Verb = write | writes | page
type Line = write(page: Few, generation: Few) | tabbed_write | query | bad(Verb) | overlong(Verb)
type Cut = Int where 1 <= it <= 8
type Ending = stays_open | closes | resets

// `fragment` is the start of one more line, which never ends.
data Client { lines: List<Line>, fragment: (Verb, Cut)?, ending: Ending }

fn Line.text(self) -> Text {
  match self {
    :write(page, generation) => "write {page} {generation}\n"
    :tabbed_write => "\twrite\t1\t1\n"
    :query => "status\n"
    :bad(verb) => "{verb.name} 1 x\n"
    :overlong(verb) => "{verb.name} 1 {"0".repeat(300)}\n"
  }
}

// Sends all of its lines at once and then its fragment a byte at a time, and reads the replies.
// Returns the socket if it's left open.
fn Client.run(self) -> net.Conn? {
  socket = connect()
  _ = Net.write(socket, @lines.map(line => line.text()).join(""))
  if @fragment is some((verb, size)) {
    for byte in "{verb.name} 2 9".bytes[..size] {
      _ = Net.write(socket, [byte])
      _ = tasks.sleep(1ms)
    }
  }

  _ = read_replies(socket)
  if @ending is :resets { Net.reset_on_close(socket) }
  if @ending is :stays_open { socket } else { none }
}

fn Client.is_broken_tracker(self) -> Bool {
  refused = @lines.find_where(line => line is :bad(_) | :overlong(_))
  were_reached = @lines.first_items(refused.map(at => at + 1) else @lines.size)
  is_tracker = were_reached.any(line => {
    line is :write(_, _) | :tabbed_write | :bad(:write) | :overlong(:write)
  }) or (refused is none and @fragment is some((:write, size)) and size >= 6)

  is_tracker and (refused is not none or @fragment is not none or @ending is :resets)
}

test "however clients end, migration completes exactly if no tracker broke" (
  clients: List<Client>,
) {
  with_server("--pages 3", () => {
    since = checkpoint()
    sockets = tasks.map(clients, client => client.run())
    wait(2m)
    finish_pages()
    broken = clients.count(client => client.is_broken_tracker())
    expect status("complete done broken_trackers")
      == "complete={broken == 0} done=3 broken_trackers={broken}"
    expect logged(since, "warn").size == broken
    _ = take sockets
  })
}
