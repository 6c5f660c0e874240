// A tracker closes while its `show` waits for memory on the built server, with so many writes
// behind it that the close can't be seen. Another stays, and is told why it's refused.
import exec
import net
import settings
import tasks
import server/listener
import ./large_server { ask, batch_id, join_crowd, with_connection }

fn main() {
  port = settings.port("PORT") else panic("PORT isn't set")
  server = large_server.start(port, pages: 1 << 16, memory: "24M")
  operator_socket = net.connect("127.0.0.1", port)
  var operator = listener.wrap_outgoing(operator_socket.id(), 60s)
  id = batch_id(ask(edit operator, "next ann")) else panic("no batch")
  crowd = List.filled_by(200, _ => join_crowd(port))
  _ = tasks.sleep(1s)

  socket = net.connect("127.0.0.1", port)
  var tracker = listener.wrap_outgoing(socket.id(), 60s)
  if ask(edit tracker, "write 0 0") != "stale 0" { panic("an old write wasn't stale") }
  _ = tasks.limit_waits(1s, () => Net.write(socket, "show {id}\n{"write 0 1\n".repeat(25_000)}"))
  _ = take socket
  _ = tasks.sleep(3s)
  status = ask(edit operator, "status")
  if not status.contains(" broken_trackers=1 ") { panic("the server says `{status}`") }

  refusal = with_connection(port, other => {
    _ = ask(edit other, "write 0 0")
    ask(edit other, "show {id}")
  })

  if refusal != "error server full" {
    panic("a tracker that stayed got `{refusal.first_bytes(30)}`")
  }

  _ = take crowd
  _ = exec.stop(server, :kill, 10s)
}
