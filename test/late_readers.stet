// Waiting senders are all given the longest replies at once, on the built server under a memory
// limit, and are late to read them.
import exec
import net
import settings
import tasks
import server/listener { Connection }
import ./large_server { ask, batch_count, batch_id, page_count, read_reply, with_connection }

const writes_per_round = 4096

fn rewrite_every_page(edit tracker: Connection) {
  for first in 0..page_count by writes_per_round {
    for page in first..first + writes_per_round {
      tracker.send("write {page} 1799334474976000000\n")
    }

    for _ in 0..writes_per_round {
      if read_reply(edit tracker) != "ok" { panic("a write was refused") }
    }
  }
}

fn read_late(socket: net.Conn, name: Str) -> Text {
  var sender = listener.wrap_outgoing(socket.id(), 60s)
  reply = read_reply(edit sender) catch reason { panic("{name} was cut off: {reason}") }
  if reply.words().count() != 2 + page_count / batch_count {
    panic("{name} got `{reply.first_bytes(30)}`")
  }

  "{batch_id(reply) else panic("no batch")}:{name}"
}

fn expect_every_batch_is_received(port: net.Port, edit ann: Connection) {
  ids = List.filled_by(batch_count, _ => batch_id(ask(edit ann, "next ann")) else panic("no batch"))
  with_connection(port, rewrite_every_page)
  sockets = List.filled_by(batch_count, index => {
    socket = net.connect("127.0.0.1", port)
    var sender = listener.wrap_outgoing(socket.id(), 60s)
    _ = ask(edit sender, "status\nnext s{index}")
    socket
  })

  ann.send(ids.map(id => "ack {id} ann\n").join(""))
  for _ in ids {
    if read_reply(edit ann) != "ok" { panic("an acknowledgment was refused") }
  }

  _ = tasks.sleep(2s)
  received = List.filled_by(batch_count, index => read_late(sockets[index], "s{index}"))
  holders = ask(edit ann, "batches")
  if holders != "batches {received.join(" ")}" { panic("the server has `{holders}`") }
}

fn main() {
  port = settings.port("PORT") else panic("PORT isn't set")
  server = large_server.start(port)
  socket = net.connect("127.0.0.1", port)
  var ann = listener.wrap_outgoing(socket.id(), 60s)
  expect_every_batch_is_received(port, edit ann)
  _ = exec.stop(server, :kill, 10s)
}
