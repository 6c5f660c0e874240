// A sender goes on asking for batches while a crowd of other clients fills the built server's
// memory. It has to be refused before it's stopped, and hold just the batches that it was told of.
import exec
import net
import settings
import tasks
import server/listener { Connection }
import ./large_server { ask, batch_id, join_crowd, read_reply, with_connection }

const max_rounds = 100

// Each round asks for one batch of 600 pages, or for 50 single pages in one go.
type Asking = next | take_pages

fn Asking.lines(self, round: Int) -> List<Text> {
  match self {
    :next => ["next bob 0\n"]
    :take_pages => List.filled_by(50, index => "take bob {round * 50 + index}\n")
  }
}

// Returns the batches that it got, as `batches` lists them.
fn ask_until_refused(port: net.Port, asking: Asking) -> List<Text> {
  socket = net.connect("127.0.0.1", port)
  var sender = listener.wrap_outgoing(socket.id(), 60s)
  if ask(edit sender, "set batch_size 600") != "ok" { panic("the batch size was refused") }
  var crowd = List<net.Conn>(), received = List<Text>()
  for round in 0..max_rounds {
    for _ in 0..6 { crowd.push(join_crowd(port)) }
    _ = tasks.sleep(20ms)
    lines = asking.lines(round)
    sender.send(lines.join(""))
    for _ in lines {
      reply = read_reply(edit sender) catch reason { panic("the sender was cut off: {reason}") }
      if reply == "error server full" { return received }
      received.push("{batch_id(reply) else panic("the sender got `{reply}`")}:bob")
    }
  }

  panic("memory never ran short")
}

fn main() {
  port = settings.port("PORT") else panic("PORT isn't set")
  for asking in Asking.all {
    server = large_server.start(port, pages: 1 << 16, memory: "24M")
    received = ask_until_refused(port, asking)
    if received.is_empty() { panic("the sender was refused with memory to spare") }
    _ = tasks.sleep(1s)
    holders = with_connection(port, operator => ask(edit operator, "batches"))
    if holders != "batches {received.join(" ")}" { panic("a batch was stranded") }
    _ = exec.stop(server, :kill, 10s)
  }
}
