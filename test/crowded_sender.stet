// A sender goes on asking for batches while a crowd of other clients fills the built server's
// memory. It has to be refused before it's stopped, and hold just the batches that it was told of.
import net
import tasks
import ./support/built_server
import ./support/client { Client, batch_id }
import ./support/small_server { join_crowd }

const max_rounds = 100

// Each round asks for one batch of 600 pages, or for 50 single pages in one go.
type Asking = next | take_pages

fn Asking.lines(self, round: Int) -> List<Text> {
  match self {
    :next => ["next bob 0\n"]
    :take_pages => List.filled_by(50, index => "take bob {round * 50 + index}\n")
  }
}

// Returns the batches that it got, as `batches` lists them.
fn ask_until_refused(asking: Asking) -> List<Text> {
  var sender = Client()
  sender.expect_reply("set batch_size 600", "ok")
  var crowd = List<net.Conn>(), received = List<Text>()
  for round in 0..max_rounds {
    for _ in 0..6 { crowd.push(join_crowd()) }
    _ = tasks.sleep(20ms)
    lines = asking.lines(round)
    sender.send(lines.join(""))
    for _ in lines {
      reply = sender.read_reply() catch reason { panic("the sender was cut off: {reason}") }
      if reply == "error server full" { return received }
      received.push("{batch_id(reply) else panic("the sender got `{reply}`")}:bob")
    }
  }

  panic("memory never ran short")
}

fn main() {
  for asking in Asking.all {
    server = built_server.start(small_server.setup())
    received = ask_until_refused(asking)
    if received.is_empty() { panic("the sender was refused with memory to spare") }
    _ = tasks.sleep(1s)
    var operator = Client()
    holders = operator.ask("batches")
    if holders != "batches {received.join(" ")}" { panic("a batch was stranded") }
    built_server.kill(server)
  }
}
