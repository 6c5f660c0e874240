// Waiting senders are all given the longest replies at once, on the built server under a memory
// limit, and are late to read them.
import tasks
import ./support/built_server
import ./support/client { Client, batch_id }
import ./support/large_server { batch_count, page_count }

const writes_per_round = 4096

fn rewrite_every_page() {
  var tracker = Client()
  for first in 0..page_count by writes_per_round {
    for page in first..first + writes_per_round {
      tracker.send("write {page} 1799334474976000000\n")
    }

    for _ in 0..writes_per_round {
      if tracker.read_reply() != "ok" { panic("a write was refused") }
    }
  }
}

fn read_late(edit sender: Client, name: Str) -> Text {
  reply = sender.read_reply() catch reason { panic("{name} was cut off: {reason}") }
  if reply.words().count() != 2 + page_count / batch_count {
    panic("{name} got `{reply.first_bytes(30)}`")
  }

  "{batch_id(reply) else panic("no batch")}:{name}"
}

fn expect_every_batch_is_received(edit ann: Client) {
  ids = List.filled_by(batch_count, _ => batch_id(ann.ask("next ann")) else panic("no batch"))
  rewrite_every_page()
  var senders = List.filled_by(batch_count, index => {
    var sender = Client()
    _ = sender.ask("status\nnext s{index}")
    sender
  })

  ann.send(ids.map(id => "ack {id} ann\n").join(""))
  for _ in ids {
    if ann.read_reply() != "ok" { panic("an acknowledgment was refused") }
  }

  _ = tasks.sleep(2s)
  received = List.filled_by(batch_count, index => read_late(edit senders[index], "s{index}"))
  holders = ann.ask("batches")
  if holders != "batches {received.join(" ")}" { panic("the server has `{holders}`") }
}

fn main() {
  server = built_server.start(large_server.setup())
  var ann = Client()
  expect_every_batch_is_received(edit ann)
  built_server.kill(server)
}
