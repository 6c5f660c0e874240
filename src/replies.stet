// Sends a reply to its client.
import server/listener { Connection }
import ./memory
import ./migration { Batch }
import ./protocol { Reply, batch_reply_part }

const copies_per_part = 512  // That's at most 15 KB of a reply.

// It's inline because every command would pay for the call.
pub inline fn send(edit connection: Connection, reply: Reply) {
  // The reply goes out once, and only the connection can cut it short.
  claim fails == (Connection.send failed _ or Connection.flush failed _)
  claim match reply {
    :line(text) => Connection.send.calls.size == 1 and Connection.send(_, "{text}\n") called
    :batch(batch) => send_batch.calls.size == 1 and send_batch(_, batch) called
  }

  match reply {
    :line(text) => connection.send("{text}\n")
    :batch(batch) => send_batch(edit connection, batch)
  }
}

// Holding one part at a time, a sender needs no memory set aside, however long its batch is and
// however late it reads.
fn send_batch(edit connection: Connection, batch: Batch) {
  // Each part starts where the one before it ended, and the last one ends the line.
  claim before Connection.send(_, sent) {
    from = Connection.send.calls.size * copies_per_part
    if batch.copies.size - from > copies_per_part {
      sent == batch_reply_part(batch, from, from + copies_per_part)
    } else {
      (from == 0 or from < batch.copies.size)
        and sent == "{batch_reply_part(batch, from, batch.copies.size)}\n"
    }
  }

  claim if succeeds {
    Connection.send.calls.size * copies_per_part >= max(batch.copies.size, 1)
  }

  var from = 0
  while batch.copies.size - from > copies_per_part {
    invariant from == Connection.send.calls.size * copies_per_part

    connection.send(batch_reply_part(batch, from, from + copies_per_part))
    connection.flush()
    from += copies_per_part
  }

  var last_part = batch_reply_part(batch, from, batch.copies.size)
  last_part.push('\n')
  connection.send(last_part)
  if not memory.may_hold_batch_back() { connection.flush() }
}
