// Bob goes on asking for a dirty page while a crowd of other clients fills the built server's
// memory. He may be refused only if his `take` would have made a batch.
import net
import tasks
import ./support/built_server { Setup }
import ./support/client { Client, batch_id }
import ./support/small_server { join_crowd }

const max_rounds = 100
const refusal = "error server full"

fn setup() -> Setup {
  Setup { ..small_server.setup(), flags: "--pages 10001 --batch-size 1" }
}

fn expect_batch(reply: Str) -> Text { batch_id(reply) else panic("`{reply}` isn't a batch") }

// Puts the most batches in flight, which leaves page 10000 dirty. Returns the id of page 0's batch.
fn fill_batches(edit ann: Client) -> Text {
  List.filled_by(10_000, _ => expect_batch(ann.ask("next ann")))[0]
}

// Adds to the crowd before each round, until one ends in a refusal. Rounds count from 1.
fn crowd_until<E>(is_refused: fn(Int) -> Bool fails E) {
  var crowd = List<net.Conn>()
  for round in 1..=max_rounds {
    for _ in 0..6 { crowd.push(join_crowd()) }
    _ = tasks.sleep(20ms)
    if is_refused(round) { return }
  }

  panic("memory never ran short")
}

fn expect_none_at_the_most_batches() {
  server = built_server.start(setup())
  var ann = Client(), bob = Client()
  var id = fill_batches(edit ann)
  crowd_until(round => {
    bob.expect_reply("take bob 10000", "none")
    bob.expect_reply("page 10000", "page state=dirty latest=0 acknowledged=none")

    // Only a refusal shows that memory was short, so ann tries to replace one of her batches.
    ann.expect_reply("write 0 {round}", "ok")
    ann.expect_reply("ack {id} ann", "ok")
    reply = ann.ask("take ann 0")
    if reply == refusal { return true }
    id = expect_batch(reply)
    false
  })

  built_server.kill(server)
}

fn expect_refusal_at_one_batch_fewer() {
  server = built_server.start(setup())
  var ann = Client(), bob = Client()
  id = fill_batches(edit ann)
  ann.expect_reply("ack {id} ann", "ok")
  crowd_until(round => {
    reply = bob.ask("take bob 10000")
    if reply == refusal { return true }

    // There was still room, so the page has to be dirty again for the next round.
    ann.expect_reply("write 10000 {round}", "ok")
    bob.expect_reply("ack {expect_batch(reply)} bob", "ok")
    false
  })

  if not bob.is_disconnected() { panic("bob is still connected") }
  status = ann.ask("status")
  if not status.contains(" dirty=1 in_flight=9999 done=1 ") { panic("the server says `{status}`") }
  built_server.kill(server)
}

fn main() {
  expect_refusal_at_one_batch_fewer()
  expect_none_at_the_most_batches()
}
