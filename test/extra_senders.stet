// More senders ask at once than there are batches, on the built server under a memory limit.
import tasks
import ./support/built_server
import ./support/client { Client, batch_id }
import ./support/large_server { batch_count }

const extra_senders = 8

fn expect_time_limits_are_kept() {
  server = built_server.start(large_server.setup())
  started = Clock.monotonic()
  ids = tasks.map_index(batch_count + extra_senders, number => {
    var sender = Client()
    reply = sender.ask("next s{number} 5000")
    waited = Clock.monotonic() - started
    if batch_id(reply) is none and not (reply == "none" and 5s <= waited <= 8s) {
      panic("a sender got `{reply}` after {waited}")
    }

    batch_id(reply)
  })

  if ids.count(id => id is none) != extra_senders { panic("a batch wasn't handed out") }
  built_server.kill(server)
}

fn ask_and_stay(name: Str) {
  var sender = Client()
  _ = sender.ask("next {name}")
  _ = tasks.sleep(forever)
}

fn show_every_batch() {
  var operator = Client()
  while not operator.ask("status").contains(" dirty=0 ") { _ = tasks.sleep(100ms) }
  _ = tasks.sleep(1s)
  if not operator.sees_waiting_senders(extra_senders) { panic("a sender isn't waiting") }
  for holder in operator.ask("batches").words().list()[1..] {
    id = holder.cut(':').0
    reply = tasks.limit_waits(2s, () => operator.ask("show {id}"))
    if batch_id(reply) != id { panic("`show` got `{reply}`") }
  }
}

fn expect_waiters_hold_nobody_up() {
  server = built_server.start(large_server.setup())
  tasks.cancel_when(
    show_every_batch,
    () => tasks.each_index(batch_count + extra_senders, number => {
      ask_and_stay("s{number}") catch _ {}
    }),
  )

  built_server.kill(server)
}

fn main() {
  expect_time_limits_are_kept()
  expect_waiters_hold_nobody_up()
}
