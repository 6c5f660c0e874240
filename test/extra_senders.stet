// More senders ask at once than there are batches, on the built server under a memory limit.
import exec
import net
import settings
import tasks
import server/listener { Connection }
import ./large_server { ask, batch_count, batch_id, has_waiting_senders, with_connection }

const extra_senders = 8

fn expect_time_limits_are_kept(port: net.Port) {
  server = large_server.start(port)
  started = Clock.monotonic()
  ids = tasks.map_index(batch_count + extra_senders, client => with_connection(port, sender => {
    reply = ask(edit sender, "next s{client} 5000")
    waited = Clock.monotonic() - started
    if batch_id(reply) is none and not (reply == "none" and 5s <= waited <= 8s) {
      panic("a sender got `{reply}` after {waited}")
    }

    batch_id(reply)
  }))

  if ids.count(id => id is none) != extra_senders { panic("a batch wasn't handed out") }
  _ = exec.stop(server, :kill, 10s)
}

fn show_every_batch(edit operator: Connection) {
  while not ask(edit operator, "status").contains(" dirty=0 ") { _ = tasks.sleep(100ms) }
  _ = tasks.sleep(1s)
  if not has_waiting_senders(edit operator, extra_senders) { panic("a sender isn't waiting") }
  for holder in ask(edit operator, "batches").words().list()[1..] {
    id = holder.cut(':').0
    reply = tasks.limit_waits(2s, () => ask(edit operator, "show {id}"))
    if batch_id(reply) != id { panic("`show` got `{reply}`") }
  }
}

fn expect_waiters_hold_nobody_up(port: net.Port) {
  server = large_server.start(port)
  tasks.cancel_when(
    () => with_connection(port, show_every_batch),
    () => tasks.each_index(batch_count + extra_senders, client => {
      with_connection(port, sender => {
        _ = ask(edit sender, "next s{client}")
        _ = tasks.sleep(forever)
      }) catch _ {}
    }),
  )

  _ = exec.stop(server, :kill, 10s)
}

fn main() {
  port = settings.port("PORT") else panic("PORT isn't set")
  expect_time_limits_are_kept(port)
  expect_waiters_hold_nobody_up(port)
}
