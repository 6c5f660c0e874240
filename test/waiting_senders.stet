// Senders that have copied a large guest wait for more, on the built server under a memory limit.
import exec
import settings
import tasks
import server/listener { Connection }
import ./large_server { ask, batch_count, batch_id, has_waiting_senders, with_connection }

fn copy_until_finished(edit sender: Connection, name: Str) {
  loop {
    reply = ask(edit sender, "next {name}")
    if reply == "finished" { return }
    id = batch_id(reply) else panic("a waiting sender got `{reply}`")
    _ = tasks.sleep(300ms)
    if ask(edit sender, "ack {id} {name}") != "ok" { panic("an acknowledgment was refused") }
  }
}

// A wait for memory is given up after 30 seconds.
fn switch_much_later(edit operator: Connection) {
  if ask(edit operator, "await 0") != "ready 0" { panic("the guest wasn't copied") }
  for pause in [2s, 35s] {
    _ = tasks.sleep(pause)
    if not has_waiting_senders(edit operator, batch_count) { panic("a sender isn't waiting") }
  }

  if not ask(edit operator, "switch").starts_with("switched ") { panic("it didn't switch") }
}

fn main() {
  port = settings.port("PORT") else panic("PORT isn't set")
  server = large_server.start(port, log_level: "info")
  _ = tasks.map_index(batch_count + 1, client => with_connection(port, connection => {
    if client == 0 {
      switch_much_later(edit connection)
    } else {
      copy_until_finished(edit connection, "s{client}")
    }
  }))

  _ = exec.stop(server, :kill, 10s)
}
