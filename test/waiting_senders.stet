// Senders that have copied a large guest wait for more, on the built server under a memory limit.
import tasks
import ./support/built_server
import ./support/client { Client, batch_id }
import ./support/large_server { batch_count }

fn copy_until_finished(name: Str) {
  var sender = Client()
  loop {
    reply = sender.ask("next {name}")
    if reply == "finished" { return }
    id = batch_id(reply) else panic("a waiting sender got `{reply}`")
    _ = tasks.sleep(300ms)
    sender.expect_reply("ack {id} {name}", "ok")
  }
}

// A wait for memory is given up after 30 seconds.
fn switch_much_later() {
  var operator = Client()
  operator.expect_reply("await 0", "ready 0")
  for pause in [2s, 35s] {
    _ = tasks.sleep(pause)
    if not operator.sees_waiting_senders(batch_count) { panic("a sender isn't waiting") }
  }

  if not operator.ask("switch").starts_with("switched ") { panic("it didn't switch") }
}

fn main() {
  server = built_server.start(large_server.setup(log_level: "info"))
  _ = tasks.map_index(batch_count + 1, number => {
    if number == 0 { switch_much_later() } else { copy_until_finished("s{number}") }
  })

  built_server.kill(server)
}
