// A tracker closes while its `show` waits for memory on the built server, with so many writes
// behind it that the close can't be seen. Another stays, and is told why it's refused.
import net
import tasks
import ./support/built_server
import ./support/client { Client, batch_id }
import ./support/small_server { join_crowd }

fn main() {
  server = built_server.start(small_server.setup())
  var operator = Client()
  id = batch_id(operator.ask("next ann")) else panic("no batch")
  crowd = List.filled_by(200, _ => join_crowd())
  _ = tasks.sleep(1s)

  var tracker = Client()
  tracker.expect_reply("write 0 0", "stale 0")
  lines = "show {id}\n{"write 0 1\n".repeat(25_000)}"
  _ = tasks.limit_waits(1s, () => Net.write(tracker.socket, lines))
  _ = take tracker
  _ = tasks.sleep(3s)
  status = operator.ask("status")
  if not status.contains(" broken_trackers=1 ") { panic("the server says `{status}`") }

  var stayer = Client()
  _ = stayer.ask("write 0 0")
  refusal = stayer.ask("show {id}")
  if refusal != "error server full" {
    panic("a tracker that stayed got `{refusal.first_bytes(30)}`")
  }

  _ = take crowd
  built_server.kill(server)
}
