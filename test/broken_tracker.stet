// Breaks trackers' connections to the built server, to see how real sockets end.
import exec
import net
import settings
import tasks
import server/listener { Connection }

const page_count = 1000

fn ask(edit connection: Connection, line: Str) -> Text {
  connection.send("{line}\n")
  connection.read_line(1 << 20).utf8_lossy()
}

fn finish_pages(edit connection: Connection) {
  while ask(edit connection, "next ann 0").words().get(1) is some(id) {
    if ask(edit connection, "ack {id} ann") != "ok" { panic("an acknowledgment was refused") }
  }
}

fn write_every_page() -> Text {
  List.filled_by(page_count, page => "write {page} 1\n").join("")
}

fn count_landed(edit operator: Connection) -> Int {
  var landed = 0
  for page in 0..page_count {
    if ask(edit operator, "page {page}").ends_with(" acknowledged=1") { landed += 1 }
  }

  landed
}

fn expect_lost_writes_are_noticed(port: net.Port, edit operator: Connection) {
  tracker = net.connect("127.0.0.1", port)
  _ = Net.write(tracker, write_every_page())
  _ = take tracker
  _ = tasks.sleep(1s)

  finish_pages(edit operator)
  landed = count_landed(edit operator)
  status = ask(edit operator, "status")
  is_noticed = status.contains(" complete=false ") and status.contains(" broken_trackers=1 ")
  if landed < page_count and not is_noticed {
    panic("{landed} writes landed, and the server says `{status}`")
  }
}

fn expect_recovery(port: net.Port, edit operator: Connection) {
  socket = net.connect("127.0.0.1", port)
  var tracker = listener.wrap_outgoing(socket.id(), 60s)
  tracker.send(write_every_page())
  for _ in 0..page_count {
    reply = tracker.read_line(256).utf8_lossy()
    if reply != "ok" and reply != "stale 1" { panic("a write that was sent again got `{reply}`") }
  }

  if ask(edit tracker, "resynced") != "ok" { panic("resynced was refused") }
  _ = take socket
  finish_pages(edit operator)
  expect_status(edit operator, is_complete: true, broken_trackers: 0)
  if count_landed(edit operator) != page_count { panic("a write never landed") }
}

// Gives the server time to see a connection end. Every page must be done.
fn expect_status(edit operator: Connection, is_complete: Bool, broken_trackers: Int) {
  _ = tasks.sleep(200ms)
  for _ in 0..100 {
    status = ask(edit operator, "status")
    if status.starts_with("status complete={is_complete} dirty=0 in_flight=0 done={page_count} ")
        and status.contains(" broken_trackers={broken_trackers} ") {
      return
    }

    _ = tasks.sleep(100ms)
  }

  panic("expected {broken_trackers} broken trackers, but got `{ask(edit operator, "status")}`")
}

// A reset between lines leaves nothing unread, so only the socket's error tells it from a close.
fn expect_reset_is_noticed(port: net.Port, edit operator: Connection) {
  socket = net.connect("127.0.0.1", port)
  var tracker = listener.wrap_outgoing(socket.id(), 60s)
  if ask(edit tracker, "write 0 0") != "stale 1" { panic("an old write wasn't stale") }
  Net.reset_on_close(socket)
  _ = take socket
  expect_status(edit operator, is_complete: false, broken_trackers: 1)
}

// The close is stuck behind input that the server's side has no room for. With much more, the write
// wouldn't finish, and the close would be a reset.
fn expect_hidden_close_is_noticed(port: net.Port, edit operator: Connection) {
  socket = net.connect("127.0.0.1", port)
  var tracker = listener.wrap_outgoing(socket.id(), 60s)
  if ask(edit tracker, "write 0 0") != "stale 1" { panic("an old write wasn't stale") }
  _ = tasks.limit_waits(1s, () => Net.write(socket, "next bob\n{"write 0 2\n".repeat(25_000)}"))
  _ = take socket
  expect_status(edit operator, is_complete: false, broken_trackers: 2)
}

fn expect_broken_first_write_is_noticed(port: net.Port, edit operator: Connection) {
  socket = net.connect("127.0.0.1", port)
  _ = Net.write(socket, "write 0 7")
  _ = tasks.sleep(500ms)
  Net.reset_on_close(socket)
  _ = take socket
  expect_status(edit operator, is_complete: false, broken_trackers: 3)
}

fn main() {
  program = Env.get("PROGRAM") else panic("PROGRAM isn't set")
  port = settings.port("PORT") else panic("PORT isn't set")
  command = exec.any_program(program, ["--listen", "127.0.0.1:{port}", "--pages", "{page_count}"])
  :started(server) = exec.start(command, exec.Start { output: :pipe, error: :discard })
    else panic("the program didn't run")
  if Exec.stream(server, :output)?.next() is none { panic("the server didn't start") }

  socket = net.connect("127.0.0.1", port)
  var operator = listener.wrap_outgoing(socket.id(), 60s)
  finish_pages(edit operator)
  expect_lost_writes_are_noticed(port, edit operator)
  expect_recovery(port, edit operator)
  expect_reset_is_noticed(port, edit operator)
  expect_hidden_close_is_noticed(port, edit operator)
  expect_broken_first_write_is_noticed(port, edit operator)
  _ = exec.stop(server, :kill, 10s)
}
