// Breaks trackers' connections to the built server, to see how real sockets end.
import net
import tasks
import ./support/built_server { Setup }
import ./support/client { Client, connect }

const page_count = 1000

fn write_every_page() -> Text {
  List.filled_by(page_count, page => "write {page} 1\n").join("")
}

fn count_landed(edit operator: Client) -> Int {
  var landed = 0
  for page in 0..page_count {
    if operator.ask("page {page}").ends_with(" acknowledged=1") { landed += 1 }
  }

  landed
}

fn expect_lost_writes_are_noticed(edit operator: Client) {
  tracker = connect()
  _ = Net.write(tracker, write_every_page())
  _ = take tracker
  _ = tasks.sleep(1s)

  operator.finish_pages()
  landed = count_landed(edit operator)
  status = operator.ask("status")
  is_noticed = status.contains(" complete=false ") and status.contains(" broken_trackers=1 ")
  if landed < page_count and not is_noticed {
    panic("{landed} writes landed, and the server says `{status}`")
  }
}

fn expect_recovery(edit operator: Client) {
  var tracker = Client()
  tracker.send(write_every_page())
  for _ in 0..page_count {
    reply = tracker.read_reply()
    if reply != "ok" and reply != "stale 1" { panic("a write that was sent again got `{reply}`") }
  }

  tracker.expect_reply("resynced", "ok")
  _ = take tracker
  operator.finish_pages()
  expect_status(edit operator, is_complete: true, broken_trackers: 0)
  if count_landed(edit operator) != page_count { panic("a write never landed") }
}

// Gives the server time to see a connection end. Every page must be done.
fn expect_status(edit operator: Client, is_complete: Bool, broken_trackers: Int) {
  _ = tasks.sleep(200ms)
  for _ in 0..100 {
    status = operator.ask("status")
    if status.starts_with("status complete={is_complete} dirty=0 in_flight=0 done={page_count} ")
        and status.contains(" broken_trackers={broken_trackers} ") {
      return
    }

    _ = tasks.sleep(100ms)
  }

  panic("expected {broken_trackers} broken trackers, but got `{operator.ask("status")}`")
}

// A reset between lines leaves nothing unread, so only the socket's error tells it from a close.
fn expect_reset_is_noticed(edit operator: Client) {
  var tracker = Client()
  tracker.expect_reply("write 0 0", "stale 1")
  Net.reset_on_close(tracker.socket)
  _ = take tracker
  expect_status(edit operator, is_complete: false, broken_trackers: 1)
}

// The close is stuck behind input that the server's side has no room for. With much more, the write
// wouldn't finish, and the close would be a reset.
fn expect_hidden_close_is_noticed(edit operator: Client) {
  var tracker = Client()
  tracker.expect_reply("write 0 0", "stale 1")
  lines = "next bob\n{"write 0 2\n".repeat(25_000)}"
  _ = tasks.limit_waits(1s, () => Net.write(tracker.socket, lines))
  _ = take tracker
  expect_status(edit operator, is_complete: false, broken_trackers: 2)
}

fn expect_broken_first_write_is_noticed(edit operator: Client) {
  socket = connect()
  _ = Net.write(socket, "write 0 7")
  _ = tasks.sleep(500ms)
  Net.reset_on_close(socket)
  _ = take socket
  expect_status(edit operator, is_complete: false, broken_trackers: 3)
}

fn main() {
  server = built_server.start(Setup { flags: "--pages {page_count}" })
  var operator = Client()
  operator.finish_pages()
  expect_lost_writes_are_noticed(edit operator)
  expect_recovery(edit operator)
  expect_reset_is_noticed(edit operator)
  expect_hidden_close_is_noticed(edit operator)
  expect_broken_first_write_is_noticed(edit operator)
  built_server.kill(server)
}
