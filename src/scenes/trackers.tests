// Which ends of a connection count as a broken tracker, and how a migration recovers from one.
import net
import server/scenarios { checkpoint, close, send_sigterm, wait, write_bytes }
import ../main { with_server }
import ./helpers {
  ask, ask_and_reset, connect, expect_bad_command, finish_pages, logged, next_batch, parse_batch,
  parse_switched, receive, status,
}

with scenarios

// Sends a write and far more queries than there's room to answer, and reads nothing.
fn stuck_tracker() -> net.Conn {
  socket = connect()
  _ = Net.write(socket, "write 0 0\n{"status\n".repeat(5000)}")
  wait(1s)
  socket
}

test "after a bad line cuts a tracker off, migration isn't complete until it has resynced" {
  counts = "complete dirty in_flight done broken_trackers"
  with_server("--pages 3", () => {
    finish_pages()
    since = checkpoint()
    reply = write_bytes("tracker", "write 0 1\nwrite 1 x\nwrite 2 1\n", 1s)
    expect reply.bytes() == "ok\nerror bad command\n" and reply.is_closed()
    (id, pages) = next_batch("ann")
    expect pages == "0:1"
    expect ask("ann", "ack {id} ann") == "ok"
    expect status(counts) == "complete=false dirty=0 in_flight=0 done=3 broken_trackers=1"
    expect logged(since, "warn") == [`"msg":"broken tracker","broken_trackers":1}`]

    expect ask("new tracker", "write 2 1\nresynced") == "ok\nok"
    expect status(counts) == "complete=false dirty=1 in_flight=0 done=2 broken_trackers=0"
    (resent, resent_pages) = next_batch("ann")
    expect resent_pages == "2:1"
    expect ask("ann", "ack {resent} ann") == "ok"
    expect status(counts) == "complete=true dirty=0 in_flight=0 done=3 broken_trackers=0"
  })
}

test "a tracker that closes cleanly isn't counted, and nor is any client that hasn't written" {
  with_server("--pages 3", () => {
    finish_pages()
    expect ask("tracker", "write 0 1") == "ok"
    close("tracker")
    expect ask("stranger", "status")
      .ends_with(" byte_budget=1048576 broken_trackers=0 phase=copying left=1 late_writes=0")
    expect_bad_command("stranger", "hello")
    (id, pages) = parse_batch(ask_and_reset("next ann"))
    expect pages == "0:1"
    expect status("broken_trackers") == "broken_trackers=0"
    expect ask("bob", "ack {id} ann") == "ok"
    expect status("complete") == "complete=true"
  })
}

test "a tracker whose write was refused still counts, and one resynced clears them all" {
  counts = "complete done broken_trackers"
  with_server("--pages 3", () => {
    finish_pages()
    expect ask("tracker", "write 0 0") == "stale 0"
    expect write_bytes("tracker", "write 1 5", 1s).bytes() == ""
    close("tracker")
    expect ask_and_reset("write 9 1") == "error no such page"
    expect status(counts) == "complete=false done=3 broken_trackers=2"
    for _ in 0..2 {
      expect ask("operator", "resynced") == "ok"
      expect status(counts) == "complete=true done=3 broken_trackers=0"
    }
  })
}

test "a connection that breaks in its first write is a broken tracker" {
  with_server("--pages 1", () => {
    finish_pages()
    expect write_bytes("curt", "stat", 1s).bytes() == ""
    close("curt")
    expect_bad_command("stranger", "hello")
    expect status("complete broken_trackers") == "complete=true broken_trackers=0"

    expect write_bytes("closer", "write 0 7", 1s).bytes() == ""
    close("closer")
    wait(1s)
    expect status("broken_trackers") == "broken_trackers=1"
    socket = connect()
    _ = Net.write(socket, "write 0")
    wait(100ms)
    Net.reset_on_close(socket)
    _ = take socket
    wait(1s)
    expect status("broken_trackers") == "broken_trackers=2"
    expect_bad_command("bad", "write 0 -1")
    expect status("broken_trackers") == "broken_trackers=3"
    expect ask("overlong", "write 0 {"1".repeat(300)}") == "error line too long"
    expect status("broken_trackers") == "broken_trackers=4"

    expect ask("operator", "page 0") == "page state=done latest=0 acknowledged=0"
    expect ask("operator", "switch 0\nresynced") == "aborted broken_tracker\nok"
    expect parse_switched(ask("operator", "switch 0")).1 == "final_copies=0 total_copies=1"
  })
}

test "a tracker whose replies can't be sent is broken" {
  with_server("--pages 1", () => {
    finish_pages()
    socket = stuck_tracker()
    expect status("broken_trackers") == "broken_trackers=0"
    wait(2m)
    expect status("complete broken_trackers") == "complete=false broken_trackers=1"
    _ = take socket
  })
}

// The first replies nearly fill the 64 KB that may go unread, and the rest are sent together.
test "a bad line is counted at once, even if its reply has to wait" {
  with_server("--pages 1", () => {
    finish_pages()
    socket = connect()
    _ = Net.write(socket, "write 0 0\n{"status\n".repeat(250)}")
    wait(1s)
    _ = Net.write(socket, "{"status\n".repeat(100)}hello\n")
    wait(1s)
    expect status("complete broken_trackers") == "complete=false broken_trackers=1"
    _ = take socket
  })
}

test "a tracker that has sent resynced can still break" {
  with_server("--pages 1", () => {
    finish_pages()
    expect ask("tracker", "write 0 0\nresynced\nhello") == "stale 0\nok\nerror bad command"
    expect status("complete broken_trackers") == "complete=false broken_trackers=1"
  })
}

test "a shutdown breaks no tracker, whatever it's doing" {
  with_server("--pages 1", () => {
    finish_pages()
    expect ask("idle", "write 0 0") == "stale 0"
    expect ask("waiting", "write 0 0\nnext waiting") == "stale 0"
    expect write_bytes("partway", "write 0 0\nwrite", 1s).bytes() == "stale 0\n"
    socket = stuck_tracker()
    since = checkpoint()
    send_sigterm()
    expect since.exit_codes() == [0]
    expect not since.was_logged("broken tracker")
    _ = take socket
  })
}

test "a tracker's own fault still counts during a shutdown" {
  (line, refusal) = each(("hello", "error bad command"), ("x".repeat(300), "error line too long"))
  with_server("--pages 1", () => {
    finish_pages()
    expect ask("tracker", "write 0 0\nnext tracker\n{line}") == "stale 0"
    since = checkpoint()
    send_sigterm()
    expect receive("tracker") == "none\n{refusal}"
    expect logged(since, "warn") == [`"msg":"broken tracker","broken_trackers":1}`]
  })
}
