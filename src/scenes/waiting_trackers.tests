// A tracker that waits in `next`, `await` or `switch` can't leave unnoticed.
import net
import tasks
import server/scenarios { close, wait, write_bytes }
import ../main { with_server }
import ./helpers {
  ask, connect, finish_pages, next_batch, parse_batch, read_replies, receive, status,
}

with scenarios

fn writes_to_page_0(first: Int, last: Int) -> Text {
  List.filled_by(last - first + 1, index => "write 0 {first + index}\n").join("")
}

fn connect_tracker() -> net.Conn {
  socket = connect()
  _ = Net.write(socket, "write 0 0\n")
  expect read_replies(socket) == "stale 0\n"
  socket
}

type Wait = next | await | switch
type Seconds = Int where 2 <= it <= 5

// Most sizes are far from 64 KB, so the ones around it are drawn by themselves.
type Kilobytes = Int where 0 <= it <= 200
type Nudge = Int where -2 <= it <= 2
type Backlog = anywhere(Kilobytes) | near_limit(Nudge)

table Wait.line(self) -> Str {
  :next   => "next bob"
  :await  => "await 0"
  :switch => "switch"
}

fn Backlog.size(self) -> Int {
  match self {
    :anywhere(kilobytes) => kilobytes << 10
    :near_limit(nudge) => (64 << 10) + nudge
  }
}

test "a tracker that leaves while its `next` waits is broken" {
  with_server("--pages 1", () => {
    finish_pages()
    expect ask("tracker", "write 0 0\nnext tracker{each("", "\nwrite 0 1")}") == "stale 0"
    close("tracker")
    wait(1s)
    expect status("complete broken_trackers") == "complete=false broken_trackers=1"
  })
}

test "a tracker that leaves while it waits to switch is broken, and its later lines aren't run" {
  command = each("await 0", "switch")
  with_server("--pages 1", () => {
    expect ask("tracker", "write 0 0\n{command}\nwrite 0 1") == "stale 0"
    close("tracker")
    wait(1s)
    expect status("broken_trackers phase") == "broken_trackers=1 phase=copying"
    expect ask("operator", "page 0") == "page state=dirty latest=0 acknowledged=none"
  })
}

test "a tracker with 40,000 writes behind a wait is broken, whether or not it has closed" {
  command = each("next bob", "await 0", "switch")
  does_close = each(true, false)
  with_server("--pages 1", () => {
    (id, _) = next_batch("ann")
    socket = connect_tracker()
    _ = tasks.limit_waits(10ms, () => Net.write(socket, "{command}\n{writes_to_page_0(1, 40_000)}"))
    if does_close { Net.close(socket) }
    wait(2s)
    expect status("waiting_senders broken_trackers phase")
      == "waiting_senders=0 broken_trackers=1 phase=copying"
    expect ask("ann", "ack {id} ann") == "ok"
    expect status("complete") == "complete=false"
    expect ask("operator", "page 0") == "page state=done latest=0 acknowledged=0"
    expect ask("operator", "switch 0") == "aborted broken_tracker"
    _ = take socket
  })
}

test "a tracker may wait with 4,000 writes behind it, which are run afterwards" {
  with_server("--pages 1", () => {
    (id, _) = next_batch("ann")
    socket = connect_tracker()
    _ = Net.write(socket, "await 0\n{writes_to_page_0(1, 4000)}")
    wait(2s)
    expect status("broken_trackers") == "broken_trackers=0"
    expect ask("ann", "ack {id} ann") == "ok"
    expect read_replies(socket) == "ready 0\n{"ok\n".repeat(4000)}"
    expect ask("operator", "page 0") == "page state=dirty latest=4000 acknowledged=0"
  })
}

test "a tracker may send any amount behind a command that needn't wait" {
  with_server("--pages 1", () => {
    socket = connect()
    unwaiting = "next ann\nnext ann 0\nawait 1\nawait 0 0\nswitch 0\n"
    (_, replies) = tasks.all(
      () => Net.write(socket, "write 0 1\n{unwaiting}{writes_to_page_0(2, 40_001)}"),
      () => read_replies(socket),
    )
    id = replies.words().get(2) else panic("no batch")
    expect replies
      == "ok\nbatch {id} 0:1\nnone\nready 1\nnone\naborted timeout\n{"ok\n".repeat(40_000)}"
    _ = take socket
    wait(1s)
    expect status("broken_trackers") == "broken_trackers=0"
  })
}

// A close can hide behind the backlog, so the server has to act without seeing one.
test "a waiting tracker is either counted as broken within a second, or has every write run" (
  command: Wait,
  limit: Seconds?,
  backlog: Backlog,
  is_backlog_late: Bool,
) {
  line = command.line() + (limit.map(seconds => " {seconds}000") else "")
  writes =
    List.filled_by(backlog.size() / 128 + 1, index => "write 0 {(index + 1).zero_pad(119)}\n")
  with_server("--pages 1", () => {
    (id, _) = next_batch("ann")
    socket = connect_tracker()
    _ = Net.write(socket, "{line}\n")
    if is_backlog_late { wait(700ms) }
    _ = tasks.limit_waits(10ms, () => Net.write(socket, writes.join("")[..backlog.size()]))
    wait(990ms)

    is_broken = backlog.size() >= 64 << 10
    expect is_broken == (Net.peek(socket) is not :quiet)
    expect status("broken_trackers") == "broken_trackers={if is_broken { 1 } else { 0 }}"

    // The wait ends when its time runs out, or else at the switch.
    if limit is none { _ = ask("ann", "ack {id} ann\nswitch 0") }
    wait(5s)
    replies = read_replies(socket).lines()
    expect replies.size == if is_broken { 0 } else { 1 + backlog.size() / 128 }
  })
}

test "a waiting tracker is passed over for a sender that came later, and is served after it" {
  with_server("--pages 2", () => {
    finish_pages()
    expect ask("tom", "write 0 0") == "stale 0"
    expect ask("tom", "next tom") == "" and ask("bob", "next bob") == ""
    expect ask("tracker", "write 0 1") == "ok"
    expect parse_batch(receive("bob")).1 == "0:1" and receive("tom") == ""
    expect ask("tracker", "write 1 1") == "ok"
    expect parse_batch(receive("tom")).1 == "1:1"
    expect status("waiting_senders broken_trackers") == "waiting_senders=0 broken_trackers=0"
  })
}

test "a tracker may look at batches and wait out each time limit, and still end cleanly" {
  waits = [("next tom 600", "none"), ("await 0 600", "none"), ("switch 600", "aborted timeout")]
  with_server("--pages 1", () => {
    (id, _) = next_batch("ann")
    expect ask("tom", "write 0 0") == "stale 0"
    expect ask("tom", "batches") == "batches {id}:ann"
    expect ask("tom", "show {id}") == "batch {id} 0:0"
    for (line, reply) in waits {
      expect write_bytes("tom", "{line}\n", 599ms).bytes() == ""
      wait(10ms)
      expect receive("tom") == reply
    }

    close("tom")
    wait(1s)
    expect status("broken_trackers phase") == "broken_trackers=0 phase=copying"
  })
}
