// `switch`: what settles one, and what the server says afterward.
import net
import tasks
import server/scenarios { Checkpoint, checkpoint, close, send_sigterm, wait, write_bytes }
import ../main { with_server }
import ./helpers {
  ask, ask_and_reset, connect, expect_bad_command, finish_pages, logged, next_batch, parse_switched,
  receive, status,
}

with scenarios

fn logged_switches(since: Checkpoint) -> List<Text> {
  since.log_lines()
    .filter(line => line.contains(`"msg":"switch`))
    .filter_map(line => Text(try line.cut_text(`"level":`).1))
}

fn logged_abort(reason: Str) -> Text { `"warn","msg":"switch aborted","reason":"` + reason + `"}` }

test "a bad `await` or `switch` closes its connection, and switches nothing" {
  line = each("await", "await -1", "await 1 2 3", "switch x", "switch 1 2")
  with_server("--pages 1", () => {
    finish_pages()
    expect_bad_command("a", "{line}\nswitch")
    expect status("phase") == "phase=copying"
  })
}

test "a switch waits for the last copies, and reports its downtime" {
  with_server("--pages 3", () => {
    finish_pages()
    expect ask("tracker", "write 1 1") == "ok"
    (first, pages) = next_batch("ann")
    expect pages == "1:1"
    expect ask("tracker", "write 1 2") == "ok"
    since = checkpoint()
    expect ask("switcher", "switch") == ""
    expect status("waiting_senders phase left") == "waiting_senders=0 phase=switching left=2"
    expect ask("rival", "switch") == "error already switching"
    expect ask("tracker", "write 1 2\nwrite 9 1") == "stale 2\nerror no such page"
    wait(200ms)
    expect ask("ann", "ack {first} ann") == "ok"
    (second, requeued) = next_batch("ann")
    expect requeued == "1:2"
    expect ask("bob", "next bob") == "" and ask("waiter", "await 0") == ""
    expect receive("switcher") == ""

    elapsed_ms = checkpoint().at - since.at
    expect ask("ann", "ack {second} ann") == "ok"
    expect receive("bob") == "finished" and receive("waiter") == "finished"
    reply = receive("switcher")
    (downtime_ms, copies) = parse_switched(reply)
    expect copies == "final_copies=2 total_copies=5"
    expect downtime_ms >= 200 and (downtime_ms - elapsed_ms).abs() <= 10
    expect status("complete phase left late_writes")
      == "complete=true phase=switched left=0 late_writes=0"
    expect ask("rival", "switch 0") == reply
    expect ask("ann", "next ann 0") == "finished"
    figures = `"downtime_ms":` + "{downtime_ms}" + `,"final_copies":2,"total_copies":5}`
    expect logged_switches(since) == [`"info","msg":"switched",` + figures]
  })
}

test "a write aborts a switch, even if the last acknowledgment is right behind it" {
  with_server("--pages 1", () => {
    (id, _) = next_batch("ann")
    since = checkpoint()
    expect ask("switcher", "switch") == ""
    expect ask("client", "write 0 1\nack {id} ann") == "ok\nok"
    expect receive("switcher") == "aborted write"
    expect logged_switches(since) == [logged_abort("write")]
    expect status("phase left") == "phase=copying left=1"
    finish_pages()
    expect status("complete phase") == "complete=true phase=copying"
    expect ask("switcher", "switch 0") == "switched downtime_ms=0 final_copies=0 total_copies=2"
  })
}

test "a write to a page that's dirty already aborts a switch, and the next can begin at once" {
  with_server("--pages 1", () => {
    expect ask("first", "switch") == ""
    expect ask("second", "write 0 1\nswitch") == "ok"
    expect receive("first") == "aborted write"
    expect status("phase") == "phase=switching"
    finish_pages()
    expect parse_switched(receive("second")).1 == "final_copies=1 total_copies=1"
  })
}

test "a broken tracker aborts a switch, but doesn't undo one" {
  with_server("--pages 1", () => {
    (id, _) = next_batch("ann")
    since = checkpoint()
    expect ask("switcher", "switch") == ""
    expect ask_and_reset("write 0 0") == "stale 0"
    expect receive("switcher") == "aborted broken_tracker"
    expect ask("ann", "ack {id} ann") == "ok"
    expect ask("switcher", "switch") == "aborted broken_tracker"
    expect logged_switches(since) == List.filled(2, logged_abort("broken_tracker"))
    expect ask("waiter", "await 5") == ""

    expect ask("operator", "resynced") == "ok"
    expect receive("waiter") == "ready 0"
    switched = "switched downtime_ms=0 final_copies=0 total_copies=1"
    expect ask("switcher", "switch") == switched
    expect ask_and_reset("write 0 0") == "stale 0"
    expect status("complete broken_trackers phase")
      == "complete=false broken_trackers=1 phase=switched"
    expect ask("switcher", "switch") == switched
  })
}

test "a timeout, a client's leaving and a shutdown each abort a switch, and change nothing else" {
  with_server("--pages 1", () => {
    (id, _) = next_batch("ann")
    since = checkpoint()
    expect ask("switcher", "switch 0") == "aborted timeout"
    expect write_bytes("switcher", "switch 300\n", 299ms).bytes() == ""
    wait(10ms)
    expect receive("switcher") == "aborted timeout"
    expect ask("leaver", "switch") == ""
    close("leaver")
    wait(10ms)
    expect status("phase") == "phase=copying"
    expect ask("operator", "batches") == "batches {id}:ann"
    expect ask("ann", "ack {id} ann") == "ok"
    expect status("complete phase") == "complete=true phase=copying"
    expect ask("tracker", "write 0 1") == "ok"

    expect ask("switcher", "switch") == "" and ask("waiter", "await 0") == ""
    send_sigterm()
    expect receive("switcher") == "aborted shutdown" and receive("waiter") == "none"
    expect since.exit_codes() == [0]
    expect logged_switches(since)
      == ["timeout", "timeout", "client_left", "shutdown"].map(reason => logged_abort(reason))
  })
}

test "an acknowledgment that's run during a shutdown doesn't switch" {
  with_server("--pages 1", () => {
    (id, _) = next_batch("ann")
    var clients: List<(Text, Text)> = [("ann", "next ann\nack {id} ann"), ("switcher", "switch")]
    if each(true, false) { clients.reverse() }
    for (name, lines) in clients { expect ask(name, lines) == "" }
    send_sigterm()
    expect receive("ann") == "none\nok" and receive("switcher") == "aborted shutdown"
  })
}

test "a switch doesn't begin while its client leaves earlier replies unread" {
  with_server("--pages 1", () => {
    socket = connect()
    _ = Net.write(socket, "status\n".repeat(250))
    wait(1s)
    _ = Net.write(socket, "{"status\n".repeat(100)}switch 100\n")
    wait(1s)
    expect status("phase") == "phase=copying"
    _ = take socket
  })
}

test "a write just after the switch is refused, and the migration is never complete again" {
  with_server("--pages 1", () => {
    (id, _) = next_batch("ann")
    since = checkpoint()
    expect ask("switcher", "switch") == ""
    expect ask("client", "ack {id} ann\nwrite 0 1") == "ok\nerror switched"
    expect parse_switched(receive("switcher")).1 == "final_copies=1 total_copies=1"
    expect ask("client", "write 0 0\nwrite 1 1") == "stale 0\nerror no such page"
    expect ask("client", "write 0 1") == "error switched"
    expect ask("operator", "page 0") == "page state=done latest=0 acknowledged=0"
    expect ask("ann", "next ann") == "finished"
    expect status("writes_per_second dirtied_per_second")
      == "writes_per_second=0.0 dirtied_per_second=0.0"

    expect ask("operator", "resynced") == "ok"
    expect status("complete phase left late_writes")
      == "complete=false phase=switched left=0 late_writes=2"
    expect logged(since, "warn")
      == List.filled(2, Text(`"msg":"late write","page":0,"generation":1}`))
  })
}

test "a switch whose time runs out as the last page lands is either made or aborted" {
  delay = each(18ms, 19ms, 20ms, 21ms, 22ms)
  with_server("--pages 1", () => {
    (id, _) = next_batch("ann")
    (reply, acknowledged) = tasks.all(
      () => ask("switcher", "switch 20"),
      () => {
        _ = tasks.sleep(delay)
        ask("ann", "ack {id} ann")
      },
    )
    expect acknowledged == "ok"
    if delay != 20ms { expect reply.starts_with("switched ") == (delay < 20ms) }
    if reply == "aborted timeout" {
      expect status("phase") == "phase=copying" and ask("tracker", "write 0 1") == "ok"
    } else {
      expect parse_switched(reply).1 == "final_copies=1 total_copies=1"
      expect ask("tracker", "write 0 1") == "error switched"
    }
  })
}

test "a switch that's made at once tells every sender, and later waits finish whatever breaks" {
  senders = ["ann", "bob", "cat"]
  with_server("--pages 1", () => {
    finish_pages()
    for sender in senders { expect ask(sender, "next {sender}") == "" }
    expect ask("switcher", "switch") == "switched downtime_ms=0 final_copies=0 total_copies=1"
    for sender in senders { expect receive(sender) == "finished" }
    expect status("waiting_senders") == "waiting_senders=0"

    expect ask_and_reset("write 0 1") == "error switched"
    for line in ["next ann", "next ann 0", "await 0", "await 5 0"] {
      expect ask("ann", line) == "finished"
    }
  })
}

test "after a switch there's no batch to list, show or acknowledge, but a limit can be set" {
  with_server("--pages 1", () => {
    expect ask("ann", "write 0 5") == "ok"
    (id, _) = next_batch("ann")
    expect ask("ann", "ack {id} ann") == "ok"
    close("ann")

    expect ask("bob", "write 0 1") == "stale 5"
    expect ask("bob", "switch 0") == "switched downtime_ms=0 final_copies=0 total_copies=1"
    expect ask("bob", "batches") == "batches"
    expect ask("bob", "show {id}\nack {id} ann") == "error no such batch\nerror no such batch"
    expect ask("bob", "set batch_size 9") == "ok"
    expect status("complete batch_size phase late_writes")
      == "complete=true batch_size=9 phase=switched late_writes=0"
  })
}
