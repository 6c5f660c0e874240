// These tests run the real main on a simulated network and clock.
import net
import server/scenarios {
  Checkpoint, checkpoint, close, kill, run_command, send_sigterm, start, wait, write_bytes,
}
import ./scenes/helpers {
  ask, ask_and_reset, connect, expect_bad_command, fill_batches, finish_pages, logged, next_batch,
  parse_batch, parse_switched, receive, status, take_page,
}

with scenarios

pub fn with_server(flags: Str, scene: fn()) {
  scenarios.run(main, settings: "--listen 127.0.0.1:8090 {flags}".words().list(), scene)
}

fn logged_switches(since: Checkpoint) -> List<Text> {
  since.log_lines()
    .filter(line => line.contains(`"msg":"switch`))
    .filter_map(line => Text(try line.cut_text(`"level":`).1))
}

fn logged_abort(reason: Str) -> Text { `"warn","msg":"switch aborted","reason":"` + reason + `"}` }

test "a write is recorded only if it's newer, and inside the guest" {
  with_server("--pages 4", () => {
    expect ask("tracker", "write 3 5") == "ok"
    expect ask("tracker", "write 3 5") == "stale 5"
    expect ask("other tracker", "write 3 4") == "stale 5"
    expect ask("tracker", "write 0 0") == "stale 0"
    expect ask("tracker", "write 4 1") == "error no such page"
    expect ask("tracker", "write 3 9223372036854775807") == "ok"
  })
}

test "batches stay within whichever limit is tighter" {
  limit = each("--batch-size 2", "--byte-budget 12287", "--page-size 524288")
  with_server("--pages 3 {limit}", () => {
    expect ask("tracker", "write 1 7") == "ok"
    expect next_batch("ann").1 == "0:0 1:7"
    expect next_batch("bob").1 == "2:0"
    expect ask("ann", "next ann 0") == "none"
  })
}

test "a rewritten page reaches no sender until its earlier copy is acknowledged" {
  with_server("--pages 2", () => {
    (id, _) = next_batch("ann")
    expect ask("tracker", "write 1 1\nwrite 1 2") == "ok\nok"
    expect ask("bob", "next bob 0") == "none"
    expect ask("ann", "ack {id} ann") == "ok"
    expect next_batch("bob").1 == "1:2"
    expect ask("ann", "ack {id} ann") == "error no such batch"
  })
}

test "waiting senders are served in the order they came, as soon as there are pages" {
  with_server("--pages 3 --batch-size 1", () => {
    ids = List.filled_by(3, _ => next_batch("early").0)
    for id in ids[..2] { expect ask("early", "ack {id} early") == "ok" }
    for sender in ["ann", "bob", "cat", "dan"] { expect ask(sender, "next {sender}") == "" }
    expect status("waiting_senders") == "waiting_senders=4"

    expect ask("tracker", "write 1 1\nwrite 0 1\nwrite 2 1") == "ok\nok\nok"
    expect parse_batch(receive("ann")).1 == "1:1"
    expect parse_batch(receive("bob")).1 == "0:1"
    expect receive("cat") == ""

    expect ask("early", "ack {ids[2]} early") == "ok"
    expect parse_batch(receive("cat")).1 == "2:1"
    expect receive("dan") == ""
  })
}

// No page is rewritten, so it's only the room for a batch that wakes a sender. A missed wake-up
// would be made good within a second, which `receive` doesn't wait for.
test "at 10,000 batches in flight, each acknowledgment serves the next waiting sender" {
  with_server("--pages 10003 --batch-size 1 LOG_LEVEL=warn", () => {
    ids = fill_batches("early").map(batch => batch.0)
    for sender in ["ann", "bob"] { expect ask(sender, "next {sender}") == "" }
    wait(5s)
    expect status("dirty in_flight waiting_senders") == "dirty=3 in_flight=10000 waiting_senders=2"

    expect ask("early", "ack {ids[0]} early") == "ok"
    expect parse_batch(receive("ann")).1 == "10000:0"
    expect ask("early", "ack {ids[0]} early") == "error no such batch"
    expect receive("bob") == ""

    expect ask("early", "ack {ids[9999]} early\nnext early 0") == "ok\nnone"
    expect parse_batch(receive("bob")).1 == "10001:0"
    expect status("dirty in_flight waiting_senders") == "dirty=1 in_flight=10000 waiting_senders=0"
  })
}

test "a sender that leaves while it waits takes nothing" {
  with_server("--pages 1", () => {
    (id, _) = next_batch("ann")
    expect ask("ann", "ack {id} ann\nnext ann") == "ok"
    expect ask("bob", "next bob 9223372036854775807") == ""
    close("ann")
    wait(5m)
    expect ask("tracker", "write 0 1") == "ok"
    expect parse_batch(receive("bob")).1 == "0:1"
  })
}

test "a wait ends when its time runs out" {
  with_server("--pages 1", () => {
    _ = next_batch("ann")
    expect ask("bob", "next bob 1500") == ""
    wait(600ms)
    expect receive("bob") == "none"
  })
}

test "migration is complete only while every latest generation is acknowledged" {
  counts = "complete dirty in_flight done"
  with_server("--pages 3", () => {
    expect status(counts) == "complete=false dirty=3 in_flight=0 done=0"
    (first, _) = next_batch("ann")
    expect ask("tracker", "write 2 1") == "ok"
    expect status(counts) == "complete=false dirty=0 in_flight=3 done=0"
    expect ask("ann", "ack {first} ann") == "ok"
    expect status(counts) == "complete=false dirty=1 in_flight=0 done=2"
    expect ask("ann", "ack {next_batch("ann").0} ann") == "ok"
    expect status(counts) == "complete=true dirty=0 in_flight=0 done=3"
    expect ask("tracker", "write 0 1") == "ok"
    expect status(counts) == "complete=false dirty=1 in_flight=0 done=2"
  })
}

test "a page that's rewritten in flight has two copies left, however often it's rewritten" {
  with_server("--pages 3 --batch-size 2", () => {
    expect ask("operator", "status")
      .ends_with(" broken_trackers=0 phase=copying left=3 late_writes=0")
    (id, _) = next_batch("ann")
    expect status("left") == "left=3"
    expect ask("tracker", "write 0 1\nwrite 0 2\nwrite 2 1") == "ok\nok\nok"
    expect status("dirty in_flight left") == "dirty=1 in_flight=2 left=4"
    expect ask("ann", "ack {id} ann") == "ok"
    expect status("left") == "left=2"
    finish_pages()
    expect status("left") == "left=0"
  })
}

test "the rates cover the last five seconds, and a page is dirtied once for each copy it needs" {
  rates = "writes_per_second dirtied_per_second sent_per_second"
  with_server("--pages 10", () => {
    (id, _) = next_batch("ann")
    expect ask("tracker", "write 0 1\nwrite 0 2\nwrite 0 2") == "ok\nok\nstale 2"
    expect status(rates) == "writes_per_second=0.4 dirtied_per_second=0.2 sent_per_second=0.0"
    expect ask("ann", "ack {id} ann") == "ok"
    expect ask("tracker", "write 0 3\nwrite 1 1\nwrite 1 2") == "ok\nok\nok"
    expect status(rates) == "writes_per_second=1.0 dirtied_per_second=0.4 sent_per_second=2.0"
    wait(5s)
    expect status(rates) == "writes_per_second=0.0 dirtied_per_second=0.0 sent_per_second=0.0"
  })
}

test "an operator can follow one page" {
  with_server("--pages 1", () => {
    expect ask("tracker", "write 0 3") == "ok"
    expect ask("operator", "page 0") == "page state=dirty latest=3 acknowledged=none"
    (id, _) = next_batch("ann")
    expect ask("operator", "page 0")
      == "page state=in_flight batch={id} sending=3 latest=3 acknowledged=none"
    expect ask("ann", "ack {id} ann") == "ok"
    expect ask("operator", "page 0") == "page state=done latest=3 acknowledged=3"
    expect ask("operator", "page 1") == "error no such page"
  })
}

test "a lost sender's batch stays in flight until another finishes it" {
  with_server("--pages 4 --batch-size 2", () => {
    (anns, _) = next_batch("ann")
    (bobs, _) = next_batch("bob")
    close("ann")
    expect ask("tracker", "write 1 5") == "ok"
    wait(5m)
    expect ask("cat", "next cat 0") == "none"

    expect ask("cat", "batches") == "batches {anns}:ann {bobs}:bob"
    expect ask("cat", "show {anns}") == "batch {anns} 0:0 1:0"
    expect ask("cat", "ack {anns} ann") == "ok"
    (cats, pages) = next_batch("cat")
    expect pages == "1:5"
    expect ask("cat", "show {anns}") == "error no such batch"
    expect ask("cat", "batches") == "batches {bobs}:bob {cats}:cat"
  })
}

test "an acknowledgment under another name doesn't release a batch's pages" {
  with_server("--pages 2 --batch-size 1", () => {
    expect next_batch("ann").1 == "0:0"
    (bobs, pages) = next_batch("bob")
    expect pages == "1:0"
    expect ask("tracker", "write 1 5") == "ok"

    since = checkpoint()
    expect ask("ann", "ack {bobs} ann") == "error batch held by bob"
    expect ask("ann", "ack {bobs} Bob") == "error batch held by bob"
    expect ask("ann", "next ann 0") == "none"
    expect ask("operator", "page 1")
      == "page state=in_flight batch={bobs} sending=0 latest=5 acknowledged=none"
    expect status("dirty in_flight done sent_per_second")
      == "dirty=0 in_flight=2 done=0 sent_per_second=0.0"
    expect since.log_lines() == []

    expect ask("bob", "ack {bobs} bob") == "ok"
    expect parse_batch(ask("ann", "next ann 0")).1 == "1:5"
    expect ask("bob", "ack {bobs} bob") == "error no such batch"
    expect ask("ann", "ack {bobs} ann") == "error no such batch"
  })
}

test "a dead sender's batch is acknowledged under its name, from any connection" {
  with_server("--pages 1", () => {
    (id, _) = next_batch("ann")
    close("ann")
    expect_bad_command("nameless", "ack {id}")

    expect ask("bob", "batches") == "batches {id}:ann"
    expect ask("bob", "show {id}") == "batch {id} 0:0"
    expect ask("bob", "ack {id} bob") == "error batch held by ann"
    expect ask("bob", "ack {id} ann") == "ok"
    expect status("complete") == "complete=true"
  })
}

test "batches are listed oldest first, and a new limit doesn't change one in flight" {
  with_server("--pages 6 --batch-size 2", () => {
    ids = ["ann", "bob", "cat"].map(sender => next_batch(sender).0)
    expect ask("ann", "ack {ids[0]} ann") == "ok"
    expect ask("operator", "set batch_size 1\nset byte_budget 4096") == "ok\nok"
    expect ask("operator", "batches") == "batches {ids[1]}:bob {ids[2]}:cat"
    expect ask("operator", "show {ids[1]}") == "batch {ids[1]} 2:0 3:0"
  })
}

test "an id from before a restart acknowledges nothing" {
  with_server("--pages 2", () => {
    (old_id, _) = next_batch("ann")
    kill()
    start([])
    expect next_batch("bob").1 == "0:0 1:0"
    expect ask("ann again", "ack {old_id} bob") == "error no such batch"
  })
}

test "an operator's limits apply from the next batch" {
  with_server("--pages 9", () => {
    expect ask("operator", "set batch_size 3") == "ok"
    expect next_batch("ann").1 == "0:0 1:0 2:0"
    expect ask("operator", "set byte_budget 8192") == "ok"
    expect next_batch("ann").1 == "3:0 4:0"
    expect status("batch_size byte_budget") == "batch_size=3 byte_budget=8192"
  })
}

test "a limit that can't work is refused, and changes nothing" {
  with_server("--pages 9", () => {
    bad_size = "error the batch size must be from 1 to 65536"
    expect ask("operator", "set batch_size 0") == bad_size
    expect ask("operator", "set batch_size 65537") == bad_size
    bad_budget = "error the byte budget must hold at least one page"
    expect ask("operator", "set byte_budget 4095") == bad_budget
    expect status("batch_size byte_budget") == "batch_size=256 byte_budget=1048576"
  })
}

test "the server doesn't start with limits that it can't work with" {
  flags = each("--pages 0", "--pages 1 --batch-size 0", "--pages 1 --byte-budget 4095")
  scenarios.run(main, autostart: false, () => {
    expect run_command("--listen 127.0.0.1:8090 {flags}").exit_code == 2
  })
}

test "batches, acknowledgments and requeues are logged with their pages and generations" {
  with_server("--pages 2", () => {
    since = checkpoint()
    (id, _) = next_batch("ann")
    expect ask("tracker", "write 1 7") == "ok"
    expect ask("ann", "ack {id} ann") == "ok"

    lines = logged(since, "info")
    batch = `"sender":"ann","batch":` + id
    expect lines == [
      `"msg":"page batched",` + batch + `,"page":0,"generation":0}`,
      `"msg":"page batched",` + batch + `,"page":1,"generation":0}`,
      `"msg":"page acknowledged",` + batch + `,"page":0,"generation":0}`,
      `"msg":"page acknowledged",` + batch + `,"page":1,"generation":0}`,
      `"msg":"page requeued",` + batch + `,"page":1,"generation":7}`,
    ]
  })
}

test "LOG_LEVEL=warn leaves the pages out of the log" {
  with_server("--pages 2 LOG_LEVEL=warn", () => {
    since = checkpoint()
    expect ask("ann", "ack {next_batch("ann").0} ann") == "ok"
    expect since.log_lines() == []
  })
}

test "a bad line closes the connection, and what follows it isn't run" {
  line = each(
    "",
    "eat 1",
    "write 1",
    "write -1 1",
    "write 1 -1",
    "write 1 9223372036854775808",
    "next",
    "next a=b",
    "next a -1",
    "next {"a".repeat(65)}",
    "ack 1",
    "ack 1 a=b",
  )
  with_server("--pages 4", () => {
    expect_bad_command("a", "{line}\nwrite 1 1")
    expect ask("b", "write 1 1") == "ok"
  })
}

test "a line that's cut off by a disconnect isn't run" {
  with_server("--pages 1", () => {
    (id, _) = next_batch("ann")
    expect write_bytes("ann", each("ack {id} ann", "write 0 12"), 1s).bytes() == ""
    close("ann")
    wait(1s)
    expect ask("operator", "page 0")
      == "page state=in_flight batch={id} sending=0 latest=0 acknowledged=none"
  })
}

test "a line may have 256 bytes and no more" {
  with_server("--pages 4", () => {
    expect ask("a", "write 1 {1.zero_pad(248)}") == "ok"
    expect ask("a", "write 1 {2.zero_pad(249)}") == "error line too long"
  })
}

test "a line that's too long closes the connection" {
  with_server("--pages 4", () => {
    reply = write_bytes("a", "write 1 {"0".repeat(300)}\n", 1s)
    expect reply.bytes() == "error line too long\n" and reply.is_closed()
  })
}

test "a client that has sent a command may stay silent, but not partway through a line" {
  with_server("--pages 4", () => {
    expect ask("quiet", "write 0 1") == "ok"
    expect write_bytes("stuck", "write 1 1\nwrite", 1s).bytes() == "ok\n"
    wait(5m)
    expect ask("quiet", "write 0 2") == "ok"
    expect write_bytes("stuck", "", 1s).is_closed()
  })
}

test "a client has 60 seconds for its first command, or for the rest of a line" {
  with_server("--pages 4", () => {
    _ = write_bytes("slow", each("", "write 1 1\nwrite"), 1s)
    wait(57s)
    expect not write_bytes("slow", "", 1s).is_closed()
    wait(2s)
    expect write_bytes("slow", "", 1s).is_closed()
  })
}

test "a shutdown doesn't wait for an idle client or a waiting sender" {
  with_server("--pages 4", () => {
    _ = next_batch("ann")
    expect ask("bob", "next bob") == ""
    expect ask("tracker", "write 0 1") == "ok"
    since = checkpoint()
    send_sigterm()
    expect since.exit_codes() == [0]
    expect checkpoint().at - since.at < 1000
    expect receive("bob") == "none"
  })
}

test "each `await` is answered as soon as few enough copies are left, whoever waits ahead of it" {
  with_server("--pages 3 --batch-size 2", () => {
    (first, pages) = next_batch("ann")
    expect pages == "0:0 1:0"
    expect ask("tracker", "write 0 1\nwrite 0 2\nwrite 2 1") == "ok\nok\nok"
    expect ask("operator", "await 3 0") == "none"
    expect ask("operator", "await 4 0") == "ready 4"
    for most in [0, 2, 3] { expect ask("for {most}", "await {most}") == "" }
    expect status("waiting_senders") == "waiting_senders=0"

    expect ask("ann", "ack {first} ann") == "ok"
    expect [0, 2, 3].map(most => receive("for {most}")) == ["", "ready 2", "ready 2"]
    (second, requeued) = next_batch("ann")
    expect requeued == "2:1 0:2"
    expect ask("ann", "ack {second} ann") == "ok"
    expect receive("for 0") == "ready 0"
    expect status("complete phase") == "complete=true phase=copying"
  })
}

test "all who await one goal are answered, though others have left it or timed out" {
  with_server("--pages 1", () => {
    (id, _) = next_batch("ann")
    for name in ["leaver", "bob", "cat"] { expect ask(name, "await 0") == "" }
    expect ask("hasty", "await 0 1500") == ""
    close("leaver")
    wait(600ms)
    expect receive("hasty") == "none"
    expect ask("ann", "ack {id} ann") == "ok"
    expect ["bob", "cat"].map(name => receive(name)) == ["ready 0", "ready 0"]
  })
}

test "an `await` isn't ready while a tracker is broken" {
  with_server("--pages 1", () => {
    expect ask_and_reset("write 0 0") == "stale 0"
    expect ask("waiter", "await 5") == ""
    finish_pages()
    expect receive("waiter") == ""
    expect ask("operator", "resynced") == "ok"
    expect receive("waiter") == "ready 0"
  })
}

test "a bad `await` or `switch` closes its connection, and switches nothing" {
  line = each("await", "await -1", "await 1 2 3", "switch x", "switch 1 2")
  with_server("--pages 1", () => {
    finish_pages()
    expect_bad_command("a", "{line}\nswitch")
    expect status("phase") == "phase=copying"
  })
}

test "a switch waits for the last copies, and reports its downtime" {
  with_server("--pages 3", () => {
    finish_pages()
    expect ask("tracker", "write 1 1") == "ok"
    (first, pages) = next_batch("ann")
    expect pages == "1:1"
    expect ask("tracker", "write 1 2") == "ok"
    since = checkpoint()
    expect ask("switcher", "switch") == ""
    expect status("waiting_senders phase left") == "waiting_senders=0 phase=switching left=2"
    expect ask("rival", "switch") == "error already switching"
    expect ask("tracker", "write 1 2\nwrite 9 1") == "stale 2\nerror no such page"
    wait(200ms)
    expect ask("ann", "ack {first} ann") == "ok"
    (second, requeued) = next_batch("ann")
    expect requeued == "1:2"
    expect ask("bob", "next bob") == "" and ask("waiter", "await 0") == ""
    expect receive("switcher") == ""

    elapsed_ms = checkpoint().at - since.at
    expect ask("ann", "ack {second} ann") == "ok"
    expect receive("bob") == "finished" and receive("waiter") == "finished"
    reply = receive("switcher")
    (downtime_ms, copies) = parse_switched(reply)
    expect copies == "final_copies=2 total_copies=5"
    expect downtime_ms >= 200 and (downtime_ms - elapsed_ms).abs() <= 10
    expect status("complete phase left late_writes")
      == "complete=true phase=switched left=0 late_writes=0"
    expect ask("rival", "switch 0") == reply
    expect ask("ann", "next ann 0") == "finished"
    figures = `"downtime_ms":` + "{downtime_ms}" + `,"final_copies":2,"total_copies":5}`
    expect logged_switches(since) == [`"info","msg":"switched",` + figures]
  })
}

test "a write aborts a switch, even if the last acknowledgment is right behind it" {
  with_server("--pages 1", () => {
    (id, _) = next_batch("ann")
    since = checkpoint()
    expect ask("switcher", "switch") == ""
    expect ask("client", "write 0 1\nack {id} ann") == "ok\nok"
    expect receive("switcher") == "aborted write"
    expect logged_switches(since) == [logged_abort("write")]
    expect status("phase left") == "phase=copying left=1"
    finish_pages()
    expect status("complete phase") == "complete=true phase=copying"
    expect ask("switcher", "switch 0") == "switched downtime_ms=0 final_copies=0 total_copies=2"
  })
}

test "a write to a page that's dirty already aborts a switch, and the next can begin at once" {
  with_server("--pages 1", () => {
    expect ask("first", "switch") == ""
    expect ask("second", "write 0 1\nswitch") == "ok"
    expect receive("first") == "aborted write"
    expect status("phase") == "phase=switching"
    finish_pages()
    expect parse_switched(receive("second")).1 == "final_copies=1 total_copies=1"
  })
}

test "a broken tracker aborts a switch, but doesn't undo one" {
  with_server("--pages 1", () => {
    (id, _) = next_batch("ann")
    since = checkpoint()
    expect ask("switcher", "switch") == ""
    expect ask_and_reset("write 0 0") == "stale 0"
    expect receive("switcher") == "aborted broken_tracker"
    expect ask("ann", "ack {id} ann") == "ok"
    expect ask("switcher", "switch") == "aborted broken_tracker"
    expect logged_switches(since) == List.filled(2, logged_abort("broken_tracker"))
    expect ask("waiter", "await 5") == ""

    expect ask("operator", "resynced") == "ok"
    expect receive("waiter") == "ready 0"
    switched = "switched downtime_ms=0 final_copies=0 total_copies=1"
    expect ask("switcher", "switch") == switched
    expect ask_and_reset("write 0 0") == "stale 0"
    expect status("complete broken_trackers phase")
      == "complete=false broken_trackers=1 phase=switched"
    expect ask("switcher", "switch") == switched
  })
}

test "a timeout, a client's leaving and a shutdown each abort a switch, and change nothing else" {
  with_server("--pages 1", () => {
    (id, _) = next_batch("ann")
    since = checkpoint()
    expect ask("switcher", "switch 0") == "aborted timeout"
    expect write_bytes("switcher", "switch 300\n", 299ms).bytes() == ""
    wait(10ms)
    expect receive("switcher") == "aborted timeout"
    expect ask("leaver", "switch") == ""
    close("leaver")
    wait(10ms)
    expect status("phase") == "phase=copying"
    expect ask("operator", "batches") == "batches {id}:ann"
    expect ask("ann", "ack {id} ann") == "ok"
    expect status("complete phase") == "complete=true phase=copying"
    expect ask("tracker", "write 0 1") == "ok"

    expect ask("switcher", "switch") == "" and ask("waiter", "await 0") == ""
    send_sigterm()
    expect receive("switcher") == "aborted shutdown" and receive("waiter") == "none"
    expect since.exit_codes() == [0]
    expect logged_switches(since)
      == ["timeout", "timeout", "client_left", "shutdown"].map(reason => logged_abort(reason))
  })
}

test "an acknowledgment that's run during a shutdown doesn't switch" {
  with_server("--pages 1", () => {
    (id, _) = next_batch("ann")
    var clients: List<(Text, Text)> = [("ann", "next ann\nack {id} ann"), ("switcher", "switch")]
    if each(true, false) { clients.reverse() }
    for (name, lines) in clients { expect ask(name, lines) == "" }
    send_sigterm()
    expect receive("ann") == "none\nok" and receive("switcher") == "aborted shutdown"
  })
}

test "a switch doesn't begin while its client leaves earlier replies unread" {
  with_server("--pages 1", () => {
    socket = connect()
    _ = Net.write(socket, "status\n".repeat(250))
    wait(1s)
    _ = Net.write(socket, "{"status\n".repeat(100)}switch 100\n")
    wait(1s)
    expect status("phase") == "phase=copying"
    _ = take socket
  })
}

test "a write just after the switch is refused, and the migration is never complete again" {
  with_server("--pages 1", () => {
    (id, _) = next_batch("ann")
    since = checkpoint()
    expect ask("switcher", "switch") == ""
    expect ask("client", "ack {id} ann\nwrite 0 1") == "ok\nerror switched"
    expect parse_switched(receive("switcher")).1 == "final_copies=1 total_copies=1"
    expect ask("client", "write 0 0\nwrite 1 1") == "stale 0\nerror no such page"
    expect ask("client", "write 0 1") == "error switched"
    expect ask("operator", "page 0") == "page state=done latest=0 acknowledged=0"
    expect ask("ann", "next ann") == "finished"
    expect status("writes_per_second dirtied_per_second")
      == "writes_per_second=0.0 dirtied_per_second=0.0"

    expect ask("operator", "resynced") == "ok"
    expect status("complete phase left late_writes")
      == "complete=false phase=switched left=0 late_writes=2"
    expect logged(since, "warn")
      == List.filled(2, Text(`"msg":"late write","page":0,"generation":1}`))
  })
}

test "a switch whose time runs out as the last page lands is either made or aborted" {
  delay = each(18ms, 19ms, 20ms, 21ms, 22ms)
  with_server("--pages 1", () => {
    (id, _) = next_batch("ann")
    (reply, acknowledged) = tasks.all(
      () => ask("switcher", "switch 20"),
      () => {
        _ = tasks.sleep(delay)
        ask("ann", "ack {id} ann")
      },
    )
    expect acknowledged == "ok"
    if delay != 20ms { expect reply.starts_with("switched ") == (delay < 20ms) }
    if reply == "aborted timeout" {
      expect status("phase") == "phase=copying" and ask("tracker", "write 0 1") == "ok"
    } else {
      expect parse_switched(reply).1 == "final_copies=1 total_copies=1"
      expect ask("tracker", "write 0 1") == "error switched"
    }
  })
}

test "a switch that's made at once tells every sender, and later waits finish whatever breaks" {
  senders = ["ann", "bob", "cat"]
  with_server("--pages 1", () => {
    finish_pages()
    for sender in senders { expect ask(sender, "next {sender}") == "" }
    expect ask("switcher", "switch") == "switched downtime_ms=0 final_copies=0 total_copies=1"
    for sender in senders { expect receive(sender) == "finished" }
    expect status("waiting_senders") == "waiting_senders=0"

    expect ask_and_reset("write 0 1") == "error switched"
    for line in ["next ann", "next ann 0", "await 0", "await 5 0"] {
      expect ask("ann", line) == "finished"
    }
  })
}

test "a page that's taken ahead of the queue goes out in a batch like any other" {
  with_server("--pages 5 --batch-size 2", () => {
    expect ask("tracker", "write 3 7") == "ok"
    since = checkpoint()
    (id, pages) = take_page(3)
    expect pages == "3:7"
    expect ask("operator", "show {id}") == "batch {id} 3:7"
    expect ask("operator", "page 3")
      == "page state=in_flight batch={id} sending=7 latest=7 acknowledged=none"
    expect status("dirty in_flight done left") == "dirty=4 in_flight=1 done=0 left=5"

    (second, second_pages) = next_batch("bob")
    (third, third_pages) = next_batch("bob")
    expect second_pages == "0:0 1:0" and third_pages == "2:0 4:0"
    expect second.to_int() == id.to_int().map(number => number + 1)
    expect ask("operator", "batches") == "batches {id}:ann {second}:bob {third}:bob"
    expect ask("bob", "ack {id} bob") == "error batch held by ann"
    expect ask("ann", "ack {id} ann") == "ok"
    expect ask("ann", "take ann 3") == "done 7"

    lines = logged(since, "info")
    fields = `"sender":"ann","batch":` + id + `,"page":3,"generation":7}`
    expect lines.filter(line => line.contains(`"page":3,`))
      == [`"msg":"page batched",` + fields, `"msg":"page acknowledged",` + fields]
  })
}

test "a taken page that's rewritten in flight joins the back of the queue" {
  with_server("--pages 3", () => {
    (id, pages) = take_page(1)
    expect pages == "1:0"
    expect ask("tracker", "write 1 4") == "ok"
    expect status("left") == "left=4"
    expect ask("ann", "ack {id} ann") == "ok"
    expect next_batch("bob").1 == "0:0 2:0 1:4"
  })
}

test "a taken page doesn't get its old place back when it's written again" {
  with_server("--pages 3", () => {
    finish_pages()
    expect ask("ann", "take ann 2") == "done 0"
    expect status("complete") == "complete=true"
    expect ask("tracker", "write 2 1\nwrite 0 1\nwrite 1 1") == "ok\nok\nok"
    (id, pages) = take_page(0)
    expect pages == "0:1"
    expect ask("ann", "ack {id} ann") == "ok"
    expect ask("tracker", "write 0 2") == "ok"
    expect next_batch("bob").1 == "2:1 1:1 0:2"
    expect ask("bob", "next bob 0") == "none"
  })
}

test "`take` works while a switch waits, and gets `finished` after it" {
  with_server("--pages 2", () => {
    expect ask("switcher", "switch") == ""
    batches = [take_page(1), take_page(0)]
    expect batches.map(batch => batch.1) == ["1:0", "0:0"]
    expect ask("bob", "next bob 0") == "none"
    expect status("phase left") == "phase=switching left=2"
    for (id, _) in batches { expect ask("ann", "ack {id} ann") == "ok" }
    expect parse_switched(receive("switcher")).1 == "final_copies=2 total_copies=2"
    expect ask("ann", "take ann 0\ntake ann 2") == "finished\nerror no such page"
    expect ask("tracker", "write 0 1\ntake ann 0") == "error switched\nfinished"
  })
}

test "at 10,000 batches in flight, `take` gets no batch, but still says that a page is done" {
  with_server("--pages 10002 --batch-size 1 LOG_LEVEL=warn", () => {
    expect ask("ann", "ack {take_page(0).0} ann") == "ok"
    batches = fill_batches("bob")
    expect batches[0].1 == "1:0" and batches[9999].1 == "10000:0"
    expect ask("ann", "take ann 10001") == "none"
    expect ask("operator", "page 10001") == "page state=dirty latest=0 acknowledged=none"
    expect ask("ann", "take ann 0") == "done 0"
    expect ask("bob", "ack {batches[0].0} bob") == "ok"
    expect take_page(10_001).1 == "10001:0"
  })
}

test "a bad `take` closes its connection, but one outside the guest doesn't" {
  with_server("--pages 1", () => {
    expect ask("ann", "take ann 1\ntake ann 1") == "error no such page\nerror no such page"
    for index, line in ["take", "take ann", "take ann -1", "take a:b 0", "take ann 0 0"] {
      expect_bad_command("client {index}", line)
    }

    expect status("dirty in_flight") == "dirty=1 in_flight=0"
  })
}

test "any page of a large guest can be taken, and `next` skips it" {
  with_server("--pages 1048576", () => {
    for page in [1_048_575, 524_288, 1] { expect take_page(page).1 == "{page}:0" }
    expect next_batch("bob").1
      == List
        .filled_by(257, page => page)
        .filter(page => page != 1)
        .map(page => "{page}:0")
        .join(" ")
  })
}

test "a long batch arrives whole and in order, also among other replies" {
  pages = each(511, 512, 513, 1024, 1025, 3000)
  with_server("--pages {pages} --batch-size 3000 --page-size 1 LOG_LEVEL=warn", () => {
    replies = ask("ann", "batches\nnext ann\nnext ann 0").lines()
    expect replies.size == 3 and replies[0] == "batches" and replies[2] == "none"
    (id, listed) = parse_batch(replies[1])
    expect listed == List.filled_by(pages, page => "{page}:0").join(" ")
    expect ask("operator", "show {id}") == replies[1]
  })
}

test "`take` of a page in flight gets `none`, and changes nothing" {
  with_server("--pages 2 --batch-size 1", () => {
    (id, _) = parse_batch(ask("ann", each("next ann", "take ann 0")))
    since = checkpoint()
    expect ask("ann", "take ann 0\ntake bob 0") == "none\nnone"
    expect ask("tracker", "write 0 5") == "ok"
    expect ask("ann", "take ann 0\ntake bob 0") == "none\nnone"
    expect ask("operator", "batches") == "batches {id}:ann"
    expect status("dirty in_flight left") == "dirty=1 in_flight=1 left=3"
    expect since.log_lines() == []
    expect ask("ann", "ack {id} ann") == "ok"
    expect take_page(0).1 == "0:5"
  })
}
