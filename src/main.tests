// These tests run the real main on a simulated network and clock.
import server/scenarios {
  checkpoint, close, kill, run_command, send_sigterm, start, wait, write_bytes,
}
import ./scenes/helpers {
  ask, expect_bad_command, fill_batches, finish_pages, logged, next_batch, parse_batch, receive,
  status,
}

with scenarios

pub fn with_server(flags: Str, scene: fn()) {
  scenarios.run(main, settings: "--listen 127.0.0.1:8090 {flags}".words().list(), scene)
}

test "a write is recorded only if it's newer, and inside the guest" {
  with_server("--pages 4", () => {
    expect ask("tracker", "write 3 5") == "ok"
    expect ask("tracker", "write 3 5") == "stale 5"
    expect ask("other tracker", "write 3 4") == "stale 5"
    expect ask("tracker", "write 0 0") == "stale 0"
    expect ask("tracker", "write 4 1") == "error no such page"
    expect ask("tracker", "write 3 9223372036854775807") == "ok"
  })
}

test "batches stay within whichever limit is tighter" {
  limit = each("--batch-size 2", "--byte-budget 12287", "--page-size 524288")
  with_server("--pages 3 {limit}", () => {
    expect ask("tracker", "write 1 7") == "ok"
    expect next_batch("ann").1 == "0:0 1:7"
    expect next_batch("bob").1 == "2:0"
    expect ask("ann", "next ann 0") == "none"
  })
}

test "a rewritten page reaches no sender until its earlier copy is acknowledged" {
  with_server("--pages 2", () => {
    (id, _) = next_batch("ann")
    expect ask("tracker", "write 1 1\nwrite 1 2") == "ok\nok"
    expect ask("bob", "next bob 0") == "none"
    expect ask("ann", "ack {id} ann") == "ok"
    expect next_batch("bob").1 == "1:2"
    expect ask("ann", "ack {id} ann") == "error no such batch"
  })
}

test "waiting senders are served in the order they came, as soon as there are pages" {
  with_server("--pages 3 --batch-size 1", () => {
    ids = List.filled_by(3, _ => next_batch("early").0)
    for id in ids[..2] { expect ask("early", "ack {id} early") == "ok" }
    for sender in ["ann", "bob", "cat", "dan"] { expect ask(sender, "next {sender}") == "" }
    expect status("waiting_senders") == "waiting_senders=4"

    expect ask("tracker", "write 1 1\nwrite 0 1\nwrite 2 1") == "ok\nok\nok"
    expect parse_batch(receive("ann")).1 == "1:1"
    expect parse_batch(receive("bob")).1 == "0:1"
    expect receive("cat") == ""

    expect ask("early", "ack {ids[2]} early") == "ok"
    expect parse_batch(receive("cat")).1 == "2:1"
    expect receive("dan") == ""
  })
}

// No page is rewritten, so it's only the room for a batch that wakes a sender. A missed wake-up
// would be made good within a second, which `receive` doesn't wait for.
test "at 10,000 batches in flight, each acknowledgment serves the next waiting sender" {
  with_server("--pages 10003 --batch-size 1 LOG_LEVEL=warn", () => {
    ids = fill_batches("early").map(batch => batch.0)
    for sender in ["ann", "bob"] { expect ask(sender, "next {sender}") == "" }
    wait(5s)
    expect status("dirty in_flight waiting_senders") == "dirty=3 in_flight=10000 waiting_senders=2"

    expect ask("early", "ack {ids[0]} early") == "ok"
    expect parse_batch(receive("ann")).1 == "10000:0"
    expect ask("early", "ack {ids[0]} early") == "error no such batch"
    expect receive("bob") == ""

    expect ask("early", "ack {ids[9999]} early\nnext early 0") == "ok\nnone"
    expect parse_batch(receive("bob")).1 == "10001:0"
    expect status("dirty in_flight waiting_senders") == "dirty=1 in_flight=10000 waiting_senders=0"
  })
}

test "a sender that leaves while it waits takes nothing" {
  with_server("--pages 1", () => {
    (id, _) = next_batch("ann")
    expect ask("ann", "ack {id} ann\nnext ann") == "ok"
    expect ask("bob", "next bob 9223372036854775807") == ""
    close("ann")
    wait(5m)
    expect ask("tracker", "write 0 1") == "ok"
    expect parse_batch(receive("bob")).1 == "0:1"
  })
}

test "a wait ends when its time runs out" {
  with_server("--pages 1", () => {
    _ = next_batch("ann")
    expect ask("bob", "next bob 1500") == ""
    wait(600ms)
    expect receive("bob") == "none"
  })
}

test "migration is complete only while every latest generation is acknowledged" {
  counts = "complete dirty in_flight done"
  with_server("--pages 3", () => {
    expect status(counts) == "complete=false dirty=3 in_flight=0 done=0"
    (first, _) = next_batch("ann")
    expect ask("tracker", "write 2 1") == "ok"
    expect status(counts) == "complete=false dirty=0 in_flight=3 done=0"
    expect ask("ann", "ack {first} ann") == "ok"
    expect status(counts) == "complete=false dirty=1 in_flight=0 done=2"
    expect ask("ann", "ack {next_batch("ann").0} ann") == "ok"
    expect status(counts) == "complete=true dirty=0 in_flight=0 done=3"
    expect ask("tracker", "write 0 1") == "ok"
    expect status(counts) == "complete=false dirty=1 in_flight=0 done=2"
  })
}

test "a page that's rewritten in flight has two copies left, however often it's rewritten" {
  with_server("--pages 3 --batch-size 2", () => {
    expect ask("operator", "status")
      .ends_with(" broken_trackers=0 phase=copying left=3 late_writes=0")
    (id, _) = next_batch("ann")
    expect status("left") == "left=3"
    expect ask("tracker", "write 0 1\nwrite 0 2\nwrite 2 1") == "ok\nok\nok"
    expect status("dirty in_flight left") == "dirty=1 in_flight=2 left=4"
    expect ask("ann", "ack {id} ann") == "ok"
    expect status("left") == "left=2"
    finish_pages()
    expect status("left") == "left=0"
  })
}

test "the rates cover the last five seconds, and a page is dirtied once for each copy it needs" {
  rates = "writes_per_second dirtied_per_second sent_per_second"
  with_server("--pages 10", () => {
    (id, _) = next_batch("ann")
    expect ask("tracker", "write 0 1\nwrite 0 2\nwrite 0 2") == "ok\nok\nstale 2"
    expect status(rates) == "writes_per_second=0.4 dirtied_per_second=0.2 sent_per_second=0.0"
    expect ask("ann", "ack {id} ann") == "ok"
    expect ask("tracker", "write 0 3\nwrite 1 1\nwrite 1 2") == "ok\nok\nok"
    expect status(rates) == "writes_per_second=1.0 dirtied_per_second=0.4 sent_per_second=2.0"
    wait(5s)
    expect status(rates) == "writes_per_second=0.0 dirtied_per_second=0.0 sent_per_second=0.0"
  })
}

test "an operator can follow one page" {
  with_server("--pages 1", () => {
    expect ask("tracker", "write 0 3") == "ok"
    expect ask("operator", "page 0") == "page state=dirty latest=3 acknowledged=none"
    (id, _) = next_batch("ann")
    expect ask("operator", "page 0")
      == "page state=in_flight batch={id} sending=3 latest=3 acknowledged=none"
    expect ask("ann", "ack {id} ann") == "ok"
    expect ask("operator", "page 0") == "page state=done latest=3 acknowledged=3"
    expect ask("operator", "page 1") == "error no such page"
  })
}

test "a lost sender's batch stays in flight until another finishes it" {
  with_server("--pages 4 --batch-size 2", () => {
    (anns, _) = next_batch("ann")
    (bobs, _) = next_batch("bob")
    close("ann")
    expect ask("tracker", "write 1 5") == "ok"
    wait(5m)
    expect ask("cat", "next cat 0") == "none"

    expect ask("cat", "batches") == "batches {anns}:ann {bobs}:bob"
    expect ask("cat", "show {anns}") == "batch {anns} 0:0 1:0"
    expect ask("cat", "ack {anns} ann") == "ok"
    (cats, pages) = next_batch("cat")
    expect pages == "1:5"
    expect ask("cat", "show {anns}") == "error no such batch"
    expect ask("cat", "batches") == "batches {bobs}:bob {cats}:cat"
  })
}

test "an acknowledgment under another name doesn't release a batch's pages" {
  with_server("--pages 2 --batch-size 1", () => {
    expect next_batch("ann").1 == "0:0"
    (bobs, pages) = next_batch("bob")
    expect pages == "1:0"
    expect ask("tracker", "write 1 5") == "ok"

    since = checkpoint()
    expect ask("ann", "ack {bobs} ann") == "error batch held by bob"
    expect ask("ann", "ack {bobs} Bob") == "error batch held by bob"
    expect ask("ann", "next ann 0") == "none"
    expect ask("operator", "page 1")
      == "page state=in_flight batch={bobs} sending=0 latest=5 acknowledged=none"
    expect status("dirty in_flight done sent_per_second")
      == "dirty=0 in_flight=2 done=0 sent_per_second=0.0"
    expect since.log_lines() == []

    expect ask("bob", "ack {bobs} bob") == "ok"
    expect parse_batch(ask("ann", "next ann 0")).1 == "1:5"
    expect ask("bob", "ack {bobs} bob") == "error no such batch"
    expect ask("ann", "ack {bobs} ann") == "error no such batch"
  })
}

test "a dead sender's batch is acknowledged under its name, from any connection" {
  with_server("--pages 1", () => {
    (id, _) = next_batch("ann")
    close("ann")
    expect_bad_command("nameless", "ack {id}")

    expect ask("bob", "batches") == "batches {id}:ann"
    expect ask("bob", "show {id}") == "batch {id} 0:0"
    expect ask("bob", "ack {id} bob") == "error batch held by ann"
    expect ask("bob", "ack {id} ann") == "ok"
    expect status("complete") == "complete=true"
  })
}

test "batches are listed oldest first, and a new limit doesn't change one in flight" {
  with_server("--pages 6 --batch-size 2", () => {
    ids = ["ann", "bob", "cat"].map(sender => next_batch(sender).0)
    expect ask("ann", "ack {ids[0]} ann") == "ok"
    expect ask("operator", "set batch_size 1\nset byte_budget 4096") == "ok\nok"
    expect ask("operator", "batches") == "batches {ids[1]}:bob {ids[2]}:cat"
    expect ask("operator", "show {ids[1]}") == "batch {ids[1]} 2:0 3:0"
  })
}

test "an id from before a restart acknowledges nothing" {
  with_server("--pages 2", () => {
    (old_id, _) = next_batch("ann")
    kill()
    start([])
    expect next_batch("bob").1 == "0:0 1:0"
    expect ask("ann again", "ack {old_id} bob") == "error no such batch"
  })
}

test "an operator's limits apply from the next batch" {
  with_server("--pages 9", () => {
    expect ask("operator", "set batch_size 3") == "ok"
    expect next_batch("ann").1 == "0:0 1:0 2:0"
    expect ask("operator", "set byte_budget 8192") == "ok"
    expect next_batch("ann").1 == "3:0 4:0"
    expect status("batch_size byte_budget") == "batch_size=3 byte_budget=8192"
  })
}

test "a limit that can't work is refused, and changes nothing" {
  with_server("--pages 9", () => {
    bad_size = "error the batch size must be from 1 to 65536"
    expect ask("operator", "set batch_size 0") == bad_size
    expect ask("operator", "set batch_size 65537") == bad_size
    bad_budget = "error the byte budget must hold at least one page"
    expect ask("operator", "set byte_budget 4095") == bad_budget
    expect status("batch_size byte_budget") == "batch_size=256 byte_budget=1048576"
  })
}

test "the server doesn't start with limits that it can't work with" {
  flags = each("--pages 0", "--pages 1 --batch-size 0", "--pages 1 --byte-budget 4095")
  scenarios.run(main, autostart: false, () => {
    expect run_command("--listen 127.0.0.1:8090 {flags}").exit_code == 2
  })
}

test "batches, acknowledgments and requeues are logged with their pages and generations" {
  with_server("--pages 2", () => {
    since = checkpoint()
    (id, _) = next_batch("ann")
    expect ask("tracker", "write 1 7") == "ok"
    expect ask("ann", "ack {id} ann") == "ok"

    lines = logged(since, "info")
    batch = `"sender":"ann","batch":` + id
    expect lines == [
      `"msg":"page batched",` + batch + `,"page":0,"generation":0}`,
      `"msg":"page batched",` + batch + `,"page":1,"generation":0}`,
      `"msg":"page acknowledged",` + batch + `,"page":0,"generation":0}`,
      `"msg":"page acknowledged",` + batch + `,"page":1,"generation":0}`,
      `"msg":"page requeued",` + batch + `,"page":1,"generation":7}`,
    ]
  })
}

test "LOG_LEVEL=warn leaves the pages out of the log" {
  with_server("--pages 2 LOG_LEVEL=warn", () => {
    since = checkpoint()
    expect ask("ann", "ack {next_batch("ann").0} ann") == "ok"
    expect since.log_lines() == []
  })
}

test "a bad line closes the connection, and what follows it isn't run" {
  line = each(
    "",
    "eat 1",
    "write 1",
    "write -1 1",
    "write 1 -1",
    "write 1 9223372036854775808",
    "next",
    "next a=b",
    "next a -1",
    "next {"a".repeat(65)}",
    "ack 1",
    "ack 1 a=b",
  )
  with_server("--pages 4", () => {
    expect_bad_command("a", "{line}\nwrite 1 1")
    expect ask("b", "write 1 1") == "ok"
  })
}

test "a line that's cut off by a disconnect isn't run" {
  with_server("--pages 1", () => {
    (id, _) = next_batch("ann")
    expect write_bytes("ann", each("ack {id} ann", "write 0 12"), 1s).bytes() == ""
    close("ann")
    wait(1s)
    expect ask("operator", "page 0")
      == "page state=in_flight batch={id} sending=0 latest=0 acknowledged=none"
  })
}

test "a line may have 256 bytes and no more" {
  with_server("--pages 4", () => {
    expect ask("a", "write 1 {1.zero_pad(248)}") == "ok"
    expect ask("a", "write 1 {2.zero_pad(249)}") == "error line too long"
  })
}

test "a line that's too long closes the connection" {
  with_server("--pages 4", () => {
    reply = write_bytes("a", "write 1 {"0".repeat(300)}\n", 1s)
    expect reply.bytes() == "error line too long\n" and reply.is_closed()
  })
}

test "a client that has sent a command may stay silent, but not partway through a line" {
  with_server("--pages 4", () => {
    expect ask("quiet", "write 0 1") == "ok"
    expect write_bytes("stuck", "write 1 1\nwrite", 1s).bytes() == "ok\n"
    wait(5m)
    expect ask("quiet", "write 0 2") == "ok"
    expect write_bytes("stuck", "", 1s).is_closed()
  })
}

test "a client has 60 seconds for its first command, or for the rest of a line" {
  with_server("--pages 4", () => {
    _ = write_bytes("slow", each("", "write 1 1\nwrite"), 1s)
    wait(57s)
    expect not write_bytes("slow", "", 1s).is_closed()
    wait(2s)
    expect write_bytes("slow", "", 1s).is_closed()
  })
}

test "a shutdown doesn't wait for an idle client or a waiting sender" {
  with_server("--pages 4", () => {
    _ = next_batch("ann")
    expect ask("bob", "next bob") == ""
    expect ask("tracker", "write 0 1") == "ok"
    since = checkpoint()
    send_sigterm()
    expect since.exit_codes() == [0]
    expect checkpoint().at - since.at < 1000
    expect receive("bob") == "none"
  })
}

test "a long batch arrives whole and in order, also among other replies" {
  pages = each(511, 512, 513, 1024, 1025, 3000)
  with_server("--pages {pages} --batch-size 3000 --page-size 1 LOG_LEVEL=warn", () => {
    replies = ask("ann", "batches\nnext ann\nnext ann 0").lines()
    expect replies.size == 3 and replies[0] == "batches" and replies[2] == "none"
    (id, listed) = parse_batch(replies[1])
    expect listed == List.filled_by(pages, page => "{page}:0").join(" ")
    expect ask("operator", "show {id}") == replies[1]
  })
}
