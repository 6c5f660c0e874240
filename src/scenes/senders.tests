// `next`, `ack`, `batches` and `show`: how batches are made, waited for and acknowledged.
import server/scenarios { checkpoint, close, wait }
import ../main { with_server }
import ./helpers { ask, expect_bad_command, fill_batches, next_batch, parse_batch, receive, status }

with scenarios

test "batches stay within whichever limit is tighter" {
  limit = each("--batch-size 2", "--byte-budget 12287", "--page-size 524288")
  with_server("--pages 3 {limit}", () => {
    expect ask("tracker", "write 1 7") == "ok"
    expect next_batch("ann").1 == "0:0 1:7"
    expect next_batch("bob").1 == "2:0"
    expect ask("ann", "next ann 0") == "none"
  })
}

test "an operator's limits apply from the next batch" {
  with_server("--pages 9", () => {
    expect ask("operator", "set batch_size 3") == "ok"
    expect next_batch("ann").1 == "0:0 1:0 2:0"
    expect ask("operator", "set byte_budget 8192") == "ok"
    expect next_batch("ann").1 == "3:0 4:0"
    expect status("batch_size byte_budget") == "batch_size=3 byte_budget=8192"
  })
}

test "a waiting sender's batch keeps to a limit that was set while it waited" {
  with_server("--pages 3", () => {
    (id, pages) = next_batch("ann")
    expect pages == "0:0 1:0 2:0"
    expect ask("tracker", "write 2 1\nwrite 0 1\nwrite 1 1") == "ok\nok\nok"
    expect ask("bob", "next bob") == ""
    expect ask("operator", "set batch_size 2") == "ok" and receive("bob") == ""
    expect ask("ann", "ack {id} ann") == "ok"
    expect parse_batch(receive("bob")).1 == "0:1 1:1"
    expect status("dirty in_flight left") == "dirty=1 in_flight=2 left=3"
  })
}

test "a limit that can't work is refused, and changes nothing" {
  with_server("--pages 9", () => {
    bad_size = "error the batch size must be from 1 to 65536"
    expect ask("operator", "set batch_size 0") == bad_size
    expect ask("operator", "set batch_size 65537") == bad_size
    bad_budget = "error the byte budget must hold at least one page"
    expect ask("operator", "set byte_budget 4095") == bad_budget
    expect status("batch_size byte_budget") == "batch_size=256 byte_budget=1048576"
  })
}

test "a long batch arrives whole and in order, also among other replies" {
  pages = each(511, 512, 513, 1024, 1025, 3000)
  with_server("--pages {pages} --batch-size 3000 --page-size 1 LOG_LEVEL=warn", () => {
    replies = ask("ann", "batches\nnext ann\nnext ann 0").lines()
    expect replies.size == 3 and replies[0] == "batches" and replies[2] == "none"
    (id, listed) = parse_batch(replies[1])
    expect listed == List.filled_by(pages, page => "{page}:0").join(" ")
    expect ask("operator", "show {id}") == replies[1]
  })
}

test "a rewritten page reaches no sender until its earlier copy is acknowledged" {
  with_server("--pages 2", () => {
    (id, _) = next_batch("ann")
    expect ask("tracker", "write 1 1\nwrite 1 2") == "ok\nok"
    expect ask("bob", "next bob 0") == "none"
    expect ask("ann", "ack {id} ann") == "ok"
    expect next_batch("bob").1 == "1:2"
    expect ask("ann", "ack {id} ann") == "error no such batch"
  })
}

test "waiting senders are served in the order they came, as soon as there are pages" {
  with_server("--pages 3 --batch-size 1", () => {
    ids = List.filled_by(3, _ => next_batch("early").0)
    for id in ids[..2] { expect ask("early", "ack {id} early") == "ok" }
    for sender in ["ann", "bob", "cat", "dan"] { expect ask(sender, "next {sender}") == "" }
    expect status("waiting_senders") == "waiting_senders=4"

    expect ask("tracker", "write 1 1\nwrite 0 1\nwrite 2 1") == "ok\nok\nok"
    expect parse_batch(receive("ann")).1 == "1:1"
    expect parse_batch(receive("bob")).1 == "0:1"
    expect receive("cat") == ""

    expect ask("early", "ack {ids[2]} early") == "ok"
    expect parse_batch(receive("cat")).1 == "2:1"
    expect receive("dan") == ""
  })
}

// No page is rewritten, so it's only the room for a batch that wakes a sender. A missed wake-up
// would be made good within a second, which `receive` doesn't wait for.
test "at 10,000 batches in flight, each acknowledgment serves the next waiting sender" {
  with_server("--pages 10003 --batch-size 1 LOG_LEVEL=warn", () => {
    ids = fill_batches("early").map(batch => batch.0)
    for sender in ["ann", "bob"] { expect ask(sender, "next {sender}") == "" }
    wait(5s)
    expect status("dirty in_flight waiting_senders") == "dirty=3 in_flight=10000 waiting_senders=2"

    expect ask("early", "ack {ids[0]} early") == "ok"
    expect parse_batch(receive("ann")).1 == "10000:0"
    expect ask("early", "ack {ids[0]} early") == "error no such batch"
    expect receive("bob") == ""

    expect ask("early", "ack {ids[9999]} early\nnext early 0") == "ok\nnone"
    expect parse_batch(receive("bob")).1 == "10001:0"
    expect status("dirty in_flight waiting_senders") == "dirty=1 in_flight=10000 waiting_senders=0"
  })
}

test "a sender that leaves while it waits takes nothing" {
  with_server("--pages 1", () => {
    (id, _) = next_batch("ann")
    expect ask("ann", "ack {id} ann\nnext ann") == "ok"
    expect ask("bob", "next bob 9223372036854775807") == ""
    close("ann")
    wait(5m)
    expect ask("tracker", "write 0 1") == "ok"
    expect parse_batch(receive("bob")).1 == "0:1"
  })
}

test "a wait ends when its time runs out" {
  with_server("--pages 1", () => {
    _ = next_batch("ann")
    expect ask("bob", "next bob 1500") == ""
    wait(600ms)
    expect receive("bob") == "none"
  })
}

test "a lost sender's batch stays in flight until another finishes it" {
  with_server("--pages 4 --batch-size 2", () => {
    (anns, _) = next_batch("ann")
    (bobs, _) = next_batch("bob")
    close("ann")
    expect ask("tracker", "write 1 5") == "ok"
    wait(5m)
    expect ask("cat", "next cat 0") == "none"

    expect ask("cat", "batches") == "batches {anns}:ann {bobs}:bob"
    expect ask("cat", "show {anns}") == "batch {anns} 0:0 1:0"
    expect ask("cat", "ack {anns} ann") == "ok"
    (cats, pages) = next_batch("cat")
    expect pages == "1:5"
    expect ask("cat", "show {anns}") == "error no such batch"
    expect ask("cat", "batches") == "batches {bobs}:bob {cats}:cat"
  })
}

test "an acknowledgment under another name doesn't release a batch's pages" {
  with_server("--pages 2 --batch-size 1", () => {
    expect next_batch("ann").1 == "0:0"
    (bobs, pages) = next_batch("bob")
    expect pages == "1:0"
    expect ask("tracker", "write 1 5") == "ok"

    since = checkpoint()
    expect ask("ann", "ack {bobs} ann") == "error batch held by bob"
    expect ask("ann", "ack {bobs} Bob") == "error batch held by bob"
    expect ask("ann", "next ann 0") == "none"
    expect ask("operator", "page 1")
      == "page state=in_flight batch={bobs} sending=0 latest=5 acknowledged=none"
    expect status("dirty in_flight done sent_per_second")
      == "dirty=0 in_flight=2 done=0 sent_per_second=0.0"
    expect since.log_lines() == []

    expect ask("bob", "ack {bobs} bob") == "ok"
    expect parse_batch(ask("ann", "next ann 0")).1 == "1:5"
    expect ask("bob", "ack {bobs} bob") == "error no such batch"
    expect ask("ann", "ack {bobs} ann") == "error no such batch"
  })
}

test "a dead sender's batch is acknowledged under its name, from any connection" {
  with_server("--pages 1", () => {
    (id, _) = next_batch("ann")
    close("ann")
    expect_bad_command("nameless", "ack {id}")

    expect ask("bob", "batches") == "batches {id}:ann"
    expect ask("bob", "show {id}") == "batch {id} 0:0"
    expect ask("bob", "ack {id} bob") == "error batch held by ann"
    expect ask("bob", "ack {id} ann") == "ok"
    expect status("complete") == "complete=true"
  })
}

test "batches are listed oldest first, and a new limit doesn't change one in flight" {
  with_server("--pages 6 --batch-size 2", () => {
    ids = ["ann", "bob", "cat"].map(sender => next_batch(sender).0)
    expect ask("ann", "ack {ids[0]} ann") == "ok"
    expect ask("operator", "set batch_size 1\nset byte_budget 4096") == "ok\nok"
    expect ask("operator", "batches") == "batches {ids[1]}:bob {ids[2]}:cat"
    expect ask("operator", "show {ids[1]}") == "batch {ids[1]} 2:0 3:0"
  })
}
