// Writes, and what `status`, `page` and the log say of the pages.
import server/scenarios { checkpoint, wait }
import ../main { with_server }
import ./helpers { ask, finish_pages, logged, next_batch, status }

with scenarios

test "a write is recorded only if it's newer, and inside the guest" {
  with_server("--pages 4", () => {
    expect ask("tracker", "write 3 5") == "ok"
    expect ask("tracker", "write 3 5") == "stale 5"
    expect ask("other tracker", "write 3 4") == "stale 5"
    expect ask("tracker", "write 0 0") == "stale 0"
    expect ask("tracker", "write 4 1") == "error no such page"
    expect ask("tracker", "write 3 9223372036854775807") == "ok"
  })
}

test "migration is complete only while every latest generation is acknowledged" {
  counts = "complete dirty in_flight done"
  with_server("--pages 3", () => {
    expect status(counts) == "complete=false dirty=3 in_flight=0 done=0"
    (first, _) = next_batch("ann")
    expect ask("tracker", "write 2 1") == "ok"
    expect status(counts) == "complete=false dirty=0 in_flight=3 done=0"
    expect ask("ann", "ack {first} ann") == "ok"
    expect status(counts) == "complete=false dirty=1 in_flight=0 done=2"
    expect ask("ann", "ack {next_batch("ann").0} ann") == "ok"
    expect status(counts) == "complete=true dirty=0 in_flight=0 done=3"
    expect ask("tracker", "write 0 1") == "ok"
    expect status(counts) == "complete=false dirty=1 in_flight=0 done=2"
  })
}

test "a page that's rewritten in flight has two copies left, however often it's rewritten" {
  with_server("--pages 3 --batch-size 2", () => {
    expect ask("operator", "status")
      .ends_with(" broken_trackers=0 phase=copying left=3 late_writes=0")
    (id, _) = next_batch("ann")
    expect status("left") == "left=3"
    expect ask("tracker", "write 0 1\nwrite 0 2\nwrite 2 1") == "ok\nok\nok"
    expect status("dirty in_flight left") == "dirty=1 in_flight=2 left=4"
    expect ask("ann", "ack {id} ann") == "ok"
    expect status("left") == "left=2"
    finish_pages()
    expect status("left") == "left=0"
  })
}

test "the rates cover the last five seconds, and a page is dirtied once for each copy it needs" {
  rates = "writes_per_second dirtied_per_second sent_per_second"
  with_server("--pages 10", () => {
    (id, _) = next_batch("ann")
    expect ask("tracker", "write 0 1\nwrite 0 2\nwrite 0 2") == "ok\nok\nstale 2"
    expect status(rates) == "writes_per_second=0.4 dirtied_per_second=0.2 sent_per_second=0.0"
    expect ask("ann", "ack {id} ann") == "ok"
    expect ask("tracker", "write 0 3\nwrite 1 1\nwrite 1 2") == "ok\nok\nok"
    expect status(rates) == "writes_per_second=1.0 dirtied_per_second=0.4 sent_per_second=2.0"
    wait(5s)
    expect status(rates) == "writes_per_second=0.0 dirtied_per_second=0.0 sent_per_second=0.0"
  })
}

test "an operator can follow one page" {
  with_server("--pages 1", () => {
    expect ask("tracker", "write 0 3") == "ok"
    expect ask("operator", "page 0") == "page state=dirty latest=3 acknowledged=none"
    (id, _) = next_batch("ann")
    expect ask("operator", "page 0")
      == "page state=in_flight batch={id} sending=3 latest=3 acknowledged=none"
    expect ask("ann", "ack {id} ann") == "ok"
    expect ask("operator", "page 0") == "page state=done latest=3 acknowledged=3"
    expect ask("operator", "page 1") == "error no such page"
  })
}

test "batches, acknowledgments and requeues are logged with their pages and generations" {
  with_server("--pages 2", () => {
    since = checkpoint()
    (id, _) = next_batch("ann")
    expect ask("tracker", "write 1 7") == "ok"
    expect ask("ann", "ack {id} ann") == "ok"

    lines = logged(since, "info")
    batch = `"sender":"ann","batch":` + id
    expect lines == [
      `"msg":"page batched",` + batch + `,"page":0,"generation":0}`,
      `"msg":"page batched",` + batch + `,"page":1,"generation":0}`,
      `"msg":"page acknowledged",` + batch + `,"page":0,"generation":0}`,
      `"msg":"page acknowledged",` + batch + `,"page":1,"generation":0}`,
      `"msg":"page requeued",` + batch + `,"page":1,"generation":7}`,
    ]
  })
}

test "LOG_LEVEL=warn leaves the pages out of the log" {
  with_server("--pages 2 LOG_LEVEL=warn", () => {
    since = checkpoint()
    expect ask("ann", "ack {next_batch("ann").0} ann") == "ok"
    expect since.log_lines() == []
  })
}
