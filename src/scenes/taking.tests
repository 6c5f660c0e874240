// `take`, which hands out one page ahead of the queue.
import server/scenarios { checkpoint }
import ../main { with_server }
import ./helpers {
  ask, expect_bad_command, fill_batches, finish_pages, logged, next_batch, parse_batch,
  parse_switched, receive, status, take_page,
}

with scenarios

test "a page that's taken ahead of the queue goes out in a batch like any other" {
  with_server("--pages 5 --batch-size 2", () => {
    expect ask("tracker", "write 3 7") == "ok"
    since = checkpoint()
    (id, pages) = take_page(3)
    expect pages == "3:7"
    expect ask("operator", "show {id}") == "batch {id} 3:7"
    expect ask("operator", "page 3")
      == "page state=in_flight batch={id} sending=7 latest=7 acknowledged=none"
    expect status("dirty in_flight done left") == "dirty=4 in_flight=1 done=0 left=5"

    (second, second_pages) = next_batch("bob")
    (third, third_pages) = next_batch("bob")
    expect second_pages == "0:0 1:0" and third_pages == "2:0 4:0"
    expect second.to_int() == id.to_int().map(number => number + 1)
    expect ask("operator", "batches") == "batches {id}:ann {second}:bob {third}:bob"
    expect ask("bob", "ack {id} bob") == "error batch held by ann"
    expect ask("ann", "ack {id} ann") == "ok"
    expect ask("ann", "take ann 3") == "done 7"

    lines = logged(since, "info")
    fields = `"sender":"ann","batch":` + id + `,"page":3,"generation":7}`
    expect lines.filter(line => line.contains(`"page":3,`))
      == [`"msg":"page batched",` + fields, `"msg":"page acknowledged",` + fields]
  })
}

test "a taken page that's rewritten in flight joins the back of the queue" {
  with_server("--pages 3", () => {
    (id, pages) = take_page(1)
    expect pages == "1:0"
    expect ask("tracker", "write 1 4") == "ok"
    expect status("left") == "left=4"
    expect ask("ann", "ack {id} ann") == "ok"
    expect next_batch("bob").1 == "0:0 2:0 1:4"
  })
}

test "a taken page doesn't get its old place back when it's written again" {
  with_server("--pages 3", () => {
    finish_pages()
    expect ask("ann", "take ann 2") == "done 0"
    expect status("complete") == "complete=true"
    expect ask("tracker", "write 2 1\nwrite 0 1\nwrite 1 1") == "ok\nok\nok"
    (id, pages) = take_page(0)
    expect pages == "0:1"
    expect ask("ann", "ack {id} ann") == "ok"
    expect ask("tracker", "write 0 2") == "ok"
    expect next_batch("bob").1 == "2:1 1:1 0:2"
    expect ask("bob", "next bob 0") == "none"
  })
}

test "`take` of a page in flight gets `none`, and changes nothing" {
  with_server("--pages 2 --batch-size 1", () => {
    (id, _) = parse_batch(ask("ann", each("next ann", "take ann 0")))
    since = checkpoint()
    expect ask("ann", "take ann 0\ntake bob 0") == "none\nnone"
    expect ask("tracker", "write 0 5") == "ok"
    expect ask("ann", "take ann 0\ntake bob 0") == "none\nnone"
    expect ask("operator", "batches") == "batches {id}:ann"
    expect status("dirty in_flight left") == "dirty=1 in_flight=1 left=3"
    expect since.log_lines() == []
    expect ask("ann", "ack {id} ann") == "ok"
    expect take_page(0).1 == "0:5"
  })
}

test "`take` works while a switch waits, and gets `finished` after it" {
  with_server("--pages 2", () => {
    expect ask("switcher", "switch") == ""
    batches = [take_page(1), take_page(0)]
    expect batches.map(batch => batch.1) == ["1:0", "0:0"]
    expect ask("bob", "next bob 0") == "none"
    expect status("phase left") == "phase=switching left=2"
    for (id, _) in batches { expect ask("ann", "ack {id} ann") == "ok" }
    expect parse_switched(receive("switcher")).1 == "final_copies=2 total_copies=2"
    expect ask("ann", "take ann 0\ntake ann 2") == "finished\nerror no such page"
    expect ask("tracker", "write 0 1\ntake ann 0") == "error switched\nfinished"
  })
}

test "at 10,000 batches in flight, `take` gets no batch, but still says that a page is done" {
  with_server("--pages 10002 --batch-size 1 LOG_LEVEL=warn", () => {
    expect ask("ann", "ack {take_page(0).0} ann") == "ok"
    batches = fill_batches("bob")
    expect batches[0].1 == "1:0" and batches[9999].1 == "10000:0"
    expect ask("ann", "take ann 10001") == "none"
    expect ask("operator", "page 10001") == "page state=dirty latest=0 acknowledged=none"
    expect ask("ann", "take ann 0") == "done 0"
    expect ask("bob", "ack {batches[0].0} bob") == "ok"
    expect take_page(10_001).1 == "10001:0"
  })
}

test "a `take` that got `none` at 10,000 batches gets its page once one is acknowledged" {
  with_server("--pages 10001 --batch-size 1 LOG_LEVEL=warn", () => {
    batches = fill_batches("ann")
    expect ask("bob", "take bob 10000") == "none"
    expect ask("ann", "ack {batches[0].0} ann") == "ok"
    expect parse_batch(ask("bob", "take bob 10000")).1 == "10000:0"
  })
}

test "a bad `take` closes its connection, but one outside the guest doesn't" {
  with_server("--pages 1", () => {
    expect ask("ann", "take ann 1\ntake ann 1") == "error no such page\nerror no such page"
    for index, line in ["take", "take ann", "take ann -1", "take a:b 0", "take ann 0 0"] {
      expect_bad_command("client {index}", line)
    }

    expect status("dirty in_flight") == "dirty=1 in_flight=0"
  })
}

test "any page of a large guest can be taken, and `next` skips it" {
  with_server("--pages 1048576", () => {
    for page in [1_048_575, 524_288, 1] { expect take_page(page).1 == "{page}:0" }
    expect next_batch("bob").1
      == List
        .filled_by(257, page => page)
        .filter(page => page != 1)
        .map(page => "{page}:0")
        .join(" ")
  })
}
