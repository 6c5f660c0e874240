// `await`, which tells an operator when to pause the guest.
import server/scenarios { close, wait }
import ../main { with_server }
import ./helpers { ask, ask_and_reset, finish_pages, next_batch, receive, status }

with scenarios

test "each `await` is answered as soon as few enough copies are left, whoever waits ahead of it" {
  with_server("--pages 3 --batch-size 2", () => {
    (first, pages) = next_batch("ann")
    expect pages == "0:0 1:0"
    expect ask("tracker", "write 0 1\nwrite 0 2\nwrite 2 1") == "ok\nok\nok"
    expect ask("operator", "await 3 0") == "none"
    expect ask("operator", "await 4 0") == "ready 4"
    for most in [0, 2, 3] { expect ask("for {most}", "await {most}") == "" }
    expect status("waiting_senders") == "waiting_senders=0"

    expect ask("ann", "ack {first} ann") == "ok"
    expect [0, 2, 3].map(most => receive("for {most}")) == ["", "ready 2", "ready 2"]
    (second, requeued) = next_batch("ann")
    expect requeued == "2:1 0:2"
    expect ask("ann", "ack {second} ann") == "ok"
    expect receive("for 0") == "ready 0"
    expect status("complete phase") == "complete=true phase=copying"
  })
}

test "all who await one goal are answered, though others have left it or timed out" {
  with_server("--pages 1", () => {
    (id, _) = next_batch("ann")
    for name in ["leaver", "bob", "cat"] { expect ask(name, "await 0") == "" }
    expect ask("hasty", "await 0 1500") == ""
    close("leaver")
    wait(600ms)
    expect receive("hasty") == "none"
    expect ask("ann", "ack {id} ann") == "ok"
    expect ["bob", "cat"].map(name => receive(name)) == ["ready 0", "ready 0"]
  })
}

test "an `await` isn't ready while a tracker is broken" {
  with_server("--pages 1", () => {
    expect ask_and_reset("write 0 0") == "stale 0"
    expect ask("waiter", "await 5") == ""
    finish_pages()
    expect receive("waiter") == ""
    expect ask("operator", "resynced") == "ok"
    expect receive("waiter") == "ready 0"
  })
}
