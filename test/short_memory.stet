// Runs the built server under a small memory limit, which a simulation doesn't have.
import exec
import net
import tasks
import ./support/built_server { Setup }
import ./support/client { Client, batch_id, connect }

const largest_batch = 1 << 16

fn setup(page_count: Int, batch_size: Int) -> Setup {
  Setup {
    flags: "--pages {page_count} --batch-size {batch_size} --byte-budget 1000000000",
    memory: "64M",
    log_level: "warn",
  }
}

// Asks as `nc -N` does, by closing the sending side. The server then won't wait for memory.
fn ask_once(line: Str) -> Text {
  var client = Client()
  _ = Net.write(client.socket, "{line}\n")
  Net.shutdown(client.socket)
  client.read_reply()
}

// Adds clients that ask for a batch and never read it, until there's no memory to show it again.
// Those who wait for memory mustn't use it up, or this would be reset and not refused.
fn crowd_out(id: Str) -> List<net.Conn> {
  var crowd = List<net.Conn>()
  while ask_once("show {id}") != "error server full" or crowd.size < 100 {
    if crowd.size >= 500 { panic("memory never ran short") }
    for _ in 0..20 {
      socket = connect()
      _ = Net.write(socket, "show {id}\n".repeat(50))
      crowd.push(socket)
    }

    _ = tasks.sleep(200ms)
  }

  crowd
}

fn expect_refused_tracker_is_broken(edit operator: Client, id: Str) {
  var tracker = Client()
  _ = Net.write(tracker.socket, "write 0 1\nshow {id}\n")
  Net.shutdown(tracker.socket)
  if tracker.read_reply() != "ok" { panic("a write was refused") }

  // Some of the crowd may have been cut off by now, which would leave room for the reply.
  was_refused = tracker.read_reply() == "error server full"
  status = operator.ask("status")
  if not status.contains(" broken_trackers={if was_refused { 1 } else { 0 }} ") {
    panic("was_refused is {was_refused}, but the server says `{status}`")
  }
}

fn expect_refusals_lose_nothing() {
  server = built_server.start(setup(2 * largest_batch, largest_batch))
  var operator = Client()
  id = batch_id(operator.ask("next ann")) else panic("no batch")
  crowd = crowd_out(id)

  reply = ask_once("next bob")
  holders = operator.ask("batches")
  if holders.ends_with(":bob") != reply.starts_with("batch ") {
    panic("bob was told `{reply.first_bytes(30)}`, but the server has `{holders}`")
  }

  expect_refused_tracker_is_broken(edit operator, id)
  _ = take crowd
  built_server.kill(server)
}

fn expect_oversized_guest_is_refused() {
  server = built_server.launch(setup(1_350_000, 256))
  if built_server.is_listening(server) { panic("the server took a guest that fills its memory") }
  if Exec.wait(server) is not :exited(2) { panic("the guest wasn't refused as a bad option") }
}

// Returns the largest guest that the server starts with, to the nearest 1,000 pages.
fn largest_guest(batch_size: Int) -> Int {
  var accepted = 0, refused = 2_000_000
  while refused - accepted > 1000 {
    page_count = (accepted + refused) / 2
    server = built_server.launch(setup(page_count, batch_size))
    if built_server.is_listening(server) { accepted = page_count } else { refused = page_count }
    built_server.kill(server)
  }

  accepted
}

// Puts all that it can in flight before it acknowledges anything, which takes the most memory.
fn expect_to_migrate(page_count: Int, batch_size: Int) {
  server = built_server.start(setup(page_count, batch_size))
  var sender = Client()
  name = "n".repeat(64)
  while not sender.ask("status").starts_with("status complete=true ") {
    var ids = List<Text>()
    loop {
      reply = sender.ask("next {name} 0")
      if reply == "none" { break }
      ids.push(batch_id(reply) else panic("next: {reply}"))
    }

    if sender.ask("batches").words().count() != ids.size + 1 { panic("batches failed") }
    if not sender.ask("show {ids[0]}").starts_with("batch ") { panic("show failed") }
    for id in ids { sender.expect_reply("ack {id} {name}", "ok") }
  }

  built_server.kill(server)
}

fn expect_any_accepted_guest_migrates() {
  for batch_size in [33, 256, 1025, largest_batch] {
    page_count = largest_guest(batch_size)

    // README.md asks for 120 bytes a page, and 16 MB more.
    if page_count < (48 << 20) / 120 { panic("64 MB holds only {page_count} pages") }
    expect_to_migrate(page_count, batch_size)
  }
}

fn main() {
  expect_refusals_lose_nothing()
  expect_any_accepted_guest_migrates()
  expect_oversized_guest_is_refused()
}
