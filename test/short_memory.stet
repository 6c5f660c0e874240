// Runs the built server under a small memory limit, which a simulation doesn't have.
import exec
import net
import settings
import tasks
import server/listener { Connection }

const largest_batch = 1 << 16

fn start_server(port: net.Port, page_count: Int, batch_size: Int) -> exec.Child {
  program = Env.get("PROGRAM") else panic("PROGRAM isn't set")
  command = exec.any_program(program, [
    "--listen=127.0.0.1:{port}",
    "--pages={page_count}",
    "--batch-size={batch_size}",
    "--byte-budget=1000000000",
  ])

  start = exec.Start {
    output: :pipe,
    error: :discard,
    settings: [
      exec.EnvVar { name: "STET_MEMORY", value: "64M" },
      exec.EnvVar { name: "LOG_LEVEL", value: "warn" },
    ],
  }

  :started(server) = exec.start(command, start) else panic("the program didn't run")
  server
}

fn is_listening(server: exec.Child) -> Bool { Exec.stream(server, :output)?.next() is not none }

fn ask(edit connection: Connection, line: Str) -> Text {
  connection.send("{line}\n")
  connection.read_line(4 << 20).utf8_lossy()
}

// Asks as `nc -N` does, by closing the sending side. The server then won't wait for memory.
fn ask_once(port: net.Port, line: Str) -> Text {
  socket = net.connect("127.0.0.1", port)
  _ = Net.write(socket, "{line}\n")
  Net.shutdown(socket)
  var connection = listener.wrap_outgoing(socket.id(), 60s)
  connection.read_line(4 << 20).utf8_lossy()
}

// Adds clients that ask for a batch and never read it, until there's no memory to show it again.
// Those who wait for memory mustn't use it up, or this would be reset and not refused.
fn crowd_out(port: net.Port, id: Str) -> List<net.Conn> {
  var crowd = List<net.Conn>()
  while ask_once(port, "show {id}") != "error server full" or crowd.size < 100 {
    if crowd.size >= 500 { panic("memory never ran short") }
    for _ in 0..20 {
      socket = net.connect("127.0.0.1", port)
      _ = Net.write(socket, "show {id}\n".repeat(50))
      crowd.push(socket)
    }

    _ = tasks.sleep(200ms)
  }

  crowd
}

fn expect_refused_tracker_is_broken(port: net.Port, edit operator: Connection, id: Str) {
  socket = net.connect("127.0.0.1", port)
  _ = Net.write(socket, "write 0 1\nshow {id}\n")
  Net.shutdown(socket)
  var tracker = listener.wrap_outgoing(socket.id(), 60s)
  if tracker.read_line(256) != "ok" { panic("a write was refused") }

  // Some of the crowd may have been cut off by now, which would leave room for the reply.
  was_refused = tracker.read_line(4 << 20) == "error server full"
  status = ask(edit operator, "status")
  if not status.contains(" broken_trackers={if was_refused { 1 } else { 0 }} ") {
    panic("was_refused is {was_refused}, but the server says `{status}`")
  }
}

fn expect_refusals_lose_nothing(port: net.Port) {
  server = start_server(port, 2 * largest_batch, largest_batch)
  if not is_listening(server) { panic("the server didn't start") }
  socket = net.connect("127.0.0.1", port)
  var operator = listener.wrap_outgoing(socket.id(), 60s)
  first = ask(edit operator, "next ann")
  id = first.words().get(1) else panic("no batch")
  crowd = crowd_out(port, id)

  reply = ask_once(port, "next bob")
  holders = ask(edit operator, "batches")
  if holders.ends_with(":bob") != reply.starts_with("batch ") {
    panic("bob was told `{reply.first_bytes(30)}`, but the server has `{holders}`")
  }

  expect_refused_tracker_is_broken(port, edit operator, id)
  _ = take crowd
  _ = exec.stop(server, :kill, 10s)
}

fn expect_oversized_guest_is_refused(port: net.Port) {
  server = start_server(port, 1_350_000, 256)
  if is_listening(server) { panic("the server took a guest that fills its memory") }
  if Exec.wait(server) is not :exited(2) { panic("the guest wasn't refused as a bad option") }
}

// Returns the largest guest that the server starts with, to the nearest 1,000 pages.
fn largest_guest(port: net.Port, batch_size: Int) -> Int {
  var accepted = 0, refused = 2_000_000
  while refused - accepted > 1000 {
    page_count = (accepted + refused) / 2
    server = start_server(port, page_count, batch_size)
    if is_listening(server) { accepted = page_count } else { refused = page_count }
    _ = exec.stop(server, :kill, 10s)
  }

  accepted
}

// Puts all that it can in flight before it acknowledges anything, which takes the most memory.
fn expect_to_migrate(port: net.Port, page_count: Int, batch_size: Int) {
  server = start_server(port, page_count, batch_size)
  if not is_listening(server) { panic("the server didn't start") }
  socket = net.connect("127.0.0.1", port)
  var sender = listener.wrap_outgoing(socket.id(), 60s)
  name = "n".repeat(64)
  while not ask(edit sender, "status").starts_with("status complete=true ") {
    var ids = List<Text>()
    loop {
      reply = ask(edit sender, "next {name} 0")
      if reply == "none" { break }
      ids.push((reply.strip_prefix("batch ") else panic("next: {reply}")).cut(' ').0)
    }

    if ask(edit sender, "batches").words().count() != ids.size + 1 { panic("batches failed") }
    if not ask(edit sender, "show {ids[0]}").starts_with("batch ") { panic("show failed") }
    for id in ids {
      if ask(edit sender, "ack {id} {name}") != "ok" { panic("an acknowledgment was refused") }
    }
  }

  _ = exec.stop(server, :kill, 10s)
}

fn expect_any_accepted_guest_migrates(port: net.Port) {
  for batch_size in [33, 256, 1025, largest_batch] {
    page_count = largest_guest(port, batch_size)

    // README.md asks for 120 bytes a page, and 16 MB more.
    if page_count < (48 << 20) / 120 { panic("64 MB holds only {page_count} pages") }
    expect_to_migrate(port, page_count, batch_size)
  }
}

fn main() {
  port = settings.port("PORT") else panic("PORT isn't set")
  expect_refusals_lose_nothing(port)
  expect_any_accepted_guest_migrates(port)
  expect_oversized_guest_is_refused(port)
}
