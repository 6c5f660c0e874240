// Runs the built server on real sockets, at sizes that a simulation can't reach. PROGRAM is its
// path, and PORT is a free port.
import exec
import net
import settings
import tasks
import unix
import server/listener { Connection }

const page_count = 1 << 20
const sender_count = 50
const awaiter_count = 100
const taken_pages = 100_000  // enough to make the queue close its gaps
const tracker_rounds = 200
const writes_per_round = 1000
const hot_pages = 500

// The generation of each page on the guest, and at the destination, where -1 means none yet.
type Copies {
  guest: List<Int> = List.filled(page_count, 0),
  destination: List<Int> = List.filled(page_count, -1),
  is_guest_paused: Bool = false,
  landed: Int = 0,
}

shared port Memory = Copies { write, land, pause_guest, is_paused, is_migrated, copies_landed }

fn Copies.write(edit self, page: Int) -> Int {
  @guest[page] += 1
  @guest[page]
}

fn Copies.land(edit self, page: Int, generation: Int) {
  if generation <= @destination[page] { panic("page {page} didn't move forward") }
  @destination[page] = generation
  @landed += 1
}

fn Copies.pause_guest(edit self) { @is_guest_paused = true }
fn Copies.is_paused(self) -> Bool { @is_guest_paused }
fn Copies.is_migrated(self) -> Bool { @guest == @destination }
fn Copies.copies_landed(self) -> Int { @landed }

fn ask(edit connection: Connection, line: Str) -> Text {
  connection.send("{line}\n")
  connection.read_line(4 << 20).utf8_lossy()
}

fn expect_ok(edit connection: Connection, line: Str) {
  reply = ask(edit connection, line)
  if reply != "ok" { panic("{line}: {reply}") }
}

fn with_connection(port: net.Port, talk: fn(edit Connection) fails listener.EndReason) {
  socket = net.connect("127.0.0.1", port)
  var connection = listener.wrap_outgoing(socket.id(), 60s)
  talk(edit connection)
}

// Lands a batch at the destination and acknowledges it. Returns how many pages it had.
fn finish_batch(edit connection: Connection, name: Str, reply: Str) -> Int {
  words = reply.words().list()
  ["batch", id, ..] = words else panic("not a batch: {reply}")
  for word in words[2..] {
    (page, generation) = word.cut(':')
    Memory.land(
      page.to_int() else panic("no page"),
      generation?.to_int() else panic("no generation"),
    )
  }

  expect_ok(edit connection, "ack {id} {name}")
  words.size - 2
}

fn try_largest_replies(edit connection: Connection) {
  name = "n".repeat(64)
  expect_ok(edit connection, "set byte_budget 1000000000")
  expect_ok(edit connection, "set batch_size 65536")
  largest = ask(edit connection, "next {name}")
  if finish_batch(edit connection, name, largest) != 65_536 {
    panic("the largest batch wasn't full")
  }

  expect_ok(edit connection, "set batch_size 1")
  batches = List.filled_by(10_000, _ => ask(edit connection, "next {name}"))
  if ask(edit connection, "next {name} 0") != "none" { panic("too many batches are in flight") }
  if ask(edit connection, "batches").words().count() != 10_001 { panic("a batch isn't listed") }
  for batch in batches { _ = finish_batch(edit connection, name, batch) }
  expect_ok(edit connection, "set batch_size 256")
}

// These pages are at the back of the queue, which is where a search would be slowest.
fn take_last_pages(edit connection: Connection) {
  for page in reverse page_count - taken_pages..page_count {
    reply = ask(edit connection, "take ann {page}")
    if not reply.ends_with(" {page}:0") or finish_batch(edit connection, "ann", reply) != 1 {
      panic("`take ann {page}` got `{reply}`")
    }
  }
}

// Asks for the tracker's hot pages, which are often in flight.
fn run_taker(edit connection: Connection) {
  loop {
    reply = ask(edit connection, "take taker {Random.below(hot_pages)}")
    if reply == "finished" { return }
    if reply != "none" and not reply.starts_with("done ") {
      _ = finish_batch(edit connection, "taker", reply)
    }
  }
}

// Half of the writes go to a few hot pages, so that many are rewritten in flight.
fn run_tracker(edit connection: Connection) {
  for _ in 0..tracker_rounds {
    var lines = ""
    for index in 0..writes_per_round {
      page = Random.below(if index % 2 == 0 { hot_pages } else { page_count })
      lines.add("write {page} {Memory.write(page)}\n")
    }

    connection.send(lines)
    for _ in 0..writes_per_round {
      if connection.read_line(256) != "ok" { panic("a write was refused") }
    }
  }

  Memory.pause_guest()
  reply = ask(edit connection, "switch")
  if not reply.starts_with("switched ") { panic("switch: {reply}") }
  if not Memory.is_migrated() { panic("the guest was switched too soon") }
  if not reply.ends_with(" total_copies={Memory.copies_landed()}") { panic("miscounted: {reply}") }
}

fn run_awaiter(edit connection: Connection, most: Int) {
  reply = ask(edit connection, "await {most}")
  if reply == "finished" { return }
  left = reply.strip_prefix("ready ")?.to_int() else panic("await: {reply}")
  if left > most { panic("`await {most}` got `{reply}`") }
}

fn run_sender(edit connection: Connection, name: Str) {
  loop {
    reply = ask(edit connection, "next {name} 100")
    if reply == "finished" {
      if not Memory.is_migrated() { panic("a sender was told to finish too soon") }
      return
    } else if reply != "none" {
      _ = finish_batch(edit connection, name, reply)
    } else if Memory.is_paused() and ask(edit connection, "status").contains("complete=true") {
      if not Memory.is_migrated() { panic("migration was reported complete too soon") }
    }
  }
}

fn main() {
  program = Env.get("PROGRAM") else panic("PROGRAM isn't set")
  port = settings.port("PORT") else panic("PORT isn't set")
  command = exec.any_program(program, ["--listen", "127.0.0.1:{port}", "--pages", "{page_count}"])
  :started(server) = exec.start(command, exec.Start { output: :pipe, error: :discard })
    else panic("the server didn't start")
  if Exec.stream(server, :output)?.next() is none { panic("the server didn't start") }

  with Memory = Copies {} {
    with_connection(port, try_largest_replies)
    with_connection(port, take_last_pages)
    _ = tasks.map_index(
      2 + sender_count + awaiter_count,
      client => with_connection(port, connection => {
        if client == 0 {
          run_tracker(edit connection)
        } else if client <= sender_count {
          run_sender(edit connection, "s{client}")
        } else if client == sender_count + 1 {
          run_taker(edit connection)
        } else {
          run_awaiter(edit connection, most: Random.below(page_count))
        }
      }),
    )
  }

  // On Windows, :term is a kill.
  stopped = exec.stop(server, :term, 10s)
  if stopped is not :exited(0) and Process.system() is not :windows {
    panic("the server didn't stop cleanly")
  }
}
