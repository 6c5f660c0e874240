// Runs the built server on real sockets, at sizes that a simulation can't reach.
import exec
import tasks
import unix
import ./support/built_server { Setup }
import ./support/client { Client }

const page_count = 1 << 20
const sender_count = 50
const awaiter_count = 100
const taken_pages = 100_000  // enough to make the queue close its gaps
const tracker_rounds = 200
const writes_per_round = 1000
const hot_pages = 500

// The generation of each page on the guest, and at the destination, where -1 means none yet.
type Copies {
  guest: List<Int> = List.filled(page_count, 0),
  destination: List<Int> = List.filled(page_count, -1),
  is_guest_paused: Bool = false,
  landed: Int = 0,
}

shared port Memory = Copies { write, land, pause_guest, is_paused, is_migrated, copies_landed }

fn Copies.write(edit self, page: Int) -> Int {
  @guest[page] += 1
  @guest[page]
}

fn Copies.land(edit self, page: Int, generation: Int) {
  if generation <= @destination[page] { panic("page {page} didn't move forward") }
  @destination[page] = generation
  @landed += 1
}

fn Copies.pause_guest(edit self) { @is_guest_paused = true }
fn Copies.is_paused(self) -> Bool { @is_guest_paused }
fn Copies.is_migrated(self) -> Bool { @guest == @destination }
fn Copies.copies_landed(self) -> Int { @landed }

// Lands a batch at the destination and acknowledges it. Returns how many pages it had.
fn finish_batch(edit client: Client, name: Str, reply: Str) -> Int {
  words = reply.words().list()
  ["batch", id, ..] = words else panic("not a batch: {reply}")
  for word in words[2..] {
    (page, generation) = word.cut(':')
    Memory.land(
      page.to_int() else panic("no page"),
      generation?.to_int() else panic("no generation"),
    )
  }

  client.expect_reply("ack {id} {name}", "ok")
  words.size - 2
}

fn try_largest_replies() {
  var client = Client()
  name = "n".repeat(64)
  client.expect_reply("set byte_budget 1000000000", "ok")
  client.expect_reply("set batch_size 65536", "ok")
  largest = client.ask("next {name}")
  if finish_batch(edit client, name, largest) != 65_536 { panic("the largest batch wasn't full") }

  client.expect_reply("set batch_size 1", "ok")
  batches = List.filled_by(10_000, _ => client.ask("next {name}"))
  client.expect_reply("next {name} 0", "none")
  if client.ask("batches").words().count() != 10_001 { panic("a batch isn't listed") }
  for batch in batches { _ = finish_batch(edit client, name, batch) }
  client.expect_reply("set batch_size 256", "ok")
}

// These pages are at the back of the queue, which is where a search would be slowest.
fn take_last_pages() {
  var client = Client()
  for page in reverse page_count - taken_pages..page_count {
    reply = client.ask("take ann {page}")
    if not reply.ends_with(" {page}:0") or finish_batch(edit client, "ann", reply) != 1 {
      panic("`take ann {page}` got `{reply}`")
    }
  }
}

// Asks for the tracker's hot pages, which are often in flight.
fn run_taker() {
  var client = Client()
  loop {
    reply = client.ask("take taker {Random.below(hot_pages)}")
    if reply == "finished" { return }
    if reply != "none" and not reply.starts_with("done ") {
      _ = finish_batch(edit client, "taker", reply)
    }
  }
}

// Half of the writes go to a few hot pages, so that many are rewritten in flight.
fn run_tracker() {
  var client = Client()
  for _ in 0..tracker_rounds {
    var lines = ""
    for index in 0..writes_per_round {
      page = Random.below(if index % 2 == 0 { hot_pages } else { page_count })
      lines.add("write {page} {Memory.write(page)}\n")
    }

    client.send(lines)
    for _ in 0..writes_per_round {
      if client.read_reply() != "ok" { panic("a write was refused") }
    }
  }

  Memory.pause_guest()
  reply = client.ask("switch")
  if not reply.starts_with("switched ") { panic("switch: {reply}") }
  if not Memory.is_migrated() { panic("the guest was switched too soon") }
  if not reply.ends_with(" total_copies={Memory.copies_landed()}") { panic("miscounted: {reply}") }
}

fn run_awaiter(most: Int) {
  var client = Client()
  reply = client.ask("await {most}")
  if reply == "finished" { return }
  left = reply.strip_prefix("ready ")?.to_int() else panic("await: {reply}")
  if left > most { panic("`await {most}` got `{reply}`") }
}

fn run_sender(name: Str) {
  var client = Client()
  loop {
    reply = client.ask("next {name} 100")
    if reply == "finished" {
      if not Memory.is_migrated() { panic("a sender was told to finish too soon") }
      return
    } else if reply != "none" {
      _ = finish_batch(edit client, name, reply)
    } else if Memory.is_paused() and client.ask("status").contains("complete=true") {
      if not Memory.is_migrated() { panic("migration was reported complete too soon") }
    }
  }
}

fn main() {
  server = built_server.start(Setup { flags: "--pages {page_count}" })
  with Memory = Copies {} {
    try_largest_replies()
    take_last_pages()
    _ = tasks.map_index(2 + sender_count + awaiter_count, number => {
      if number == 0 {
        run_tracker()
      } else if number <= sender_count {
        run_sender("s{number}")
      } else if number == sender_count + 1 {
        run_taker()
      } else {
        run_awaiter(most: Random.below(page_count))
      }
    })
  }

  // On Windows, :term is a kill.
  stopped = exec.stop(server, :term, 10s)
  if stopped is not :exited(0) and Process.system() is not :windows {
    panic("the server didn't stop cleanly")
  }
}
