// A tracker, senders and an operator act at the same time, over simulated connections. The test
// owns the Hub, so that it can look at the state after every step.
import concurrency_check { Call, Timing }
import runtime
import sim
import server/scenarios { close, write_bytes }
import ./limits { Limits }
import ./migration { Migration }
import ./model { Model }

const page_count = 3
const pace: Timing = Timing { gaps: [0s, 0s, 1ms, 100ms] }

with scenarios, Hub = hub.new(Migration(page_count, Limits(10, 2, 100), first_id: 0))

type Request =
  | write(page: Int, generation: Int)
  | next(sender: Text)
  | take_page(sender: Text, page: Int)
  | ack(id: Int, sender: Text)
  | set_batch_size(Int)
  | set_byte_budget(Int)
  | break_tracker
  | resynced
  | await(most: Int)
  | switch(client: Text, wait_ms: Int)
  | switch_ends(client: Text)  // the second half of that, for the check of the order
  | status
  | batches
  | show(Int)

type Exchange = Call<Request, Text>

fn serve() -> u8 { serve_with(options) }

fn serve_with(chosen: listener.Options) -> u8 {
  has_listened = listener.serve(
    "127.0.0.1",
    scenarios.port,
    chosen,
    _ => {},
    connection => handle_connection(edit connection),
    send_goodbye,
  )
  if has_listened { 0 } else { 1 }
}

// Runs a scene on a server that stops any connection which uses more than this much memory.
fn with_connection_limit(bytes: Int, scene: fn()) {
  tight = listener.Options { ..options, limits: tasks.Limits { memory: bytes } }
  scenarios.run(() => serve_with(tight), scene)
}

fn request_line(request: Request) -> Text {
  match request {
    :write(page, generation) => "write {page} {generation}"
    :next(sender) => "next {sender} 300"
    :take_page(sender, page) => "take {sender} {page}"
    :ack(id, sender) => "ack {id} {sender}"
    :set_batch_size(pages) => "set batch_size {pages}"
    :set_byte_budget(bytes) => "set byte_budget {bytes}"
    :break_tracker => "write {page_count} 1\nhello"
    :resynced => "resynced"
    :await(most) => "await {most} 300"
    :switch(_, wait_ms) => "switch {wait_ms}"
    :switch_ends(_) => panic("this isn't sent")
    :status => "status"
    :batches => "batches"
    :show(id) => "show {id}"
  }
}

fn ask(client: Str, request: Request) -> Exchange {
  concurrency_check.call(request, pace, _ => {
    reply = write_bytes(client, "{request_line(request)}\n", 5s)
    reply.bytes().utf8_lossy().trim_suffix("\n")
  })
}

// Sends a request and disconnects with no look at the reply, so it may or may not take effect. The
// client's next request opens a new connection.
fn hang_up(client: Str, request: Request) -> Exchange {
  concurrency_check.call_or_unknown<Request, Text>(request, pace, _ => {
    _ = write_bytes(client, "{request_line(request)}\n", sim.one_of([1ms, 100ms]))
    close(client)
    none
  })
}

fn batch_id(next: Exchange) -> Int? {
  next.result?.strip_prefix("batch ")?.words().first()?.to_int()
}

// Returns the ids and the senders in a reply to `batches`.
fn listed_holders(reply: Str) -> List<(Int, Text)> {
  reply.words().filter_map(word => {
    (id, sender) = word.cut(':')
    (try id.to_int(), Text(try sender))
  })
}

fn run_tracker() -> List<Exchange> {
  List.filled_by(6, round => ask("tracker", :write(Sim.below(page_count), round + Sim.below(2))))
}

// Each break is on a new connection, and may or may not be followed by a resync.
fn run_unreliable_tracker() -> List<Exchange> {
  var exchanges = List<Exchange>()
  for round in 0..3 {
    exchanges.push(ask("unreliable-tracker-{round}", :break_tracker))
    if Sim.below(2) == 0 { exchanges.push(ask("resyncer", :resynced)) }
  }

  exchanges
}

fn run_sender(name: Str, rounds: Int) -> List<Exchange> {
  var exchanges = List<Exchange>()
  for _ in 0..rounds {
    next = ask(name, :next(name))
    exchanges.push(next)
    id = batch_id(next) else continue
    exchanges.push(ask(name, :ack(id, name)))
  }

  exchanges
}

// Asks for particular pages, which may be done, in flight or outside the guest.
fn run_taker(name: Str) -> List<Exchange> {
  var exchanges = List<Exchange>()
  for _ in 0..4 {
    taken = ask(name, :take_page(name, Sim.below(page_count + 1)))
    exchanges.push(taken)
    id = batch_id(taken) else continue
    exchanges.push(ask(name, :ack(id, name)))
  }

  exchanges
}

// It may disconnect while it waits, while it holds a batch or as it acknowledges one, and it
// repeats its acknowledgments, both at once and after later batches. Some have an id that's off by
// one.
fn run_unreliable_sender(name: Str) -> List<Exchange> {
  var exchanges = List<Exchange>(), ids = List<Int>()
  for _ in 0..3 {
    next = if Sim.below(4) == 0 { hang_up(name, :next(name)) } else { ask(name, :next(name)) }
    exchanges.push(next)
    if batch_id(next) is some(id) {
      ids.push(id)
      wrong_id = if id == 0 { 1 } else { id + sim.one_of([-1, 1]) }
      if Sim.below(2) == 0 { exchanges.push(ask(name, :ack(wrong_id, name))) }

      match Sim.below(4) {
        0 => close(name)
        1 => exchanges.push(hang_up(name, :ack(id, name)))
        else => exchanges.push(ask(name, :ack(id, name)))
      }
    }

    if not ids.is_empty() { exchanges.push(ask(name, :ack(sim.one_of(ids), name))) }
  }

  exchanges
}

// Finishes other senders' batches, whether or not they've stopped.
fn run_rescuer(rounds: Int) -> List<Exchange> {
  var exchanges = List<Exchange>()
  for _ in 0..rounds {
    listing = ask("rescuer", :batches)
    exchanges.push(listing)
    for (id, holder) in listed_holders(listing.result else panic("no reply")) {
      exchanges.push(ask("rescuer", :show(id)))
      exchanges.push(ask("rescuer", :ack(id, holder)))
    }
  }

  exchanges
}

// A page has 10 bytes, so either limit may be the tighter, and some changes are refused.
fn run_operator() -> List<Exchange> {
  var exchanges: List<Exchange> = [ask("operator", :status)]
  for _ in 0..4 {
    change: Request = if Sim.below(2) == 0 {
      :set_batch_size(Sim.below(4))
    } else {
      :set_byte_budget(sim.one_of([9, 10, 19, 20, 30]))
    }

    exchanges.push(ask("operator", change))
    exchanges.push(ask("operator", :status))
  }

  exchanges
}

// Each try is on a new connection, which may leave while it waits.
fn run_switcher(name: Str) -> List<Exchange> {
  var exchanges = List<Exchange>()
  for round in 0..3 {
    client = "{name}-{round}"
    exchanges.push(ask(client, :await(Sim.below(page_count))))
    request: Request = :switch(client, sim.one_of([0, 100, 300]))
    switch = if Sim.below(4) == 0 { hang_up(client, request) } else { ask(client, request) }
    exchanges.append(switch.split([request, :switch_ends(client)]))
    exchanges.push(ask(client, :status))
  }

  exchanges
}

// The guest doesn't always pause when it should, and its tracker may break.
fn run_restless_tracker() -> List<Exchange> {
  var exchanges = List<Exchange>()
  for round in 1..=3 {
    _ = tasks.sleep(sim.one_of([0s, 200ms, 400ms]))
    exchanges.push(ask("tracker", :write(Sim.below(page_count), round)))
    if Sim.below(4) == 0 {
      exchanges.push(ask("unreliable-tracker-{round}", :break_tracker))
      exchanges.push(ask("tracker", :resynced))
    }
  }

  exchanges
}

fn run_switchover() -> List<List<Exchange>> {
  tasks.map_index(5, client => match client {
    0 => run_restless_tracker()
    1 | 2 => run_switcher("switcher-{client}")
    else => run_sender("sender-{client}", rounds: 4)
  })
}

type Senders = reliable | unreliable

fn run_clients(senders: Senders) -> List<List<Exchange>> {
  tasks.map_index(if senders is :reliable { 4 } else { 6 }, client => match client {
    0 => run_tracker()
    1 => run_operator()
    4 => run_rescuer(rounds: 4)
    5 => run_unreliable_tracker()
    _ if senders is :reliable => run_sender("sender-{client}", rounds: 3)
    else => run_unreliable_sender("sender-{client}")
  })
}

fn has_no_page_in_two_batches() -> Bool {
  var pages = Set<Int>()
  for (id, _) in Hub.holders() {
    batch = Hub.batch(id) else panic("a listed batch is in flight")
    for sent in batch.copies {
      if not pages.add(sent.page) { return false }
    }
  }

  true
}

fn batch_line(id: Int, copies: [(Int, Int)]) -> Text {
  "batch {id} {copies.map(((page, generation)) => "{page}:{generation}").join(" ")}"
}

fn without_downtime(reply: Str) -> Text {
  reply.words()
    .filter(word => not word.starts_with("downtime_ms="))
    .map(word => Text(word))
    .join(" ")
}

// Applies a request to the model, and returns whether the server's reply agrees. A request whose
// client hung up has no reply, but still has to be applied.
fn fits(edit model: Model, exchange: Exchange) -> Bool {
  reply = exchange.result else ""
  match exchange.request {
    :write(page, generation) => reply == model.answer_write(page, generation)
    :next(_) | :await(_) if model.phase == "switched" => reply == "finished"
    :next(sender) => {
      id = model.batches.size
      copies = model.next(sender)
      reply == if copies.is_empty() { "none" } else { batch_line(id, copies) }
    }
    :take_page(sender, page) => reply == model.take_page(sender, page)
    :ack(id, sender) => reply
      == if model.ack(id, sender) {
        "ok"
      } else if model.holder(id) is some(holder) {
        "error batch held by {holder}"
      } else {
        "error no such batch"
      }
    :set_batch_size(pages) => reply
      == if model.set_batch_size(pages) {
        "ok"
      } else {
        "error the batch size must be from 1 to 65536"
      }
    :set_byte_budget(bytes) => reply
      == if model.set_byte_budget(bytes) {
        "ok"
      } else {
        "error the byte budget must hold at least one page"
      }
    :break_tracker => {
      model.break_tracker()
      reply == "error no such page\nerror bad command"
    }
    :resynced => {
      model.broken_trackers = 0
      reply == "ok"
    }
    :await(most) => reply == (model.ready(most).map(left => "ready {left}") else "none")
    :switch(client, _) => {
      model.switchers[client] = if model.phase == "switching" {
        none
      } else {
        if model.phase == "copying" { model.switch() }
        model.switch_replies.size - 1
      }

      true
    }
    :switch_ends(client) => {
      if not model.switchers.has(client) { return false }
      attempt = model.switchers[client] else return reply == "error already switching"
      if model.switch_replies[attempt].is_empty() { model.abort("timeout") }
      without_downtime(reply) == without_downtime(model.switch_replies[attempt])
    }
    :status => {
      (dirty, in_flight, done) = model.counts()
      reply.starts_with(
        "status complete={model.is_complete()} dirty={dirty} in_flight={in_flight} done={done} "
      ) and reply.ends_with(model.status_ending())
    }
    :batches => reply.starts_with("batches")
      and listed_holders(reply) == model.ids_in_flight().map(id => (id, model.senders[id]))
    :show(id) => reply
      == if model.ids_in_flight().has(id) {
        batch_line(id, model.batches[id])
      } else {
        "error no such batch"
      }
  }
}

// The model starts as this file's Hub does.
fn expect_model_agrees(exchanges: [Exchange]) {
  model = Model(page_count, page_size: 10, batch_size: 2, byte_budget: 100)
  expect concurrency_check.find_violation(model, exchanges, fits) is none
}

fn expect_safe_finish(senders: Senders) {
  scenarios.run(serve, () => {
    always(has_no_page_in_two_batches, () => {
      _ = simulate(only: [], () => run_clients(senders))
      if senders is :unreliable {
        _ = run_rescuer(rounds: 1)
        _ = ask("resyncer", :resynced)
      }

      _ = run_sender("last", rounds: page_count)
    })

    expect Hub.status().progress.is_complete
    expect Hub.status().waiting_senders == 0
    for number in 0..page_count {
      expect Hub.page(number) is some(page) and page.acknowledged == page.latest
    }
  })
}

fn expect_sequential_order(senders: Senders) {
  scenarios.run(serve, () => {
    exchanges = concurrency_check.merge(simulate(only: [], () => run_clients(senders)))
    expect_model_agrees(exchanges)
  })
}

// These are four tests, and not two with `each`, so that each gets its full number of runs.
test "no page is ever in two batches, and the senders finish once the guest stops" {
  expect_safe_finish(:reliable)
}

test "no page is ever in two batches, or lost, when senders disconnect and take over" {
  expect_safe_finish(:unreliable)
}

test "the replies to concurrent clients fit one sequential order" {
  expect_sequential_order(:reliable)
}

test "the replies fit one sequential order when senders disconnect, repeat and take over" {
  expect_sequential_order(:unreliable)
}

fn has_nothing_left_once_switched() -> Bool {
  not Hub.has_switched() or (Hub.batch_count() == 0 and Hub.status().progress.left == 0)
}

test "switches fit one sequential order with writes, acknowledgments and each other" {
  scenarios.run(serve, () => {
    exchanges = always(has_nothing_left_once_switched, () => {
      concurrency_check.merge(simulate(only: [], run_switchover))
    })

    expect Hub.status().phase is not :switching(_)
    expect_model_agrees(exchanges)
  })
}

fn run_takers() -> List<List<Exchange>> {
  tasks.map_index(5, client => match client {
    0 => run_restless_tracker()
    1 => run_switcher("switcher")
    2 => run_sender("sender", rounds: 3)
    else => run_taker("taker-{client}")
  })
}

test "`take` fits one sequential order with the other commands, and never doubles a page" {
  scenarios.run(serve, () => {
    exchanges = always(
      () => has_no_page_in_two_batches() and has_nothing_left_once_switched(),
      () => { concurrency_check.merge(simulate(only: [], run_takers)) },
    )

    expect_model_agrees(exchanges)
  })
}

// A stop unwinds nothing, so only a cleanup can count this tracker.
test "a tracker that's stopped at its memory limit is broken"
    with Hub = hub.new(Migration(8000, Limits(1, 8000, 8000), first_id: 0)) {
  sim.allow_panics(1)
  _ = Hub.next_batch("ann")
  with_connection_limit(100 << 10, () => {
    expect write_bytes("tracker", "write 0 1\n", 1s).bytes() == "ok\n"
    expect write_bytes("tracker", "show 0\n", 1s).is_closed()
    expect Hub.status().progress.broken_trackers == 1
  })
}

// The test calls the hub itself, so that the waiter can't run between the two steps.
test "an `await` that misses a dip is answered at the next one"
    with Hub = hub.new(Migration(1, Limits(1, 1, 1), first_id: 0)) {
  scenarios.run(serve, () => {
    _ = Hub.next_batch("ann")
    expect write_bytes("waiter", "await 0\n", 1s).bytes() == ""
    expect Hub.acknowledge(0, "ann") is :landed(_) and Hub.write(0, 1) is :dirtied
    expect write_bytes("waiter", "", 1ms).bytes() == ""
    _ = Hub.next_batch("ann")
    expect Hub.acknowledge(1, "ann") is :landed(_)
    expect write_bytes("waiter", "", 1ms).bytes() == "ready 0\n"
  })
}

// As above, the sender that's woken can't run before the page is taken.
test "senders keep their places when `take` gets the page that one was woken for" {
  scenarios.run(serve, () => {
    for id in 0..2 {
      _ = Hub.next_batch("ann")
      expect Hub.acknowledge(id, "ann") is :landed(_)
    }

    for name in ["bob", "cat"] { expect write_bytes(name, "next {name}\n", 1s).bytes() == "" }
    expect Hub.write(0, 1) is :dirtied and Hub.take_page("ann", 0) is :taken(_)
    expect write_bytes("bob", "", 10ms).bytes() == "" and Hub.status().waiting_senders == 2

    expect Hub.write(1, 1) is :dirtied
    expect write_bytes("bob", "", 1ms).bytes() == "batch 3 1:1\n"
    expect Hub.write(2, 1) is :dirtied
    expect write_bytes("cat", "", 1ms).bytes() == "batch 4 2:1\n"
  })
}

// The commands that pile up behind the `switch` take more memory than the connection may have.
test "a switch whose connection is stopped at its memory limit is aborted" {
  sim.allow_panics(1)
  with_connection_limit(40 << 10, () => {
    expect write_bytes("switcher", "switch\n", 1s).bytes() == ""
    expect Hub.status().phase is :switching(_)
    expect write_bytes("switcher", "status\n".repeat(8000), 1s).is_closed()
    expect sim.panic_count() == 1 and Hub.status().phase is :copying
  })
}

type GuestSize = Int where 1 <= it <= 6000
type Digits = Int where 1 <= it <= 19

// The longest of these replies is 150 KB. A sender that has waited is late to read it.
test "a sender needs little memory to get its batch, however long that is" (
  pages: GuestSize,
  digits: Digits,
  has_to_wait: Bool,
) {
  generation = 10.pow(digits - 1)
  with Hub = hub.new(Migration(pages, Limits(1, pages, pages), first_id: 0)) {
    with_connection_limit(100 << 10, () => {
      _ = Hub.next_batch("ann")
      for page in 0..pages { _ = Hub.write(page, generation) }
      if has_to_wait { expect write_bytes("bob", "next bob\n", 1s).bytes() == "" }
      _ = Hub.acknowledge(0, "ann")
      scenarios.wait(5s)
      reply = write_bytes("bob", if has_to_wait { "" } else { "next bob\n" }, 1s)
      expect reply.bytes() == "{batch_line(1, List.filled_by(pages, page => (page, generation)))}\n"
    })
  }
}

// The replies to pipelined commands are held back, and here they outgrow the connection's limit.
test "when memory is short, a sender that's stopped has been told of each batch that it holds"
    with Hub = hub.new(Migration(page_count, Limits(1, 1, 1), first_id: 0)) {
  command = each("next bob", "take bob 0")
  sim.allow_panics(1)
  with_connection_limit(40 << 10, () => {
    runtime.simulate_memory_shortage(true)
    reply = write_bytes("bob", "{command}\n{"status\n".repeat(300)}", 1s)
    expect reply.is_closed() and sim.panic_count() == 1
    expect reply.bytes().starts_with("batch 0 0:0\n") and Hub.batch_count() == 1
  })
}
