// A tracker, senders and an operator act at the same time, over simulated connections. The test
// owns the Hub, so that it can look at the state after every step.
import concurrency_check { Call, Timing }
import sim
import server/scenarios { write_bytes }
import ./limits { Limits }
import ./migration { Migration }
import ./model { Model }

const page_count = 3
const pace: Timing = Timing { gaps: [0s, 0s, 1ms, 100ms] }

with scenarios, Hub = hub.new(Migration(page_count, Limits(10, 2, 100), first_id: 0))

type Request =
  | write(page: Int, generation: Int)
  | next
  | ack(Int)
  | set_batch_size(Int)
  | set_byte_budget(Int)
  | status

type Exchange = Call<Request, Text>

fn serve() -> u8 {
  has_listened = listener.serve(
    "127.0.0.1",
    scenarios.port,
    options,
    _ => {},
    connection => handle_connection(edit connection),
    send_goodbye,
  )
  if has_listened { 0 } else { 1 }
}

fn ask(client: Str, request: Request) -> Exchange {
  line = match request {
    :write(page, generation) => "write {page} {generation}"
    :next => "next {client} 300"
    :ack(id) => "ack {id}"
    :set_batch_size(pages) => "set batch_size {pages}"
    :set_byte_budget(bytes) => "set byte_budget {bytes}"
    :status => "status"
  }

  concurrency_check.call(request, pace, _ => {
    write_bytes(client, "{line}\n", 5s).bytes().utf8_lossy().trim_suffix("\n")
  })
}

fn run_tracker() -> List<Exchange> {
  List.filled_by(6, round => ask("tracker", :write(Sim.below(page_count), round + Sim.below(2))))
}

fn run_sender(name: Str, rounds: Int) -> List<Exchange> {
  var exchanges = List<Exchange>()
  for _ in 0..rounds {
    next = ask(name, :next)
    exchanges.push(next)
    id = next.result?.words().get(1)?.to_int() else continue
    exchanges.push(ask(name, :ack(id)))
  }

  exchanges
}

// A page has 10 bytes, so either limit may be the tighter, and some changes are refused.
fn run_operator() -> List<Exchange> {
  var exchanges: List<Exchange> = [ask("operator", :status)]
  for _ in 0..4 {
    change: Request = if Sim.below(2) == 0 {
      :set_batch_size(Sim.below(4))
    } else {
      :set_byte_budget(sim.one_of([9, 10, 19, 20, 30]))
    }

    exchanges.push(ask("operator", change))
    exchanges.push(ask("operator", :status))
  }

  exchanges
}

fn run_clients() -> List<List<Exchange>> {
  tasks.map_index(4, client => match client {
    0 => run_tracker()
    1 => run_operator()
    else => run_sender("sender-{client}", rounds: 3)
  })
}

fn has_no_page_in_two_batches() -> Bool {
  var pages = Set<Int>()
  for (id, _) in Hub.holders() {
    batch = Hub.batch(id) else panic("a listed batch is in flight")
    for sent in batch.copies {
      if not pages.add(sent.page) { return false }
    }
  }

  true
}

// Applies a request to the model, and returns whether the server's reply agrees.
fn fits(edit model: Model, exchange: Exchange) -> Bool {
  reply = exchange.result else return false
  match exchange.request {
    :write(page, generation) => reply
      == if model.write(page, generation) { "ok" } else { "stale {model.latest[page]}" }
    :next => {
      id = model.batches.size
      pages = model.next().map(((page, generation)) => "{page}:{generation}")
      reply == if pages.is_empty() { "none" } else { "batch {id} {pages.join(" ")}" }
    }
    :ack(id) => model.ack(id) and reply == "ok"
    :set_batch_size(pages) => reply
      == if model.set_batch_size(pages) {
        "ok"
      } else {
        "error the batch size must be from 1 to 65536"
      }
    :set_byte_budget(bytes) => reply
      == if model.set_byte_budget(bytes) {
        "ok"
      } else {
        "error the byte budget must hold at least one page"
      }
    :status => {
      (dirty, in_flight, done) = model.counts()
      reply.starts_with(
        "status complete={model.is_complete()} dirty={dirty} in_flight={in_flight} done={done} "
      ) and reply.ends_with(" batch_size={model.batch_size} byte_budget={model.byte_budget}")
    }
  }
}

test "no page is ever in two batches, and the senders finish once the guest stops" {
  scenarios.run(serve, () => {
    always(has_no_page_in_two_batches, () => {
      _ = simulate(only: [], run_clients)
      _ = run_sender("last", rounds: page_count)
    })

    expect Hub.status().progress.is_complete
    for number in 0..page_count {
      expect Hub.page(number) is some(page) and page.acknowledged == page.latest
    }
  })
}

test "the replies to concurrent clients fit one sequential order" {
  scenarios.run(serve, () => {
    exchanges = concurrency_check.merge(simulate(only: [], run_clients))
    model = Model(page_count, page_size: 10, batch_size: 2, byte_budget: 100)
    expect concurrency_check.find_violation(model, exchanges, fits) is none
  })
}
