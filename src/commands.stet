// Runs each command on the hub. A spec function beside each says what it has to reply and log.
import server/listener
import server/waiters
import ./client { Client }
import ./hub { Hub }
import ./journal
import ./limits { LimitChange }
import ./memory { has_room_for_batch }
import ./migration { Batch }
import ./page_table { BatchId, Generation }
import ./protocol { Command, Reply }
import ./switching
import ./wait_lines { awaiter_line, sender_line }
import ./waiting

pub fn run_command(edit client: Client, command: Command) -> Reply {
  claim if succeeds { answers(command, result) }

  // Only a wait or a lack of room ends the connection, and never once the hub has given an answer.
  claim succeeds
    or command is :next(_, _) | :await(_, _) | :switch(_) | :batches | :show(_)
    or (command is :take_page(_, _)
      and has_room_for_batch returned false
      and Hub.take_page never called)
  claim every Hub.next_batch(_) returned made { made is none or succeeds }
  claim every Hub.readiness(_) returned found { found is none or succeeds }
  claim every switching.switch(_, _) returned settled { settled is none or succeeds }
  claim every Hub.batch(_) returned found { found is none or succeeds }

  // The hub is changed, or asked about a batch or a goal, only as the command says.
  claim before Hub.write(page, generation) { command == :write(page, generation) }
  claim before Hub.next_batch(sender) { command is :next(name, _) and name == sender }
  claim before Hub.take_page(sender, page) { command == :take_page(sender, page) }
  claim before Hub.acknowledge(id, sender) { command == :ack(id, sender) }
  claim before Hub.set_limit(change) { command == :set(change) }
  claim before Hub.mark_resynced() { command is :resynced }
  claim before Hub.begin_switch(timeout) { command == :switch(timeout) }
  claim before Hub.batch(id) { command == :show(id) }
  claim before Hub.readiness(most) { command is :await(asked, _) and asked == most }

  // At most one batch is made, and only if there's room for it. No other is sent as a new one.
  claim before Hub.next_batch(_) { not Hub.next_batch returned some(_) }
  claim before Hub.next_batch(_) { last has_room_for_batch returned true }
  claim before Hub.take_page(_, _) { last has_room_for_batch returned true }
  claim if succeeds and result is :batch(batch) { was_made(batch) }

  // A sender is only refused room for the pages that its own command would hand out.
  claim before has_room_for_batch(length) {
    match command {
      :next(_, _) => last Hub.pages_for_next returned needed and needed == length
      :take_page(_, page) => last Hub.pages_for_take(page) returned needed and needed == length
      else => false
    }
  }

  claim if fails and command is :next(_, _) {
    has_room_for_batch returned false or waiting.in_line failed _
  }

  // A client that waits in a line has no memory set aside, and isn't kept waiting for any.
  claim waiting.in_line never called or listener.Connection.reserve_memory never called

  // The log is given nothing but what the hub reported.
  claim before journal.batch_taken(batch) { was_made(batch) }
  claim before journal.batch_acknowledged(reported) { Hub.acknowledge returned :landed(reported) }
  claim before journal.write_came_late(page, generation) {
    command == :write(page, generation) and Hub.write returned :late
  }

  match command {
    :write(page, generation) => run_write(page, generation)
    :next(sender, timeout) => run_next(edit client, sender, timeout)
    :take_page(sender, page) => run_take(sender, page)
    :ack(id, sender) => run_ack(id, sender)
    :set(change) => run_set(change)
    :resynced => run_resynced()
    :await(most, timeout) => run_await(edit client, most, timeout)
    :switch(timeout) => run_switch(edit client, timeout)
    :status => :line(protocol.status_reply(Hub.status()))
    :page(number) => run_page(number)
    :batches => run_batches(edit client)
    :show(id) => run_show(edit client, id)
  }
}

spec fn answers(command: Command, reply: Reply) -> Bool {
  match command {
    :write(_, _) => answers_write(reply)
    :next(_, _) => answers_next(reply)
    :take_page(_, _) => answers_take(reply)
    :ack(_, _) => answers_ack(reply)
    :set(_) => answers_set(reply)
    :resynced => answers_resynced(reply)
    :await(_, _) => answers_await(reply)
    :switch(_) => answers_switch(reply)
    :status => answers_status(reply)
    :show(_) => answers_show(reply)
    :page(_) | :batches => true
  }
}

spec fn was_made(batch: Batch) -> Bool {
  Hub.next_batch returned some(batch) or Hub.take_page returned :taken(batch)
}

// Commands that are answered at once.

spec fn answers_write(reply: Reply) -> Bool {
  Hub.write.calls.size == 1
    and (reply == :line("ok")) == (Hub.write returned :dirtied | :already_dirty)
    and after Hub.write(page, generation) returned :late {
      journal.write_came_late(page, generation) called
    }
}

fn run_write(page: Int, generation: Generation) -> Reply {
  outcome = Hub.write(page, generation)
  if outcome is :late { journal.write_came_late(page, generation) }
  :line(protocol.write_reply(outcome))
}

spec fn answers_take(reply: Reply) -> Bool {
  Hub.take_page.calls.size == 1
    and last Hub.take_page returned outcome
    and reply == protocol.take_reply(outcome)
    and (if outcome is :taken(batch) { reply == :batch(batch) } else { true })
    and after Hub.take_page(_, _) returned :taken(batch) { journal.batch_taken(batch) called }
}

fn run_take(sender: Str, page: Int) -> Reply {
  if not has_room_for_batch(Hub.pages_for_take(page)) { fail listener.EndReason.full }
  outcome = Hub.take_page(sender, page)
  if outcome is :taken(batch) { journal.batch_taken(batch) }
  protocol.take_reply(outcome)
}

spec fn answers_ack(reply: Reply) -> Bool {
  Hub.acknowledge.calls.size == 1
    and (reply == :line("ok")) == (Hub.acknowledge returned :landed(_))
    and after Hub.acknowledge(_, _) returned :landed(reported) {
      journal.batch_acknowledged(reported) called
    }
}

fn run_ack(id: BatchId, sender: Str) -> Reply {
  outcome = Hub.acknowledge(id, sender)
  if outcome is :landed(acknowledgment) { journal.batch_acknowledged(acknowledgment) }
  :line(protocol.ack_reply(outcome))
}

spec fn answers_set(reply: Reply) -> Bool {
  Hub.set_limit.calls.size == 1 and (reply == :line("ok")) == (Hub.set_limit returned _)
}

fn run_set(change: LimitChange) -> Reply {
  Hub.set_limit(change) catch e { return :line("error {e}") }
  :line("ok")
}

spec fn answers_resynced(reply: Reply) -> Bool {
  Hub.mark_resynced.calls.size == 1 and reply == :line("ok")
}

fn run_resynced() -> Reply {
  Hub.mark_resynced()
  :line("ok")
}

spec fn answers_status(reply: Reply) -> Bool {
  reply is :line(text)
    and last Hub.status returned status
    and text.starts_with("status complete=true ") == status.progress.is_complete
}

fn run_page(number: Int) -> Reply {
  page = Hub.page(number) else return :line("error no such page")
  :line(protocol.page_reply(page))
}

// Commands that may wait for memory.

fn run_batches(edit client: Client) -> Reply {
  memory.reserve_reply(edit client, Hub.batch_count())
  :line(protocol.batches_reply(Hub.holders()))
}

// Whoever takes a batch over is shown the one that it will acknowledge.
spec fn answers_show(reply: Reply) -> Bool {
  every Hub.batch(_) returned found {
    if found is some(batch) { reply == :line(protocol.batch_reply(batch)) }
  }
}

fn run_show(edit client: Client, id: BatchId) -> Reply {
  length = Hub.batch_length(id) else return :line("error no such batch")
  memory.reserve_reply(edit client, length)
  batch = Hub.batch(id) else return :line("error no such batch")
  :line(protocol.batch_reply(batch))
}

// Commands that may wait in a line.

// A client has `given_up` if its time has run out, or the server is stopping.
type Turn<T> = served(T) | finished | given_up

// Waits in line until `serve` has something. After the switch, there's nothing more to wait for.
fn wait_for_turn<T: Owned>(
  edit client: Client,
  line: Str,
  timeout: Duration,
  query: concurrent nonblocking fn(waiters.Query) -> waiters.Reply,
  serve: concurrent fn() -> T?,
) -> Turn<T> {
  turn: Turn<T>? = waiting.in_line(edit client, line, timeout, query, () => {
    if Hub.has_switched() { :finished } else { :served(try serve()) }
  })

  turn else :given_up
}

spec fn answers_next(reply: Reply) -> Bool {
  finishes_only_after_switch(reply)
    and (every Hub.next_batch(_) returned made {
      if made is some(batch) { reply == :batch(batch) }
    })
    and after Hub.next_batch(_) returned some(batch) { journal.batch_taken(batch) called }
}

fn run_next(edit client: Client, sender: Str, timeout: Duration) -> Reply {
  turn = wait_for_turn(
    edit client,
    sender_line,
    timeout,
    query => Hub.answer_sender(query),
    () => offer_batch(sender),
  )
  match turn {
    :served(:made(batch)) => {
      journal.batch_taken(batch)
      :batch(batch)
    }
    :served(:no_room) => fail listener.EndReason.full
    :finished => :line("finished")
    :given_up => :line("none")
  }
}

type Offer = made(Batch) | no_room

// Returns none if the sender has to go on waiting.
fn offer_batch(sender: Str) -> Offer? {
  if not has_room_for_batch(Hub.pages_for_next()) { return :no_room }
  :made(try Hub.next_batch(sender))
}

spec fn answers_await(reply: Reply) -> Bool {
  finishes_only_after_switch(reply)
    and every Hub.readiness(_) returned found {
      if found is some(left) { reply == :line("ready {left}") }
    }
}

fn run_await(edit client: Client, most: Int, timeout: Duration) -> Reply {
  turn = wait_for_turn(
    edit client,
    awaiter_line(most),
    timeout,
    query => Hub.answer_awaiter(query, most),
    () => Hub.readiness(most),
  )
  match turn {
    :served(left) => :line("ready {left}")
    :finished => :line("finished")
    :given_up => :line("none")
  }
}

spec fn finishes_only_after_switch(reply: Reply) -> Bool {
  reply != :line("finished") or Hub.has_switched returned true
}

spec fn answers_switch(reply: Reply) -> Bool {
  every switching.switch(_, _) returned settled {
    if settled is some(outcome) { reply == :line(protocol.switch_reply(outcome)) }
  }
}

fn run_switch(edit client: Client, timeout: Duration) -> Reply {
  outcome = switching.switch(edit client, timeout) else return :line("error already switching")
  :line(protocol.switch_reply(outcome))
}
