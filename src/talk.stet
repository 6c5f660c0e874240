// Handles one connection: it reads each line, runs it as a command, and sends the reply.
import net
import tasks
import server/listener
import ./client { Client }
import ./hub { Hub }
import ./journal
import ./memory { has_room_for_batch }
import ./migration { Batch }
import ./protocol { Command, Reply }
import ./replies
import ./switching
import ./trackers { Tracker }
import ./wait_lines { awaiter_line, sender_line }
import ./waiting

pub const options: listener.Options = listener.Options {
  read_timeout: 60s,
  shutdown_timeout: 4s,
  files_per_connection: 0,
  limits: tasks.Limits { cpu: :per_slice(10s), memory: memory.max_per_connection },
}

pub fn handle_connection(edit connection: listener.Connection) {
  claim never uses run_command except [answer_lines]

  // A connection gets one Tracker, before its first write is read to the end, or else is run.
  claim before listener.Connection.read_line(_, _) {
    Tracker.new called or last client.is_at_write returned false
  }

  claim before Hub.write(_, _) { Tracker.new called }
  claim before Tracker.new() {
    not Tracker.new called
      and (last client.is_at_write returned true
        or last protocol.parse_command returned some(:write(_, _)))
  }

  // Dropping that counts a break, unless the client closed cleanly or the server is stopping.
  claim before trackers.excuse(_) { has_closed_cleanly() or is_being_shut_down() }

  var client = Client(edit connection)
  answer_lines(edit client) catch reason {
    if is_shutdown(reason) { client.excuse() }
    client.give_back(edit connection)
    fail reason
  }

  client.give_back(edit connection)
}

spec fn has_closed_cleanly() -> Bool {
  (listener.Connection.read_line failed :closed or client.is_at_write failed :closed)
    and last listener.Connection.buffered_size returned 0
    and listener.Connection.flush returned _
}

spec fn is_being_shut_down() -> Bool {
  answer_lines failed :draining or listener.is_stopping returned true
}

// A shutdown cancels a connection that's stuck on a reply, which then fails as if it were reset.
fn is_shutdown(reason: listener.EndReason) -> Bool {
  reason is :draining or (listener.is_stopping() and tasks.is_canceled())
}

fn answer_lines(edit client: Client) {
  claim before run_command(_, command) {
    last protocol.parse_command returned some(parsed) and parsed == command
  }

  // Each line is run once, and its reply is sent before the next is run.
  claim before run_command(_, _) {
    after run_command(_, _) returned reply {
      protocol.parse_command called and replies.send(_, reply) returned _
    }
  }

  loop {
    invariant after run_command(_, _) returned reply { replies.send(_, reply) returned _ }
    invariant client.is_tracker() or not Tracker.new called

    // A bad line closes the connection, since the client may be speaking some other protocol.
    command = client.read_command() else return client.connection.send("error bad command\n")
    reply = run_command(edit client, command)
    replies.send(edit client.connection, reply)
  }
}

fn run_command(edit client: Client, command: Command) -> Reply {
  // The hub is changed only as the command asks.
  claim before Hub.write(page, generation) { command == :write(page, generation) }
  claim before Hub.next_batch(sender) { command is :next(name, _) and name == sender }
  claim before Hub.take_page(sender, page) { command == :take_page(sender, page) }
  claim before Hub.acknowledge(id, sender) { command == :ack(id, sender) }
  claim before Hub.set_limit(change) { command == :set(change) }
  claim before Hub.mark_resynced() { command is :resynced }
  claim before Hub.begin_switch(timeout) { command == :switch(timeout) }

  // Each change is tried, and the client is told `ok` exactly when it was made.
  claim if command is :write(_, _) {
    Hub.write.calls.size == 1
      and succeeds
      and (result == :line("ok")) == (Hub.write returned :dirtied | :already_dirty)
  }

  claim if command is :ack(_, _) {
    Hub.acknowledge.calls.size == 1
      and succeeds
      and (result == :line("ok")) == (Hub.acknowledge returned :landed(_))
  }

  claim if command is :set(_) {
    Hub.set_limit.calls.size == 1
      and succeeds
      and (result == :line("ok")) == (Hub.set_limit returned _)
  }

  claim if command is :resynced {
    Hub.mark_resynced.calls.size == 1 and succeeds and result == :line("ok")
  }

  // A command takes at most one batch. It's then never refused, and that batch is its reply.
  claim before Hub.next_batch(_) { not Hub.next_batch returned some(_) }
  claim every Hub.next_batch(_) returned made {
    if made is some(batch) { succeeds and result == :batch(batch) }
  }

  claim if succeeds and result is :batch(batch) {
    Hub.next_batch returned some(batch) or Hub.take_page returned :taken(batch)
  }

  // No batch is made unless there's room for it. Nothing else refuses a `take`.
  claim before Hub.next_batch(_) { last has_room_for_batch returned true }
  claim before Hub.take_page(_, _) { last has_room_for_batch returned true }

  claim if command is :take_page(_, _) and not has_room_for_batch returned false {
    Hub.take_page.calls.size == 1
      and succeeds
      and last Hub.take_page returned outcome
      and result == protocol.take_reply(outcome)
  }

  // A client that waits in a line has no memory set aside, and isn't kept waiting for any.
  claim waiting.in_line never called or listener.Connection.reserve_memory never called

  // Whoever takes a batch over is shown the one that it will acknowledge.
  claim before Hub.batch(id) { command == :show(id) }
  claim every Hub.batch(_) returned found {
    if found is some(batch) { succeeds and result == :line(protocol.batch_reply(batch)) }
  }

  claim if command is :status {
    succeeds
      and last Hub.status returned status
      and result is :line(text)
      and text.starts_with("status complete=true ") == status.progress.is_complete
  }

  // Nobody is told to stop before the switch, or that it's time to pause unless the hub says so.
  claim if command is :next(_, _) | :await(_, _) and succeeds and result == :line("finished") {
    Hub.has_switched returned true
  }

  claim every switching.switch(_, _) returned settled {
    if settled is some(outcome) { succeeds and result == :line(protocol.switch_reply(outcome)) }
  }

  claim before Hub.readiness(most) { command is :await(asked, _) and asked == most }
  claim every Hub.readiness(_) returned found {
    if found is some(left) { succeeds and result == :line("ready {left}") }
  }

  // The log is given what the hub reported, and nothing else.
  claim before journal.batch_acknowledged(reported) { Hub.acknowledge returned :landed(reported) }
  claim before journal.batch_taken(batch) {
    Hub.next_batch returned some(batch) or Hub.take_page returned :taken(batch)
  }

  claim after Hub.acknowledge(_, _) returned :landed(reported) {
    journal.batch_acknowledged(reported) called
  }

  claim after Hub.next_batch(_) returned some(batch) { journal.batch_taken(batch) called }
  claim after Hub.take_page(_, _) returned :taken(batch) { journal.batch_taken(batch) called }
  claim before journal.write_came_late(page, generation) {
    command == :write(page, generation) and Hub.write returned :late
  }

  claim after Hub.write(page, generation) returned :late {
    journal.write_came_late(page, generation) called
  }

  match command {
    :write(page, generation) => {
      outcome = Hub.write(page, generation)
      if outcome is :late { journal.write_came_late(page, generation) }
      :line(protocol.write_reply(outcome))
    }
    :next(sender, timeout) => {
      turn = wait_for_batch(edit client, sender, timeout) else return :line("none")
      :served(taken) = turn else return :line("finished")
      batch = taken else fail listener.EndReason.full
      journal.batch_taken(batch)
      :batch(batch)
    }
    :take_page(sender, page) => {
      if not has_room_for_batch(Hub.pages_for_take(page)) { fail listener.EndReason.full }
      outcome = Hub.take_page(sender, page)
      if outcome is :taken(batch) { journal.batch_taken(batch) }
      protocol.take_reply(outcome)
    }
    :ack(id, sender) => {
      outcome = Hub.acknowledge(id, sender)
      if outcome is :landed(acknowledgment) { journal.batch_acknowledged(acknowledgment) }
      :line(protocol.ack_reply(outcome))
    }
    :set(change) => {
      Hub.set_limit(change) catch e { return :line("error {e}") }
      :line("ok")
    }
    :resynced => {
      Hub.mark_resynced()
      :line("ok")
    }
    :await(most, timeout) => {
      turn = wait_until_ready(edit client, most, timeout) else return :line("none")
      :served(left) = turn else return :line("finished")
      :line("ready {left}")
    }
    :switch(timeout) => {
      outcome = switching.switch(edit client, timeout) else return :line("error already switching")
      :line(protocol.switch_reply(outcome))
    }
    :status => :line(protocol.status_reply(Hub.status()))
    :page(number) =>
      :line(protocol.page_reply(Hub.page(number) else return :line("error no such page")))
    :batches => {
      memory.reserve_reply(edit client, Hub.batch_count())
      :line(protocol.batches_reply(Hub.holders()))
    }
    :show(id) => {
      size = Hub.batch_length(id) else return :line("error no such batch")
      memory.reserve_reply(edit client, size)
      :line(protocol.batch_reply(Hub.batch(id) else return :line("error no such batch")))
    }
  }
}

// Once the guest has switched, there's nothing more to wait for.
type Turn<T> = served(T) | finished

// Returns none if the time runs out or the server is stopping. A sender is served with none if
// there's a batch for it, but no room.
fn wait_for_batch(edit client: Client, sender: Str, timeout: Duration) -> Turn<Batch?>? {
  waiting.in_line(
    edit client,
    sender_line,
    timeout,
    query => Hub.answer_sender(query),
    () => {
      if Hub.has_switched() { return :finished }
      if not has_room_for_batch(Hub.pages_for_next()) { return :served(none) }
      :served(some(try Hub.next_batch(sender)))
    },
  )
}

// Returns none if the time runs out or the server is stopping.
fn wait_until_ready(edit client: Client, most: Int, timeout: Duration) -> Turn<Int>? {
  waiting.in_line(
    edit client,
    awaiter_line(most),
    timeout,
    query => Hub.answer_awaiter(query, most),
    () => if Hub.has_switched() { :finished } else { :served(try Hub.readiness(most)) },
  )
}

pub fn send_goodbye(socket: net.Conn, reason: listener.EndReason) {
  match reason {
    :full => _ = Net.write(socket, "error server full\n")
    :too_long => _ = Net.write(socket, "error line too long\n")
    :draining | :idle | :stopped(_) | :closed | :aborted => {}
  }
}
