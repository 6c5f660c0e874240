// Handles one connection: it reads each line, runs it as a command, and sends the reply.
import net
import tasks
import server/listener
import ./client { Client }
import ./commands { run_command }
import ./hub { Hub }
import ./memory
import ./protocol
import ./replies
import ./trackers { Tracker }

pub const options: listener.Options = listener.Options {
  read_timeout: 60s,
  shutdown_timeout: 4s,
  files_per_connection: 0,
  limits: tasks.Limits { cpu: :per_slice(10s), memory: memory.max_per_connection },
}

pub fn handle_connection(edit connection: listener.Connection) {
  claim never uses run_command except [answer_lines]

  // A connection gets one Tracker, before its first write is read to the end, or else is run.
  claim before listener.Connection.read_line(_, _) {
    Tracker.new called or last client.is_at_write returned false
  }

  claim before Hub.write(_, _) { Tracker.new called }
  claim before Tracker.new() {
    not Tracker.new called
      and (last client.is_at_write returned true
        or last protocol.parse_command returned some(:write(_, _)))
  }

  // Dropping that counts a break, unless the client closed cleanly or the server is stopping.
  claim before trackers.excuse(_) { has_closed_cleanly() or is_being_shut_down() }

  var client = Client(edit connection)
  answer_lines(edit client) catch reason {
    if is_shutdown(reason) { client.excuse() }
    client.give_back(edit connection)
    fail reason
  }

  client.give_back(edit connection)
}

spec fn has_closed_cleanly() -> Bool {
  (listener.Connection.read_line failed :closed or client.is_at_write failed :closed)
    and last listener.Connection.buffered_size returned 0
    and listener.Connection.flush returned _
}

spec fn is_being_shut_down() -> Bool {
  answer_lines failed :draining or listener.is_stopping returned true
}

// A shutdown cancels a connection that's stuck on a reply, which then fails as if it were reset.
fn is_shutdown(reason: listener.EndReason) -> Bool {
  reason is :draining or (listener.is_stopping() and tasks.is_canceled())
}

fn answer_lines(edit client: Client) {
  claim before run_command(_, command) {
    last protocol.parse_command returned some(parsed) and parsed == command
  }

  // Each line is run once, and its reply is sent before the next is run.
  claim before run_command(_, _) {
    after run_command(_, _) returned reply {
      protocol.parse_command called and replies.send(_, reply) returned _
    }
  }

  loop {
    invariant after run_command(_, _) returned reply { replies.send(_, reply) returned _ }
    invariant client.is_tracker() or not Tracker.new called

    // A bad line closes the connection, since the client may be speaking some other protocol.
    command = client.read_command() else return client.connection.send("error bad command\n")
    reply = run_command(edit client, command)
    replies.send(edit client.connection, reply)
  }
}

pub fn send_goodbye(socket: net.Conn, reason: listener.EndReason) {
  match reason {
    :full => _ = Net.write(socket, "error server full\n")
    :too_long => _ = Net.write(socket, "error line too long\n")
    :draining | :idle | :stopped(_) | :closed | :aborted => {}
  }
}
