// Handles one connection: it reads each line, runs it as a command, and sends the reply.
import net
import tasks
import server/listener
import ./hub { Hub }
import ./protocol { Command }

const max_line_size = 256

pub const options: listener.Options = listener.Options {
  read_timeout: 60s,
  shutdown_timeout: 4s,
  files_per_connection: 0,
  limits: tasks.Limits { cpu: :per_slice(10s), memory: 16 << 20 },
}

pub fn handle_connection(edit connection: listener.Connection) {
  loop {
    connection.mark_idle()
    line = connection.read_line(max_line_size)

    // A bad line closes the connection, since the client may be speaking some other protocol.
    command = protocol.parse_command(line) else return connection.send("error bad command\n")

    // A tracker is silent for as long as its guest is, and a sender while it copies.
    connection.idle_timeout = forever
    connection.send("{run_command(command)}\n")
  }
}

fn run_command(command: Command) -> Text {
  match command {
    :write(page, generation) => protocol.write_reply(Hub.write(page, generation))
    :next(sender) => protocol.batch_reply(Hub.take_batch(sender) else return "none")
    :ack(id) => if Hub.acknowledge(id) is none { "error no such batch" } else { "ok" }
  }
}

pub fn send_goodbye(socket: net.Conn, reason: listener.EndReason) {
  match reason {
    :full => _ = Net.write(socket, "error server full\n")
    :too_long => _ = Net.write(socket, "error line too long\n")
    :draining | :idle | :stopped(_) | :closed | :aborted => {}
  }
}
