// What the scripts share that run large batches in the memory that README.md asks for.
import exec
import net
import server/listener { Connection }

pub const page_count = 1 << 20
pub const batch_count = 16

pub fn start(
  port: net.Port,
  pages: Int = page_count,
  memory: Setting = "136M",
  log_level: Setting = "warn",
) -> exec.Child {
  program = Env.get("PROGRAM") else panic("PROGRAM isn't set")
  command = exec.any_program(program, [
    "--listen=127.0.0.1:{port}",
    "--pages={pages}",
    "--batch-size=65536",
    "--byte-budget=268435456",
  ])

  how = exec.Start {
    output: :pipe,
    error: :discard,
    settings: [
      exec.EnvVar { name: "STET_MEMORY", value: memory },
      exec.EnvVar { name: "LOG_LEVEL", value: log_level },
    ],
  }

  :started(server) = exec.start(command, how) else panic("the program didn't run")
  if Exec.stream(server, :output)?.next() is none { panic("the server didn't start") }
  server
}

pub fn with_connection<R: Owned>(
  port: net.Port,
  talk: fn(edit Connection) -> R fails listener.EndReason,
) -> R {
  socket = net.connect("127.0.0.1", port)
  var connection = listener.wrap_outgoing(socket.id(), 60s)
  talk(edit connection)
}

pub fn read_reply(edit connection: Connection) -> Text {
  connection.read_line(4 << 20).utf8_lossy()
}

pub fn ask(edit connection: Connection, line: Str) -> Text {
  connection.send("{line}\n")
  read_reply(edit connection)
}

pub fn batch_id(reply: Str) -> Text? { Text((try reply.strip_prefix("batch ")).cut(' ').0) }

pub fn has_waiting_senders(edit operator: Connection, count: Int) -> Bool {
  ask(edit operator, "status").contains(" waiting_senders={count} ")
}

// The server holds on to what this client has sent behind its wait.
pub fn join_crowd(port: net.Port) -> net.Conn {
  socket = net.connect("127.0.0.1", port)
  _ = Net.write(socket, "await 0\n{"status\n".repeat(4000)}")
  socket
}
