// Runs the built server with a standard error that nobody reads until the migration is over.
import exec
import net
import settings
import tasks
import server/listener { Connection }

// At two lines a page, this is far more than a pipe and the server's own buffer hold.
const page_count = 1 << 16

fn ask(edit connection: Connection, line: Str) -> Text {
  connection.send("{line}\n")
  connection.read_line(1 << 20).utf8_lossy()
}

fn migrate(edit connection: Connection) {
  while ask(edit connection, "next ann 0").words().get(1) is some(id) {
    if ask(edit connection, "ack {id} ann") != "ok" { panic("an acknowledgment was refused") }
  }

  if not ask(edit connection, "status").contains("complete=true") { panic("it didn't complete") }
}

// The count of dropped lines comes with the next line that's written.
fn keep_logging(edit connection: Connection) {
  for generation in 1..=300 {
    _ = ask(edit connection, "write 0 {generation}")
    migrate(edit connection)
    if tasks.sleep(100ms) is not :woke { return }
  }
}

fn main() {
  program = Env.get("PROGRAM") else panic("PROGRAM isn't set")
  port = settings.port("PORT") else panic("PORT isn't set")
  command = exec.any_program(program, ["--listen", "127.0.0.1:{port}", "--pages", "{page_count}"])
  :started(server) = exec.start(command, exec.Start { output: :pipe, error: :pipe })
    else panic("the server didn't start")
  if Exec.stream(server, :output)?.next() is none { panic("the server didn't start") }

  socket = net.connect("127.0.0.1", port)
  var connection = listener.wrap_outgoing(socket.id(), 60s)
  migrate(edit connection)

  log = Exec.stream(server, :error) else panic("the server has no standard error")
  tasks.cancel_when_with(
    edit connection,
    () => {
      var text = List<u8>()
      while not text.contains("lines weren't written") {
        text.extend(log.next() else panic("the log didn't say that lines were dropped"))
      }
    },
    lent => {
      // Its connection fails if it's canceled partway. If it ends first, the read above fails.
      keep_logging(edit lent) catch _ {}
    },
  )

  _ = take server  // This kills it.
}
