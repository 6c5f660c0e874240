// Breaks trackers' connections to the built server, to see how real sockets end.
import error
import exec
import net
import settings
import tasks
import server/listener { Connection }

const page_count = 1000

fn with_server(port: net.Port, scene: fn(edit Connection) fails listener.EndReason | error.Error) {
  program = Env.get("PROGRAM") else panic("PROGRAM isn't set")
  command = exec.any_program(program, ["--listen", "127.0.0.1:{port}", "--pages", "{page_count}"])
  :started(server) = exec.start(command, exec.Start { output: :pipe, error: :discard })
    else panic("the program didn't run")
  if Exec.stream(server, :output)?.next() is none { panic("the server didn't start") }

  socket = net.connect("127.0.0.1", port)
  var operator = listener.wrap_outgoing(socket.id(), 60s)
  finish_pages(edit operator)
  scene(edit operator)
  _ = exec.stop(server, :kill, 10s)
}

fn ask(edit connection: Connection, line: Str) -> Text {
  connection.send("{line}\n")
  connection.read_line(1 << 20).utf8_lossy()
}

fn finish_pages(edit connection: Connection) {
  while ask(edit connection, "next ann 0").words().get(1) is some(id) {
    if ask(edit connection, "ack {id} ann") != "ok" { panic("an acknowledgment was refused") }
  }
}

fn write_every_page() -> Text {
  List.filled_by(page_count, page => "write {page} 1\n").join("")
}

fn count_landed(edit operator: Connection) -> Int {
  var landed = 0
  for page in 0..page_count {
    if ask(edit operator, "page {page}").ends_with(" acknowledged=1") { landed += 1 }
  }

  landed
}

fn expect_lost_writes_are_noticed(port: net.Port, edit operator: Connection) {
  tracker = net.connect("127.0.0.1", port)
  _ = Net.write(tracker, write_every_page())
  _ = take tracker
  _ = tasks.sleep(500ms)

  finish_pages(edit operator)
  landed = count_landed(edit operator)
  status = ask(edit operator, "status")
  if landed < page_count and not status.contains(" complete=false ") {
    panic("{landed} writes landed, and the server says `{status}`")
  }
}

fn main() {
  port = settings.port("PORT") else panic("PORT isn't set")
  with_server(port, operator => expect_lost_writes_are_noticed(port, edit operator))
}
