// Runs the built server with a standard error that nobody reads until the migration is over.
import exec
import tasks
import ./support/built_server { Setup }
import ./support/client { Client }

// At two lines a page, this is far more than a pipe and the server's own buffer hold.
const page_count = 1 << 16

fn migrate(edit client: Client) {
  client.finish_pages()
  if not client.ask("status").contains("complete=true") { panic("it didn't complete") }
}

// The count of dropped lines comes with the next line that's written.
fn keep_logging(edit client: Client) {
  for generation in 1..=300 {
    _ = client.ask("write 0 {generation}")
    migrate(edit client)
    if tasks.sleep(100ms) is not :woke { return }
  }
}

fn main() {
  server = built_server.start(Setup { flags: "--pages {page_count}", keeps_log: true })
  var client = Client()
  migrate(edit client)

  log = Exec.stream(server, :error) else panic("the server has no standard error")
  tasks.cancel_when_with(
    edit client,
    () => {
      var text = List<u8>()
      while not text.contains("lines weren't written") {
        text.extend(log.next() else panic("the log didn't say that lines were dropped"))
      }
    },
    lent => {
      // Its connection fails if it's canceled partway. If it ends first, the read above fails.
      keep_logging(edit lent) catch _ {}
    },
  )

  built_server.kill(server)
}
