// A server that hands a guest's dirty pages to sender connections. README.md has the protocol.
import cli
import net
import tasks
import server/listener
import ./hub { Hub }
import ./migration { Migration, PageCount }
import ./talk

// Hands batches of a guest's dirty pages to sender connections.
data Options is cli.Cli {
  listen: net.Address,  // where clients connect
  pages: PageCount,     // how many pages the guest has
}

// The exit code is 2 for a bad option, and 1 for any other failure.
fn main() {
  options = cli.read<Options>("dispatch")
  address = options.listen
  with Hub = hub.new(Migration(options.pages)) {
    has_listened = listener.serve(
      address.host,
      address.port,
      talk.options,
      port => Console.line("listening on {address.line_with_port(port)}"),
      connection => talk.handle_connection(edit connection),
      talk.send_goodbye,
    )
    if not has_listened { tasks.quit(1) }
  }
}
