// A server that hands a guest's dirty pages to sender connections. README.md has the protocol.

// A panic in a method of the Hub would end the server, and lose the migration.
must only panic explicitly

import cli
import logging
import net
import tasks
import server/listener
import server/waiters
import ./commands
import ./hub { Hub }
import ./limits { Limits, PageSize }
import ./memory
import ./migration { Migration }
import ./page_queue { PageCount }
import ./talk
import ./trackers
import ./waiting

// Hands batches of a guest's dirty pages to sender connections.
data Options is cli.Cli {
  listen: net.Address,           // where clients connect
  pages: PageCount,              // how many pages the guest has
  page_size: PageSize = 4096,    // the bytes in a page
  batch_size: Int = 256,         // the most pages in a batch
  byte_budget: Int = 1_048_576,  // the most bytes of pages in a batch
}

// Nothing but a client's command, or a tracker's breaking, reaches the hub.
claim never uses Hub except [commands.run_command, trackers.report_break]
claim never uses Hub.count_broken_tracker except [trackers.report_break]
claim never uses Hub.mark_resynced except [commands.run_command]

// No command waits in a way that would hide a tracker's leaving.
claim never uses listener.Connection.reserve_memory except [memory.reserve_reply]
claim never uses waiters.wait_in_queue except [waiting.in_line]

// The exit code is 2 for a bad option, and 1 for any other failure.
fn main() {
  // The migration starts with the guest and the limits that the operator chose.
  claim before hub.new(start) {
    any cli.read<Options>(_, _, _, _, _) returned chosen {
      start.guest.pages.size == chosen.pages
        and start.limits.page_size == chosen.page_size
        and start.limits.batch_size == chosen.batch_size
        and start.limits.byte_budget == chosen.byte_budget
    }
  }

  options = cli.read<Options>("dispatch")
  limits = Limits(options.page_size, options.batch_size, options.byte_budget) catch e {
    fail cli.invalid("dispatch", "{e}")
  }

  if not memory.has_room_for_guest(options.pages) {
    fail cli.invalid("dispatch", "the memory limit is too low for {options.pages} pages")
  }

  // Ids start at random, so that one from before a restart doesn't name a batch of this run.
  first_id = Random.below(1 << 48)
  migration = Migration(options.pages, limits, first_id)
  logger = logging.JsonLogger.new(min_level: logging.level_setting("LOG_LEVEL") else :info)
  address = options.listen
  with Log = logger, Hub = hub.new(migration) {
    has_listened = listener.serve(
      address.host,
      address.port,
      talk.options,
      port => Console.line("listening on {address.line_with_port(port)}"),
      connection => talk.handle_connection(edit connection),
      talk.send_goodbye,
    )
    if not has_listened { tasks.quit(1) }
  }
}
