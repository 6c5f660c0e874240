// What the scenes share, to act as the server's clients and to read its log.
import net
import tasks
import server/scenarios { Checkpoint, wait, write_bytes }

// Named connections, each of which opens when it's first used.

// Sends a line on the named connection, and returns what arrives within a second.
pub fn ask(connection: Str, line: Str) -> Text {
  write_bytes(connection, "{line}\n", 1s).bytes().utf8_lossy().trim_suffix("\n")
}

// Returns what has already arrived on a connection, with no time for a late wake-up.
pub fn receive(connection: Str) -> Text {
  write_bytes(connection, "", 1ms).bytes().utf8_lossy().trim_suffix("\n")
}

// The first of the lines is refused, and the connection is closed with no other reply.
pub fn expect_bad_command(connection: Str, lines: [u8]) {
  reply = write_bytes(connection, concat([lines, "\n"]), 1s)
  expect reply.bytes() == "error bad command\n" and reply.is_closed()
}

// Raw sockets, for a client that resets its connection or leaves its replies unread.

pub fn connect() -> net.Conn {
  net.connect("127.0.0.1", scenarios.port) catch _ { panic("no connection") }
}

// Returns what arrives until the connection ends, or is silent for a second.
pub fn read_replies(socket: net.Conn) -> Text {
  var replies = List<u8>()
  while tasks.limit_waits(1s, () => Net.read(socket, edit replies, 1 << 16)) is :ok(_) {}
  replies.utf8_lossy()
}

// Asks on a new connection, and resets that once the reply has come.
pub fn ask_and_reset(line: Str) -> Text {
  socket = connect()
  Net.reset_on_close(socket)
  _ = Net.write(socket, "{line}\n")
  var reply = List<u8>()
  _ = Net.read(socket, edit reply, 1 << 16)
  _ = take socket
  wait(1s)
  reply.utf8_lossy().trim_suffix("\n")
}

// Commands and their replies.

// Splits a reply such as "batch 7 0:0 1:3" into its id and its pages.
pub fn parse_batch(reply: Str) -> (Text, Text) {
  (id, pages) = (reply.strip_prefix("batch ") else panic("not a batch: {reply}")).cut(' ')
  (id, pages else panic("an empty batch"))
}

// Asks for a batch as the named sender, and returns its id and its pages.
pub fn next_batch(sender: Str) -> (Text, Text) { parse_batch(ask(sender, "next {sender}")) }

// Asks for 10,000 batches, the most that may be in flight, and returns their ids and their pages.
pub fn fill_batches(sender: Str) -> List<(Text, Text)> {
  var batches = List<(Text, Text)>()
  for _ in 0..10 {
    for reply in ask(sender, "next {sender} 0\n".repeat(1000).trim()).lines() {
      batches.push(parse_batch(reply))
    }
  }

  batches
}

// Asks for one page as ann, and returns the batch's id and its pages.
pub fn take_page(page: Int) -> (Text, Text) { parse_batch(ask("ann", "take ann {page}")) }

// Takes and acknowledges all that's dirty.
pub fn finish_pages() {
  while ask("finisher", "next finisher 0").words().get(1) is some(id) {
    expect ask("finisher", "ack {id} finisher") == "ok"
  }
}

// Asks for the status, and returns the named fields of it.
pub fn status(names: Str) -> Text {
  fields = ask("operator", "status").words().list().map(field => Text(field))
  fields.filter(field => names.words().has(field.cut('=').0)).join(" ")
}

// Splits a `switched` line into its downtime and its other figures.
pub fn parse_switched(reply: Str) -> (Int, Text) {
  figures = reply.strip_prefix("switched downtime_ms=") else panic("not a switch: {reply}")
  (downtime_ms, copies) = figures.cut(' ')
  (downtime_ms.to_int() else panic("no downtime"), copies else panic("no copies"))
}

// The log.

// Returns the lines at one level, from their messages on.
pub fn logged(since: Checkpoint, level: Str) -> List<Text> {
  since.log_lines().filter_map(line => Text(try line.cut_text(`"level":"` + level + `",`).1))
}
