// A script's connection to the built server.
import net
import server/listener
import ./built_server

// Dropping a client closes its connection.
pub unique type Client { pub readonly socket: net.Conn, connection: listener.Connection }

// Returns a bare socket, for a client that reads nothing.
pub fn connect() -> net.Conn { net.connect("127.0.0.1", built_server.port()) }

pub fn Client.new() -> Client {
  socket = connect()
  connection = listener.wrap_outgoing(socket.id(), 60s)
  Client { socket, connection }
}

pub fn Client.send(edit self, lines: Str) { @connection.send(lines) }

pub fn Client.read_reply(edit self) -> Text { @connection.read_line(4 << 20).utf8_lossy() }

pub fn Client.ask(edit self, line: Str) -> Text {
  @send("{line}\n")
  @read_reply()
}

pub fn Client.expect_reply(edit self, line: Str, expected: Str) {
  reply = @ask(line)
  if reply != expected {
    panic("`{line}` got `{reply.first_bytes(100)}`, and not `{expected}`")
  }
}

pub fn Client.is_disconnected(edit self) -> Bool {
  _ = @read_reply() catch reason { return reason is :closed }
  false
}

// Takes and acknowledges all that's dirty.
pub fn Client.finish_pages(edit self) {
  while @ask("next ann 0").words().get(1) is some(id) { @expect_reply("ack {id} ann", "ok") }
}

pub fn Client.sees_waiting_senders(edit self, count: Int) -> Bool {
  @ask("status").contains(" waiting_senders={count} ")
}

pub fn batch_id(reply: Str) -> Text? { Text((try reply.strip_prefix("batch ")).cut(' ').0) }
