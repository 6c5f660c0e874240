// One connection pipelines a long run of each quick command to the built server.
import ./support/built_server { Setup }
import ./support/client { Client }

const page_count = 65_536
const lines_per_round = 10_000

fn setup() -> Setup { Setup { flags: "--pages {page_count}", log_level: "warn" } }

// Sends `line(0)`, `line(1)` and so on, and expects the same reply to each.
fn expect_replies(count: Int, line: fn(Int) -> Text, expected: Str) {
  var client = Client()
  for from in 0..count by lines_per_round {
    lines = List.filled_by(min(lines_per_round, count - from), index => line(from + index))
    client.send("{lines.join("\n")}\n")
    for sent in lines {
      reply = client.read_reply()
      if reply != expected { panic("`{sent}` got `{reply}`, and not `{expected}`") }
    }
  }
}

fn expect_writes_are_recorded() {
  server = built_server.start(setup())
  expect_replies(3_000_000, index => "write {index % page_count} {index + 1}", "ok")
  var operator = Client()
  operator.expect_reply("page 0", "page state=dirty latest=2949121 acknowledged=none")
  built_server.kill(server)
}

fn expect_nothing_changes() {
  server = built_server.start(setup())
  untouched = "page state=dirty latest=0 acknowledged=none"
  expect_replies(100_000, index => "write {index % page_count} 0", "stale 0")
  expect_replies(100_000, _ => "ack 1 a", "error no such batch")
  expect_replies(100_000, index => "page {index % page_count}", untouched)
  built_server.kill(server)
}

fn main() {
  expect_writes_are_recorded()
  expect_nothing_changes()
}
