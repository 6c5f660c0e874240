// The text of commands and replies. README.md describes them.
import ./migration { Generation, WriteOutcome }

pub type Command = write(page: Int, generation: Generation)

pub fn parse_command(line: [u8]) -> Command? {
  match (try line.utf8()).words().list() {
    ["write", page, generation] => :write(try parse_number(page), try parse_number(generation))
    else => none
  }
}

type Number = Int where it >= 0

fn parse_number(word: Str) -> Number? { Number.of(try word.parse_digits(10)) }

pub fn write_reply(outcome: WriteOutcome) -> Text {
  match outcome {
    :recorded => "ok"
    :stale(latest) => "stale {latest}"
    :no_such_page => "error no such page"
  }
}
