// Returns the reply to `take` as its client reads it.
pub fn take_text(outcome: TakeOutcome) -> Text {
  match take_reply(outcome) {
    :line(text) => text
    :batch(batch) => batch_reply(batch)
  }
}

test "a command carries the numbers that were given" (first: Number, second: Number) {
  expect parse_command("write {first} {second}") == :write(first, second)
  expect parse_command("next ann {first}") == :next("ann", Duration.from_ms(first))
  expect parse_command("take ann {first}") == :take_page("ann", first)
  expect parse_command("ack {first} ann") == :ack(first, "ann")
  expect parse_command("set batch_size {first}") == :set(:batch_size(first))
  expect parse_command("set byte_budget {first}") == :set(:byte_budget(first))
  expect parse_command("await {first}") == :await(first, forever)
  expect parse_command("await {first} {second}") == :await(first, Duration.from_ms(second))
  expect parse_command("switch {first}") == :switch(Duration.from_ms(first))
  expect parse_command("page {first}") == :page(first)
  expect parse_command("show {first}") == :show(first)
}

expect parse_command("next ann") == :next("ann", forever)
expect parse_command("switch") == :switch(forever)
expect parse_command("ack -1 ann") is none

test "a command with a word too many is refused" {
  line = each(
    "write 1 1",
    "next ann 1",
    "take ann 1",
    "ack 1 ann",
    "set batch_size 1",
    "set byte_budget 1",
    "resynced",
    "await 1 1",
    "switch 1",
    "status",
    "page 1",
    "batches",
    "show 1",
  )
  expect parse_command(line) is not none
  expect parse_command("{line} 1") is none
}

test "a line of any length that has no words, or too many, is refused" (length: u8) {
  expect parse_command(" ".repeat(length)) is none
  expect parse_command("write 1 1 1{" 1".repeat(length)}") is none
}

test "a sender's name is up to 64 letters, digits, hyphens, underscores and dots" {
  allowed = "abcdefghijklmnopqrstuvwxyzABCDEFGHIJKLMNOPQRSTUVWXYZ0123456789-_."
  (before, after) = each(("next ", ""), ("next ", " 5"), ("take ", " 0"), ("ack 1 ", ""))
  for code in 0..256 {
    byte = u8(code)
    expect (parse_command(concat([before, "a", [byte], "z", after])) is not none)
      == allowed.bytes.has(byte)
  }

  expect parse_command("{before}{"a".repeat(64)}{after}") is not none
  expect parse_command("{before}{"a".repeat(65)}{after}") is none
}

test "a batch's reply has each page with its generation, in order" (batch: Batch) {
  words = batch_reply(batch).split(' ').list().map(word => Text(word))
  expect words[..2] == ["batch", "{batch.id}"]
  expect words[2..] == batch.copies.map(sent => "{sent.page}:{sent.generation}")
}

expect page_reply(Page { latest: 7, acknowledged: 2, phase: :in_flight(40, 5) })
  == "page state=in_flight batch=40 sending=5 latest=7 acknowledged=2"
