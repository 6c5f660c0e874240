// The text of commands and replies. README.md describes them.
import ./hub { Status }
import ./limits { LimitChange }
import ./migration { AckOutcome, Batch, TakeOutcome }
import ./page_table { BatchId, Generation, Page, WriteOutcome }
import ./switchover { Outcome, Phase }

const max_name_size = 64
const max_words = 3  // No command has more.

const name_characters =
  ascii_set_where(c => c is 'a'..='z' | 'A'..='Z' | '0'..='9' | '-' | '_' | '.')

pub type Command =
  | write(page: Int, generation: Generation)
  | next(sender: Text, timeout: Duration)
  | take_page(sender: Text, page: Int)
  | ack(id: BatchId, sender: Text)
  | set(LimitChange)
  | resynced
  | await(most: Int, timeout: Duration)
  | switch(timeout: Duration)
  | status
  | page(Int)
  | batches
  | show(BatchId)

// A batch that has just been handed out only becomes text as it's sent, a part at a time.
pub type Reply = line(Text) | batch(Batch)

pub fn parse_command(line: [u8]) -> Command? {
  // An array saves allocating a list for every command.
  var words: [Str; max_words] = [""; max_words], count = 0
  for word in (try line.utf8()).words() {
    if count == max_words { return none }
    words[count] = word
    count += 1
  }

  match words[..count] {
    ["write", page, generation] => :write(try parse_number(page), try parse_number(generation))
    ["next", sender] if is_name(sender) => :next(sender, forever)
    ["next", sender, wait_ms] if is_name(sender) => :next(sender, try parse_wait(wait_ms))
    ["take", sender, page] if is_name(sender) => :take_page(sender, try parse_number(page))
    ["ack", id, sender] if is_name(sender) => :ack(try parse_number(id), sender)
    ["set", "batch_size", pages] => :set(:batch_size(try parse_number(pages)))
    ["set", "byte_budget", bytes] => :set(:byte_budget(try parse_number(bytes)))
    ["resynced"] => :resynced
    ["await", most] => :await(try parse_number(most), forever)
    ["await", most, wait_ms] => :await(try parse_number(most), try parse_wait(wait_ms))
    ["switch"] => :switch(forever)
    ["switch", wait_ms] => :switch(try parse_wait(wait_ms))
    ["status"] => :status
    ["page", page] => :page(try parse_number(page))
    ["batches"] => :batches
    ["show", id] => :show(try parse_number(id))
    else => none
  }
}

fn is_name(word: Str) -> Bool {
  word.size <= max_name_size and word.bytes.all(byte => name_characters.has(byte))
}

type Number = Int where it >= 0

fn parse_number(word: Str) -> Number? { Number.of(try word.parse_digits(10)) }

fn parse_wait(word: Str) -> Duration? { Duration.from_ms(try parse_number(word)) }

pub fn write_reply(outcome: WriteOutcome) -> Text {
  match outcome {
    :dirtied | :already_dirty => "ok"
    :stale(latest) => "stale {latest}"
    :no_such_page => "error no such page"
    :late => "error switched"
  }
}

pub fn take_reply(take outcome: TakeOutcome) -> Reply {
  match take outcome {
    :taken(batch) => :batch(batch)
    :done(generation) => :line("done {generation}")
    :unavailable => :line("none")
    :no_such_page => :line("error no such page")
    :finished => :line("finished")
  }
}

pub fn ack_reply(outcome: AckOutcome) -> Text {
  match outcome {
    :landed(_) => "ok"
    :held_by(sender) => "error batch held by {sender}"
    :no_such_batch => "error no such batch"
  }
}

pub fn batch_reply(batch: Batch) -> Text { batch_reply_part(batch, 0, batch.copies.size) }

// Returns the part of that reply which lists the copies in `from..to`.
pub fn batch_reply_part(batch: Batch, from: Int, to: Int) -> Text {
  require 0 <= from <= to <= batch.copies.size

  var part = if from == 0 { "batch {batch.id}" } else { "" }
  for sent in batch.copies[from..to] { part.add(" {sent.page}:{sent.generation}") }
  part
}

pub fn batches_reply(holders: [(BatchId, Text)]) -> Text {
  var reply = "batches"
  for (id, sender) in holders { reply.add(" {id}:{sender}") }
  reply
}

pub fn switch_reply(outcome: Outcome) -> Text {
  claim result.starts_with("switched ") == (outcome is :switched(_))

  match outcome {
    :switched(figures) => [
      "switched",
      "downtime_ms={figures.downtime_ms}",
      "final_copies={figures.final_copies}",
      "total_copies={figures.total_copies}",
    ].join(" ")
    :aborted(reason) => "aborted {reason.name}"
  }
}

pub fn status_reply(status: Status) -> Text {
  claim result.starts_with("status complete=true ") == status.progress.is_complete

  progress = status.progress
  [
    "status",
    "complete={progress.is_complete}",
    "dirty={progress.dirty}",
    "in_flight={progress.in_flight}",
    "done={progress.done}",
    "writes_per_second={status.writes_per_second.to_fixed(1)}",
    "dirtied_per_second={status.dirtied_per_second.to_fixed(1)}",
    "sent_per_second={status.sent_per_second.to_fixed(1)}",
    "waiting_senders={status.waiting_senders}",
    "batch_size={status.limits.batch_size}",
    "byte_budget={status.limits.byte_budget}",
    "broken_trackers={progress.broken_trackers}",
    "phase={phase_name(status.phase)}",
    "left={progress.left}",
    "late_writes={progress.late_writes}",
  ].join(" ")
}

table phase_name(phase: Phase) -> Str {
  :copying        => "copying"
  :switching(_)   => "switching"
  :switched(_, _) => "switched"
}

pub fn page_reply(page: Page) -> Text {
  state = match page.phase {
    :dirty => "dirty"
    :in_flight(id, generation) => "in_flight batch={id} sending={generation}"
    :done => "done"
  }

  acknowledged = page.acknowledged.map(generation => "{generation}") else "none"
  "page state={state} latest={page.latest} acknowledged={acknowledged}"
}
