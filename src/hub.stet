// The state that all connections share. Each call of the port runs without interruption.
import server/waiters { Waiters }
import ./limits { InvalidLimits, LimitChange, Limits }
import ./meter { Meter }
import ./migration { Acknowledgment, Batch, Migration, Progress }
import ./page_table { BatchId, Generation, Page, WriteOutcome }

// All senders wait in one line, under this key.
pub const sender_line = "senders"

pub shared port Hub = State {
  write,
  take_batch,
  acknowledge,
  set_limit,
  status,
  page,
  batch,
  holders,
  answer_waiter,
}

pub type State {
  migration: Migration,
  senders: Waiters = Waiters.new(),
  writes: Meter = Meter(),
  dirtied: Meter = Meter(),
  sent: Meter = Meter(),
}

pub fn new(take migration: Migration) -> State { State { migration } }

pub fn State.write(edit self, page: Int, generation: Generation) -> WriteOutcome {
  outcome = @migration.write(page, generation)
  now = Clock.monotonic()
  if outcome is :dirtied | :already_dirty { @writes.add(now, 1) }
  if outcome is :dirtied { @dirtied.add(now, 1) }
  @wake_sender()
  outcome
}

pub fn State.take_batch(edit self, sender: Str) -> Batch? { @migration.take_batch(sender) }

pub fn State.acknowledge(edit self, id: BatchId) -> Acknowledgment? {
  acknowledgment = try @migration.acknowledge(id)
  @sent.add(Clock.monotonic(), acknowledgment.batch.copies.size)
  @wake_sender()
  acknowledgment
}

pub fn State.set_limit(edit self, change: LimitChange) fails InvalidLimits {
  @migration.set_limit(change)
}

pub data Status {
  progress: Progress,
  limits: Limits,
  waiting_senders: Int,
  writes_per_second: F64,
  dirtied_per_second: F64,
  sent_per_second: F64,
}

pub fn State.status(self) -> Status {
  now = Clock.monotonic()
  Status {
    progress: @migration.progress(),
    limits: @migration.limits,
    waiting_senders: @senders.count(),
    writes_per_second: @writes.per_second(now),
    dirtied_per_second: @dirtied.per_second(now),
    sent_per_second: @sent.per_second(now),
  }
}

pub fn State.page(self, number: Int) -> Page? { try @migration.guest.pages.get(number) }

pub fn State.batch(self, id: BatchId) -> Batch? { try @migration.batches.get(id) }

// Returns the id and the sender of each batch in flight, oldest first.
pub fn State.holders(self) -> List<(BatchId, Text)> {
  @migration.batches.map((id, batch) => (id, batch.sender)).sorted()
}

pub fn State.answer_waiter(edit self, query: waiters.Query) -> waiters.Reply {
  turns = @turns()
  @senders.answer(query, _ => turns)
}

fn State.wake_sender(edit self) { @senders.wake(sender_line, @turns()) }

// Senders go one at a time, so that the one who has waited longest gets the next batch.
fn State.turns(self) -> Size {
  if @migration.has_batch_ready() { 1 } else { 0 }
}
