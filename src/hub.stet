// The state that all connections share. Each call of the port runs without interruption.
import server/listener
import server/waiters { Waiters }
import ./awaiters { Awaiters }
import ./limits { BatchLength, InvalidLimits, LimitChange, Limits }
import ./meter { Meter }
import ./migration {
  AckOutcome, Batch, BatchCount, Migration, Progress, TakeOutcome, acknowledges, hands_out,
  hands_out_page, keeps_flights, moves_forward, refuses_write, sets_broken_trackers, sets_limit,
}
import ./page_table { BatchId, Generation, Page, WriteOutcome, records_write }
import ./switchover {
  AbortReason, AttemptId, Beginning, Now, Outcome, Switchover, aborts, begins, ends, notes_progress,
  stays_settled,
}
import ./wait_lines { everyone, sender_line, switch_line }

pub shared port Hub = State {
  write,
  pages_for_next,
  next_batch,
  pages_for_take,
  take_page,
  acknowledge,
  set_limit,
  count_broken_tracker,
  mark_resynced,
  begin_switch,
  end_switch,
  status,
  page,
  batch_length,
  batch,
  batch_count,
  holders,
  has_switched,
  readiness,
  answer_sender,
  answer_awaiter,
  answer_switcher,
}

pub type State {
  migration: Migration,
  switchover: Switchover = Switchover(),
  senders: Waiters = Waiters.new(),
  switchers: Waiters = Waiters.new(),
  awaiters: Awaiters = Awaiters(),
  writes: Meter = Meter(),
  dirtied: Meter = Meter(),
  sent: Meter = Meter(),
}
  // Once switched, nothing is in flight or waiting to go.
  claim if @switchover.has_switched() {
    @migration.is_copied()
  } else {
    @migration.late_writes == 0
  }

  // No attempt is left waiting once the migration is complete, or a tracker has broken.
  claim if @switchover.phase is :switching(_) {
    not @migration.is_copied() and @migration.broken_trackers == 0
  }

  // The port calls nothing but these methods, so these hold whatever the connections do.
  claim every method { moves_forward(old @migration, @migration) }
  claim every method except [set_limit] { @migration.limits == old @migration.limits }
  claim every method except [acknowledge] { keeps_flights(old @migration, @migration) }
  claim every method except [count_broken_tracker, mark_resynced] {
    @migration.broken_trackers == old @migration.broken_trackers
  }
  claim every method except [
    write,
    next_batch,
    take_page,
    acknowledge,
    set_limit,
    count_broken_tracker,
    mark_resynced,
  ] { identical(@migration, old @migration) }
  claim every method except [write] { @migration.late_writes == old @migration.late_writes }

  // It switches only for an attempt that isn't settled, and only while the migration is complete.
  claim every method { stays_settled(old @switchover, @switchover) }
  claim every method {
    if @switchover.has_switched() and not (old @switchover).has_switched() {
      @migration.is_complete()
    }
  }
  claim every method except [begin_switch] {
    if old @switchover.phase is :copying { @switchover.phase is :copying }
  }
  claim every method except [
    write,
    acknowledge,
    count_broken_tracker,
    begin_switch,
    end_switch,
    abort_switch,
  ] { identical(@switchover, old @switchover) }

  // Whatever makes a batch ready wakes the line. If more is ready once a sender has taken its
  // batch, server/waiters gives the next one its turn.
  claim every method {
    if @migration.can_send() and not (old @migration).can_send() { wakes_sender() }
  }

spec fn wakes_sender() -> Bool {
  any Waiters.wake(_, line, count) returned _ { line == sender_line and count == 1 }
}

pub fn new(take migration: Migration) -> State {
  proved require migration.late_writes == 0
  claim identical(result.migration, old migration) and result.switchover.phase is :copying

  State { migration }
}

pub fn State.write(edit self, page: Int, generation: Generation) -> WriteOutcome {
  claim if (old @switchover).has_switched() {
    refuses_write(old @migration, @migration, page, generation, result)
      and identical(self, State { ..old self, migration: @migration })
  } else {
    records_write(old @migration.guest, @migration.guest, page, generation, result)
  }

  claim @migration.batches == old @migration.batches
  claim if result is :dirtied | :already_dirty {
    aborts_switch(old @switchover, @switchover, :write)
  } else {
    identical(@switchover, old @switchover)
  }

  if @switchover.has_switched() { return @migration.write_late(page, generation) }
  outcome = @migration.write(page, generation)
  now = Clock.monotonic()
  if outcome is :dirtied | :already_dirty {
    @writes.add(now, 1)
    @abort_switch(:write)
  }

  if outcome is :dirtied { @dirtied.add(now, 1) }
  @wake_sender()
  outcome
}

// Returns how many pages a `next` needs room for now.
pub fn State.pages_for_next(self) -> BatchLength {
  claim (result > 0) == @migration.can_send()

  if not @migration.has_batch_ready() { return 0 }
  min(@migration.guest.queue.size, @migration.limits.pages_per_batch())
}

pub fn State.next_batch(edit self, sender: Str) -> Batch? {
  claim hands_out(old @migration, @migration, sender, result)
  claim (old self).pages_for_next() == if result is some(batch) { batch.copies.size } else { 0 }

  @migration.next_batch(sender)
}

// Returns how many pages a `take` needs room for now.
pub fn State.pages_for_take(self, number: Int) -> BatchLength {
  if @migration.has_batch_ready() and @page(number)?.phase is some(:dirty) { 1 } else { 0 }
}

pub fn State.take_page(edit self, sender: Str, number: Int) -> TakeOutcome {
  claim if (old @switchover).has_switched() and 0 <= number < @migration.guest.pages.size {
    result is :finished
  } else {
    hands_out_page(old @migration, @migration, sender, number, result)
  }

  claim result is :taken(_) or identical(self, old self)
  claim (old self).pages_for_take(number)
    == if result is :taken(batch) { batch.copies.size } else { 0 }
  claim identical(self, State { ..old self, migration: @migration })

  if @switchover.has_switched() and @page(number) is not none { return :finished }
  @migration.take_page(sender, number)
}

pub fn State.acknowledge(edit self, id: BatchId, sender: Str) -> AckOutcome {
  claim acknowledges(old @migration, @migration, id, sender, result)
  claim result is :landed(_) or identical(self, old self)
  claim if result is :landed(_) {
    last read_now returned now
      and notes_progress(old @switchover, @switchover, @migration.progress(), now)
  }

  outcome = @migration.acknowledge(id, sender)
  if outcome is :landed(acknowledgment) {
    now = read_now()
    @sent.add(now.time, acknowledgment.batch.copies.size)
    @switchover.note_progress(@migration.progress(), now)
    @wake_switchers()
    @wake_sender()
    @wake_awaiters()
  }

  outcome
}

pub fn State.set_limit(edit self, change: LimitChange) fails InvalidLimits {
  claim succeeds == (old @migration.limits).accepts(change)
  claim sets_limit(old @migration, @migration, change)

  @migration.set_limit(change)
}

// Returns the new count.
pub fn State.count_broken_tracker(edit self) -> Int {
  claim sets_broken_trackers(old @migration, @migration, result)
  claim result == old @migration.broken_trackers + 1
  claim aborts_switch(old @switchover, @switchover, :broken_tracker)

  @abort_switch(:broken_tracker)
  @migration.count_broken_tracker()
  @migration.broken_trackers
}

pub fn State.mark_resynced(edit self) {
  claim sets_broken_trackers(old @migration, @migration, 0)

  @migration.mark_resynced()
  @wake_awaiters()
}

pub fn State.begin_switch(edit self, timeout: Duration) -> Beginning {
  claim last read_now returned now
    and begins(old @switchover, @switchover, timeout, @migration.progress(), now, result)

  beginning = @switchover.begin(timeout, @migration.progress(), read_now())

  // If this has switched, the migration was complete already, which woke every awaiting client.
  @wake_sender()
  beginning
}

pub fn State.end_switch(edit self, id: AttemptId, reason: AbortReason) -> Outcome? {
  claim ends(old @switchover, @switchover, id, result)

  @switchover.end(id, reason, read_now())
}

spec fn aborts_switch(before: Switchover, after: Switchover, reason: AbortReason) -> Bool {
  if before.phase is :switching(_) {
    last read_now returned now and aborts(before, after, reason, now)
  } else {
    identical(after, before)
  }
}

fn State.abort_switch(edit self, reason: AbortReason) {
  // Nearly every write stops here, which saves it a second look at the clock.
  if @switchover.phase is not :switching(_) { return }
  @switchover.abort(reason, read_now())
  @wake_switchers()
}

fn read_now() -> Now {
  Now { time: Clock.monotonic(), is_stopping: listener.is_stopping() }
}

pub data Status {
  progress: Progress,
  phase: switchover.Phase,
  limits: Limits,
  waiting_senders: Int,
  writes_per_second: F64,
  dirtied_per_second: F64,
  sent_per_second: F64,
}

pub fn State.status(self) -> Status {
  claim result.progress.describes(@migration) and result.limits == @migration.limits
  claim result.phase == @switchover.phase

  now = Clock.monotonic()
  Status {
    progress: @migration.progress(),
    phase: @switchover.phase,
    limits: @migration.limits,
    waiting_senders: @senders.count(),
    writes_per_second: @writes.per_second(now),
    dirtied_per_second: @dirtied.per_second(now),
    sent_per_second: @sent.per_second(now),
  }
}

pub fn State.page(self, number: Int) -> Page? {
  claim result == @migration.guest.pages.get(number)

  try @migration.guest.pages.get(number)
}

pub fn State.batch_length(self, id: BatchId) -> BatchLength? {
  (try @migration.batches.get(id)).copies.size
}

pub fn State.batch(self, id: BatchId) -> Batch? {
  claim result == @migration.batches.get(id)

  try @migration.batches.get(id)
}

pub fn State.batch_count(self) -> BatchCount { @migration.batches.size }

// Returns the id and the sender of each batch in flight, oldest first.
pub fn State.holders(self) -> List<(BatchId, Text)> {
  claim result.size == @migration.batches.size
  claim every id, batch in @migration.batches { result.has((id, batch.sender)) }

  @migration.batches.map((id, batch) => (id, batch.sender)).sorted()
}

pub fn State.has_switched(self) -> Bool { @switchover.has_switched() }

// Returns how many copies are left, if that's at most `most` and no tracker is broken.
pub fn State.readiness(self, most: Int) -> Int? {
  claim (result is not none)
    == (@migration.progress().left <= most and @migration.broken_trackers == 0)
  claim if result is some(left) { left == @migration.progress().left }

  progress = @migration.progress()
  if progress.is_ready(most) { progress.left } else { none }
}

pub fn State.answer_sender(edit self, query: waiters.Query) -> waiters.Reply {
  claim Waiters.answer returned result

  @senders.answer(query, _ => {
    claim (result > 0) == (@migration.can_send() or @switchover.has_switched())

    turns(@migration, @switchover)
  })
}

pub fn State.answer_awaiter(edit self, query: waiters.Query, most: Int) -> waiters.Reply {
  is_met = @switchover.has_switched() or @migration.progress().is_ready(most)
  @awaiters.answer(query, most, is_met)
}

pub fn State.answer_switcher(edit self, query: waiters.Query, id: AttemptId) -> waiters.Reply {
  @switchers.answer(query, _ => if @switchover.outcomes.has(id) { 1 } else { 0 })
}

fn State.wake_switchers(edit self) {
  for id, _ in @switchover.outcomes { @switchers.wake(switch_line(id), 1) }
}

fn State.wake_awaiters(edit self) {
  if @migration.broken_trackers == 0 { @awaiters.wake(@migration.progress().left) }
}

fn State.wake_sender(edit self) { @senders.wake(sender_line, turns(@migration, @switchover)) }

// Senders go one at a time, so that the one who has waited longest gets the next batch. After the
// switch, they're all told that they've finished.
fn turns(migration: Migration, switchover: Switchover) -> Size {
  claim result
    == if switchover.has_switched() { everyone } else if migration.can_send() { 1 } else { 0 }

  if switchover.has_switched() { return everyone }
  if migration.has_batch_ready() { 1 } else { 0 }
}
