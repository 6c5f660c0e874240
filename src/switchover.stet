// Settles each attempt to switch the guest over to the destination.
import ./migration { Progress }

pub type AttemptId = Int

pub data Figures { downtime_ms: Int, final_copies: Int, total_copies: Int }
pub type AbortReason = write | broken_tracker | timeout | shutdown | client_left
pub type Outcome = switched(Figures) | aborted(AbortReason)

pub data Attempt { id: AttemptId, started: MonotonicTime, timeout: Duration, copies_before: Size }

pub type Phase = copying | switching(Attempt) | switched(by: AttemptId, figures: Figures)

pub data Now { time: MonotonicTime, is_stopping: Bool }

// The client's task may be slow to notice a timeout or a shutdown, so each step looks for itself.
fn Attempt.lapse(self, now: Now) -> AbortReason? {
  claim (result is none) == (now.time - @started < @timeout and not now.is_stopping)

  if now.time - @started >= @timeout { return :timeout }
  if now.is_stopping { :shutdown } else { none }
}

fn Attempt.figures(self, progress: Progress, now: Now) -> Figures {
  Figures {
    downtime_ms: (now.time - @started).ms(),
    final_copies: progress.copies_landed - @copies_before,
    total_copies: progress.copies_landed,
  }
}

pub type Switchover {
  pub readonly phase: Phase = :copying,

  // An outcome waits here for its client, since another attempt may begin before that one looks.
  pub readonly outcomes: Map<AttemptId, Outcome> = Map(),
  next_id: AttemptId = 0,
}
  claim if @phase is :switching(attempt) { attempt.id < @next_id }
  claim if @phase is :switched(id, _) { id < @next_id }
  claim every id, outcome in @outcomes { @bears_out(id, outcome) }

// The attempt has been made, and it neither switched the guest nor is still under way.
pub spec fn Switchover.has_aborted(self, id: AttemptId) -> Bool {
  id < @next_id and match @phase {
    :copying => true
    :switching(attempt) => attempt.id != id
    :switched(by, _) => by != id
  }
}

pub spec fn Switchover.bears_out(self, id: AttemptId, outcome: Outcome) -> Bool {
  match outcome {
    :switched(figures) => @phase == :switched(id, figures)
    :aborted(_) => @has_aborted(id)
  }
}

// Neither a switch nor an abort is ever undone.
pub spec fn stays_settled(before: Switchover, after: Switchover) -> Bool {
  (before.phase is not :switched(_, _) or after.phase == before.phase) and every id: AttemptId {
    if before.has_aborted(id) { after.has_aborted(id) }
  }
}

// The attempt now has this outcome, and no other attempt's has changed.
spec fn settles(before: Switchover, after: Switchover, id: AttemptId, outcome: Outcome) -> Bool {
  after.outcomes.get(id) == outcome
    and keeps_other_outcomes(before, after, id)
    and if outcome is :switched(figures) {
      after.phase == :switched(id, figures)
    } else {
      after.phase is :copying
    }
}

spec fn keeps_other_outcomes(before: Switchover, after: Switchover, id: AttemptId) -> Bool {
  every other: AttemptId {
    other == id or after.outcomes.get(other) == before.outcomes.get(other)
  }
}

pub fn Switchover.new() -> Switchover {
  claim result.phase is :copying

  Switchover {}
}

pub fn Switchover.has_switched(self) -> Bool { @phase is :switched(_, _) }

pub type Beginning = begun(AttemptId) | already_switching | already_switched(Figures)

// An attempt begins only while copying, and stays unsettled only if no outcome holds yet.
pub spec fn begins(
  before: Switchover,
  after: Switchover,
  timeout: Duration,
  progress: Progress,
  now: Now,
  beginning: Beginning,
) -> Bool {
  if before.phase is :switching(_) {
    return beginning is :already_switching and identical(after, before)
  }

  if before.phase is :switched(_, figures) {
    return beginning == :already_switched(figures) and identical(after, before)
  }

  :begun(id) = beginning else return false
  at_once = Figures { downtime_ms: 0, final_copies: 0, total_copies: progress.copies_landed }
  not before.has_aborted(id)
    and if progress.is_complete {
      settles(before, after, id, :switched(at_once))
    } else if progress.broken_trackers > 0 {
      settles(before, after, id, :aborted(:broken_tracker))
    } else if timeout <= 0s {
      settles(before, after, id, :aborted(:timeout))
    } else if now.is_stopping {
      settles(before, after, id, :aborted(:shutdown))
    } else {
      after.phase == :switching(Attempt {
        id,
        started: now.time,
        timeout,
        copies_before: progress.copies_landed,
      }) and identical(after.outcomes, before.outcomes)
    }
}

// Begins an attempt, which may be settled at once.
pub fn Switchover.begin(edit self, timeout: Duration, progress: Progress, now: Now) -> Beginning {
  claim begins(old self, self, timeout, progress, now, result) and stays_settled(old self, self)

  if @phase is :switching(_) { return :already_switching }
  if @phase is :switched(_, figures) { return :already_switched(figures) }

  id = @next_id
  @next_id += 1
  attempt = Attempt { id, started: now.time, timeout, copies_before: progress.copies_landed }
  if progress.is_complete {
    @settle(id, :switched(attempt.figures(progress, now)))
  } else if progress.broken_trackers > 0 {
    @settle(id, :aborted(:broken_tracker))
  } else if attempt.lapse(now) is some(reason) {
    @settle(id, :aborted(reason))
  } else {
    @phase = :switching(attempt)
  }

  :begun(id)
}

pub spec fn notes_progress(
  before: Switchover,
  after: Switchover,
  progress: Progress,
  now: Now,
) -> Bool {
  :switching(attempt) = before.phase else return identical(after, before)
  if attempt.lapse(now) is some(reason) {
    return settles(before, after, attempt.id, :aborted(reason))
  }

  if not progress.is_complete { return identical(after, before) }
  after.phase is :switched(_, figures)
    and settles(before, after, attempt.id, :switched(figures))
    and figures.downtime_ms == (now.time - attempt.started).ms()
    and figures.final_copies == progress.copies_landed - attempt.copies_before
    and figures.total_copies == progress.copies_landed
}

// Switches, if an attempt is under way and an acknowledgment has completed the migration in time.
pub fn Switchover.note_progress(edit self, progress: Progress, now: Now) {
  claim notes_progress(old self, self, progress, now) and stays_settled(old self, self)

  :switching(attempt) = @phase else return
  if attempt.lapse(now) is some(reason) {
    @settle(attempt.id, :aborted(reason))
  } else if progress.is_complete {
    @settle(attempt.id, :switched(attempt.figures(progress, now)))
  }
}

pub spec fn aborts(before: Switchover, after: Switchover, reason: AbortReason, now: Now) -> Bool {
  :switching(attempt) = before.phase else return identical(after, before)
  settles(before, after, attempt.id, :aborted(attempt.lapse(now) else reason))
}

// Aborts any attempt that's under way.
pub fn Switchover.abort(edit self, reason: AbortReason, now: Now) {
  claim aborts(old self, self, reason, now) and stays_settled(old self, self)

  :switching(attempt) = @phase else return
  @settle(attempt.id, :aborted(attempt.lapse(now) else reason))
}

// The attempt's own outcome is handed over, and no other attempt is touched.
pub spec fn ends(before: Switchover, after: Switchover, id: AttemptId, outcome: Outcome?) -> Bool {
  not after.outcomes.has(id)
    and keeps_other_outcomes(before, after, id)
    and (if outcome is some(told) { after.bears_out(id, told) } else { true })
    and if before.phase is :switching(attempt) and attempt.id == id {
      outcome is some(:aborted(_)) and after.phase is :copying
    } else {
      outcome == before.outcomes.get(id) and after.phase == before.phase
    }
}

// Aborts this attempt if it's still unsettled. Returns its outcome, but only the first time.
pub fn Switchover.end(edit self, id: AttemptId, reason: AbortReason, now: Now) -> Outcome? {
  claim ends(old self, self, id, result) and stays_settled(old self, self)

  if @phase is :switching(attempt) and attempt.id == id { @abort(reason, now) }
  @outcomes.swap_remove(id)
}

fn Switchover.settle(edit self, id: AttemptId, outcome: Outcome) {
  proved require id < @next_id and not @outcomes.has(id)
  proved require @phase is :copying or (@phase is :switching(attempt) and attempt.id == id)

  @outcomes[id] = outcome
  @phase = match outcome {
    :switched(figures) => :switched(id, figures)
    :aborted(_) => :copying
  }
}
