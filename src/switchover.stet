// Settles each attempt to switch the guest over to the destination.
import ./migration { Progress }
import ./page_table { CopyCount }

pub type AttemptId = Int

pub data Figures { downtime_ms: Int, final_copies: Int, total_copies: Int }
pub type AbortReason = write | broken_tracker | timeout | shutdown | client_left
pub type Outcome = switched(Figures) | aborted(AbortReason)

pub data Attempt {
  id: AttemptId,
  started: MonotonicTime,
  timeout: Duration,
  copies_before: CopyCount,
}

pub type Phase = copying | switching(Attempt) | switched(by: AttemptId, figures: Figures)

pub data Now { time: MonotonicTime, is_stopping: Bool }

// The client's task may be slow to notice a timeout or a shutdown, so each step looks for itself.
fn Attempt.lapse(self, now: Now) -> AbortReason? {
  if now.time - @started >= @timeout { return :timeout }
  if now.is_stopping { :shutdown } else { none }
}

fn Attempt.figures(self, progress: Progress, now: Now) -> Figures {
  Figures {
    downtime_ms: (now.time - @started).ms(),
    final_copies: progress.copies_landed - @copies_before,
    total_copies: progress.copies_landed,
  }
}

pub type Switchover {
  pub readonly phase: Phase = :copying,

  // An outcome waits here for its client, since another attempt may begin before that one looks.
  pub readonly outcomes: Map<AttemptId, Outcome> = Map(),
  next_id: AttemptId = 0,
}

pub fn Switchover.new() -> Switchover { Switchover {} }

pub fn Switchover.has_switched(self) -> Bool { @phase is :switched(_, _) }

pub type Beginning = begun(AttemptId) | already_switching | already_switched(Figures)

// Begins an attempt, which may be settled at once.
pub fn Switchover.begin(edit self, timeout: Duration, progress: Progress, now: Now) -> Beginning {
  if @phase is :switching(_) { return :already_switching }
  if @phase is :switched(_, figures) { return :already_switched(figures) }

  id = @next_id
  @next_id += 1
  attempt = Attempt { id, started: now.time, timeout, copies_before: progress.copies_landed }
  if progress.is_complete {
    @settle(id, :switched(attempt.figures(progress, now)))
  } else if progress.broken_trackers > 0 {
    @settle(id, :aborted(:broken_tracker))
  } else if attempt.lapse(now) is some(reason) {
    @settle(id, :aborted(reason))
  } else {
    @phase = :switching(attempt)
  }

  :begun(id)
}

// Switches, if an attempt is under way and an acknowledgment has completed the migration in time.
pub fn Switchover.note_progress(edit self, progress: Progress, now: Now) {
  :switching(attempt) = @phase else return
  if attempt.lapse(now) is some(reason) {
    @settle(attempt.id, :aborted(reason))
  } else if progress.is_complete {
    @settle(attempt.id, :switched(attempt.figures(progress, now)))
  }
}

// Aborts any attempt that's under way.
pub fn Switchover.abort(edit self, reason: AbortReason, now: Now) {
  :switching(attempt) = @phase else return
  @settle(attempt.id, :aborted(attempt.lapse(now) else reason))
}

// Aborts this attempt if it's still unsettled. Returns its outcome, but only the first time.
pub fn Switchover.end(edit self, id: AttemptId, reason: AbortReason, now: Now) -> Outcome? {
  if @phase is :switching(attempt) and attempt.id == id { @abort(reason, now) }
  @outcomes.swap_remove(id)
}

fn Switchover.settle(edit self, id: AttemptId, outcome: Outcome) {
  @outcomes[id] = outcome
  @phase = match outcome {
    :switched(figures) => :switched(id, figures)
    :aborted(_) => :copying
  }
}
