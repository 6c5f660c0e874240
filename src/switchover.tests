fn at(elapsed: Duration, is_stopping: Bool = false) -> Now {
  Now { time: MonotonicTime.distant_past() + elapsed, is_stopping }
}

// The progress of a guest of ten pages, none of them rewritten.
fn landed(copies: Size, broken_trackers: Int = 0) -> Progress {
  Progress {
    dirty: 10 - copies,
    in_flight: 0,
    done: copies,
    left: 10 - copies,
    copies_landed: copies,
    broken_trackers,
    late_writes: 0,
    is_complete: copies == 10 and broken_trackers == 0,
  }
}

test "the figures run from the command to the step that completes the migration" {
  var switchover = Switchover()
  expect switchover.begin(forever, landed(6), at(1s)) == :begun(0)
  switchover.note_progress(landed(9), at(1100ms))
  expect switchover.begin(0s, landed(9), at(1100ms)) == :already_switching
  switchover.note_progress(landed(10), at(1_200_999us))

  figures = Figures { downtime_ms: 200, final_copies: 4, total_copies: 10 }
  switchover.abort(:broken_tracker, at(2s))
  expect switchover.end(0, :timeout, at(2s)) == :switched(figures)
  expect switchover.end(0, :client_left, at(2s)) is none
  expect switchover.begin(0s, landed(10, broken_trackers: 1), at(3s)) == :already_switched(figures)
}

test "an attempt that's settled as it begins gets the first outcome that holds" {
  switched: Outcome = :switched(Figures { downtime_ms: 0, final_copies: 0, total_copies: 10 })
  (progress, timeout, outcome) = each(
    (landed(10), 0s, switched),
    (landed(10, broken_trackers: 1), 0s, Outcome.aborted(:broken_tracker)),
    (landed(9), 0s, Outcome.aborted(:timeout)),
    (landed(9), 1ms, Outcome.aborted(:shutdown)),
  )
  var switchover = Switchover()
  expect switchover.begin(timeout, progress, at(0s, is_stopping: true)) == :begun(0)
  expect switchover.phase is not :switching(_)
  expect switchover.end(0, :client_left, at(1s)) == outcome
}

test "a timeout or a shutdown comes first, even if the client's task hasn't noticed it" {
  (now, reason) =
    each((at(20ms), AbortReason.timeout), (at(19ms, is_stopping: true), AbortReason.shutdown))
  var switchover = Switchover()
  _ = switchover.begin(20ms, landed(9), at(0s))
  if each(true, false) {
    switchover.note_progress(landed(10), now)
  } else {
    switchover.abort(:write, now)
  }

  expect switchover.phase is :copying
  expect switchover.end(0, :client_left, now) == :aborted(reason)
}

test "an aborted attempt keeps its outcome, and its end doesn't touch the next attempt" {
  var switchover = Switchover()
  _ = switchover.begin(forever, landed(8), at(0s))
  switchover.abort(:write, at(1ms))
  expect switchover.begin(forever, landed(9), at(2ms)) == :begun(1)
  has_switched = each(true, false)
  if has_switched { switchover.note_progress(landed(10), at(3ms)) }

  expect switchover.end(0, :client_left, at(4ms)) == :aborted(:write)
  expect switchover.end(1, :client_left, at(5ms))
    == if has_switched {
      Outcome.switched(Figures { downtime_ms: 1, final_copies: 1, total_copies: 10 })
    } else {
      Outcome.aborted(:client_left)
    }

  expect switchover.outcomes.is_empty()
}
