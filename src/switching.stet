// Runs a `switch` for one client, and sees that its attempt ends and is logged however it goes.
import ./client { Client }
import ./hub { Hub }
import ./journal
import ./switchover { AbortReason, AttemptId, Outcome }
import ./wait_lines { switch_line }
import ./waiting

// A connection holds one of these while it waits. Dropping it aborts the attempt, so that can't
// outlive its client, even if a memory limit stops the connection's task.
unique type Pending { id: AttemptId } cleanup end_attempt(id, :client_left)

// Returns none if another attempt is under way.
pub fn switch(edit client: Client, timeout: Duration) -> Outcome? {
  // The client is told how its own attempt went, or else of the switch that has been made.
  claim Hub.begin_switch.calls.size <= 1
  claim if succeeds {
    not Hub.end_switch called
      or (last Hub.begin_switch returned :begun(id)
        and every Hub.end_switch(ended, _) returned _ { ended == id })
  }

  claim if succeeds and result is some(outcome) {
    Hub.end_switch returned some(outcome)
      or (outcome is :switched(figures) and Hub.begin_switch returned :already_switched(figures))
  }

  // An attempt couldn't time out while its client was slow to read earlier replies.
  client.connection.flush()

  pending = match Hub.begin_switch(timeout) {
    :begun(id) => Pending { id }
    :already_switching => return none
    :already_switched(figures) => return :switched(figures)
  }

  _ = waiting.in_line(
    edit client,
    switch_line(pending.id),
    timeout,
    query => Hub.answer_switcher(query, pending.id),
    () => some(()),
  )

  // Only the hub can say how it went, since an acknowledgment may come just as the wait ends.
  outcome = end_attempt(pending.id, :timeout) else panic("only its client ends an attempt")
  pending.cancel_cleanup()
  outcome
}

fn end_attempt(id: AttemptId, reason: AbortReason) -> Outcome? {
  claim before journal.switch_settled(outcome) { Hub.end_switch returned some(outcome) }
  claim journal.switch_settled.calls.size == if result is none { 0 } else { 1 }

  outcome = try Hub.end_switch(id, reason)
  journal.switch_settled(outcome)
  outcome
}
