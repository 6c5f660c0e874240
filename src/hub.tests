import ./model { Model }
import ./protocol

// With two pages, page 2 doesn't exist, and random steps often complete the migration.
type Few = Int where 0 <= it <= 2

type Step =
  | write(page: Few, newer_by: Few)
  | next
  | take_page(Few)
  | ack
  | copy_one_page
  | tracker_breaks
  | resynced
  | switch(waits: Bool)
  | time_runs_out(attempts_ago: Few)

test "the switchover agrees with the model" (steps: List<Step>) {
  var state = new(Migration(2, Limits(1, 1, 1), first_id: 0))
  var model = Model(2, page_size: 1, batch_size: 1, byte_budget: 1)
  var ended = Set<Int>()
  for step in steps {
    match step {
      :write(page, newer_by) => {
        generation = (model.latest.get(page) else 0) + newer_by
        expect protocol.write_reply(state.write(page, generation))
          == model.answer_write(page, generation)
      }
      :next | :ack | :copy_one_page => {
        if step is not :ack {
          expect (state.next_batch("ann") is none) == model.next("ann").is_empty()
        }

        if step is not :next and model.ids_in_flight().first() is some(id) {
          expect state.acknowledge(id, "ann") is :landed(_) and model.ack(id, "ann")
        }
      }
      :take_page(page) =>
        expect protocol.take_text(state.take_page("ann", page)) == model.take_page("ann", page)
      :tracker_breaks => {
        _ = state.count_broken_tracker()
        model.break_tracker()
      }
      :resynced => {
        state.mark_resynced()
        model.broken_trackers = 0
      }
      :switch(waits) => {
        attempt = model.switch_replies.size
        match state.begin_switch(if waits { forever } else { 0s }) {
          :begun(id) => expect model.phase == "copying" and id == attempt
          :already_switching => expect model.phase == "switching"
          :already_switched(figures) =>
            expect protocol.switch_reply(:switched(figures)) == model.switch_replies.last()
        }

        if model.phase == "copying" {
          model.switch()
          if not waits { model.abort("timeout") }
        }
      }
      :time_runs_out(attempts_ago) => {
        id = model.switch_replies.size - 1 - attempts_ago
        if attempts_ago == 0 { model.abort("timeout") }
        expect state.end_switch(id, :timeout).map(outcome => protocol.switch_reply(outcome))
          == if ended.add(id) { model.switch_replies.get(id) } else { none }
      }
    }

    status = protocol.status_reply(state.status())
    expect status.starts_with("status complete={model.is_complete()} ")
    expect status.ends_with(model.status_ending())
    for most in 0..=4 { expect state.readiness(most) == model.ready(most) }
  }
}
