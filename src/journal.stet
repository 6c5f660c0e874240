// Logs each page of a batch as it's handed out, acknowledged or requeued, each broken tracker, the
// outcome of each attempt to switch, and each late write.
import logging
import ./migration { Acknowledgment, Batch }
import ./page_table { Generation, PageCopy }
import ./switchover { Outcome }

pub fn batch_taken(batch: Batch) { log_pages("page batched", batch, batch.copies) }

pub fn batch_acknowledged(acknowledgment: Acknowledgment) {
  batch = acknowledgment.batch
  log_pages("page acknowledged", batch, batch.copies)
  log_pages("page requeued", batch, acknowledgment.requeued)
}

pub fn tracker_broke(broken_trackers: Int) {
  logging.log(:warn, "broken tracker", numbers: [("broken_trackers", broken_trackers)])
}

pub fn switch_settled(outcome: Outcome) {
  match outcome {
    :switched(figures) => logging.log(:info, "switched", numbers: [
      ("downtime_ms", figures.downtime_ms),
      ("final_copies", figures.final_copies),
      ("total_copies", figures.total_copies),
    ])
    :aborted(reason) => logging.warn("switch aborted", [("reason", "{reason.name}")])
  }
}

pub fn write_came_late(page: Int, generation: Generation) {
  logging.log(:warn, "late write", numbers: [("page", page), ("generation", generation)])
}

fn log_pages(message: LogLine, batch: Batch, copies: [PageCopy]) {
  if not Log.is_enabled(:info) { return }
  for sent in copies {
    logging.log(:info, message, fields: [("sender", "{batch.sender}")], numbers: [
      ("batch", batch.id),
      ("page", sent.page),
      ("generation", sent.generation),
    ])
  }
}
