// Logs each page of a batch as it's handed out, acknowledged or requeued, and each broken tracker.
import logging
import ./migration { Acknowledgment, Batch }
import ./page_table { PageCopy }

pub fn batch_taken(batch: Batch) { log_pages("page batched", batch, batch.copies) }

pub fn batch_acknowledged(acknowledgment: Acknowledgment) {
  batch = acknowledgment.batch
  log_pages("page acknowledged", batch, batch.copies)
  log_pages("page requeued", batch, acknowledgment.requeued)
}

pub fn tracker_broke(broken_trackers: Int) {
  logging.log(:warn, "broken tracker", numbers: [("broken_trackers", broken_trackers)])
}

fn log_pages(message: LogLine, batch: Batch, copies: [PageCopy]) {
  if not Log.is_enabled(:info) { return }
  for sent in copies {
    logging.log(:info, message, fields: [("sender", "{batch.sender}")], numbers: [
      ("batch", batch.id),
      ("page", sent.page),
      ("generation", sent.generation),
    ])
  }
}
