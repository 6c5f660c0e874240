// Counts the trackers whose connections break, since they may have lost writes.
import ./hub { Hub }
import ./journal

// A connection holds one of these from the start of its first write. Dropping it counts a broken
// tracker, so no way of ending is missed, even if a memory limit stops the connection's task.
pub unique type Tracker {} cleanup report_break()

pub fn Tracker.new() -> Tracker { Tracker {} }

// Lets a connection end without counting as a broken tracker.
pub fn excuse(take tracker: Tracker?) {
  if take tracker is some(held) { held.cancel_cleanup() }
}

fn report_break() {
  claim Hub.count_broken_tracker.calls.size == 1 and journal.tracker_broke.calls.size == 1

  journal.tracker_broke(Hub.count_broken_tracker())
}
