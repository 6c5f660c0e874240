// A slow, plain dispatcher, written from the spec's words. It shares no code with the server.

pub data Model {
  page_size: Int,
  batch_size: Int,
  byte_budget: Int,
  latest: List<Int>,
  destination: List<Int?>,
  queue: List<Int>,

  // The pages and generations of every batch so far. An acknowledged batch is empty.
  batches: List<List<(Int, Int)>> = [],
  senders: List<Text> = [],  // who took each of those
  broken_trackers: Int = 0,
  copies_landed: Int = 0,
  phase: Text = "copying",
  late_writes: Int = 0,
  final_copies: Int = 0,

  // The reply to each `switch` that has begun, which is empty until it's settled. No time passes
  // here.
  switch_replies: List<Text> = [],
  switchers: Map<Text, Int?> = Map(),  // for each client that has sent one, which of those it gets
}

pub fn Model.new(page_count: Size, page_size: Int, batch_size: Int, byte_budget: Int) -> Model {
  Model {
    page_size,
    batch_size,
    byte_budget,
    latest: List.filled(page_count, 0),
    destination: List.filled(page_count, none),
    queue: List.filled_by(page_count, page => page),
  }
}

fn Model.is_in_flight(self, page: Int) -> Bool {
  @batches.any(batch => batch.any(sent => sent.0 == page))
}

pub fn Model.ids_in_flight(self) -> List<Int> {
  List.filled_by(@batches.size, id => id).filter(id => not @batches[id].is_empty())
}

pub fn Model.holder(self, id: Int) -> Text? {
  if @ids_in_flight().has(id) { @senders[id] } else { none }
}

// A page joins the queue when the destination is behind on it and no copy is on its way.
fn Model.queue_if_due(edit self, page: Int) {
  if @destination[page] != @latest[page] and not @is_in_flight(page) { @queue.push_unique(page) }
}

pub fn Model.write(edit self, page: Int, generation: Int) -> Bool {
  if not (0 <= page < @latest.size) or generation <= @latest[page] { return false }
  if @phase == "switched" {
    @late_writes += 1
    return false
  }

  @latest[page] = generation
  @queue_if_due(page)
  @abort("write")
  true
}

pub fn Model.answer_write(edit self, page: Int, generation: Int) -> Text {
  if @write(page, generation) { return "ok" }
  latest = @latest.get(page) else return "error no such page"
  if generation <= latest { "stale {latest}" } else { "error switched" }
}

// Returns no pages if there's no batch to give. Batches are numbered from 0.
pub fn Model.next(edit self, sender: Str) -> List<(Int, Int)> {
  var batch = List<(Int, Int)>()
  while @queue.size > 0
      and batch.size < @batch_size
      and (batch.size + 1) * @page_size <= @byte_budget {
    page = @queue.remove(0)
    batch.push((page, @latest[page]))
  }

  if batch.size > 0 {
    @batches.push(batch)
    @senders.push(sender)
  }

  batch
}

// Returns the reply to `take`.
pub fn Model.take_page(edit self, sender: Str, page: Int) -> Text {
  latest = @latest.get(page) else return "error no such page"
  if @phase == "switched" { return "finished" }
  if @destination[page] == latest { return "done {latest}" }
  if @is_in_flight(page) { return "none" }
  @queue.retain(queued => queued != page)
  @batches.push([(page, latest)])
  @senders.push(sender)
  "batch {@batches.size - 1} {page}:{latest}"
}

pub fn Model.ack(edit self, number: Int, sender: Str) -> Bool {
  if @holder(number) != sender { return false }
  batch = replace(edit @batches[number], [])
  for (page, generation) in batch {
    @destination[page] = generation
    @copies_landed += 1
    @final_copies += 1
    @queue_if_due(page)
  }

  @switch_if_complete()
  true
}

pub fn Model.break_tracker(edit self) {
  @broken_trackers += 1
  @abort("broken_tracker")
}

pub fn Model.switch(edit self) {
  @phase = "switching"
  @final_copies = 0
  @switch_replies.push("")
  @switch_if_complete()
  if @broken_trackers > 0 { @abort("broken_tracker") }
}

fn Model.switch_if_complete(edit self) {
  if not @is_complete() { return }
  copies = "final_copies={@final_copies} total_copies={@copies_landed}"
  @settle("switched", "switched downtime_ms=0 {copies}")
}

pub fn Model.abort(edit self, reason: Str) { @settle("copying", "aborted {reason}") }

fn Model.settle(edit self, phase: Str, reply: Str) {
  if @phase != "switching" { return }
  @phase = phase
  @switch_replies[@switch_replies.size - 1] = reply
}

pub fn Model.set_batch_size(edit self, pages: Int) -> Bool {
  if pages < 1 { return false }
  @batch_size = pages
  true
}

pub fn Model.set_byte_budget(edit self, bytes: Int) -> Bool {
  if bytes < @page_size { return false }
  @byte_budget = bytes
  true
}

// Returns how many pages are dirty, in flight and done.
pub fn Model.counts(self) -> (Int, Int, Int) {
  var dirty = 0, in_flight = 0, done = 0
  for page, latest in @latest {
    if @is_in_flight(page) {
      in_flight += 1
    } else if @destination[page] == latest {
      done += 1
    } else {
      dirty += 1
    }
  }

  (dirty, in_flight, done)
}

// Lets the migration run to its end with no more writes, and counts the copies that it takes.
pub fn Model.left(self) -> Int {
  var rest = copy self, copies = 0
  loop {
    _ = rest.next("anyone")
    id = rest.ids_in_flight().first() else return copies
    copies += rest.batches[id].size
    _ = rest.ack(id, rest.senders[id])
  }
}

pub fn Model.ready(self, most: Int) -> Int? {
  if @left() <= most and @broken_trackers == 0 { @left() } else { none }
}

pub fn Model.is_complete(self) -> Bool {
  @broken_trackers == 0 and @late_writes == 0 and @counts().2 == @latest.size
}

pub fn Model.status_ending(self) -> Text {
  limits = "batch_size={@batch_size} byte_budget={@byte_budget}"
  switchover = "phase={@phase} left={@left()} late_writes={@late_writes}"
  " {limits} broken_trackers={@broken_trackers} {switchover}"
}
