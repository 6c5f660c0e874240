// A slow, plain dispatcher, written from the spec's words. It shares no code with the server.

pub data Model {
  page_size: Int,
  batch_size: Int,
  byte_budget: Int,
  latest: List<Int>,
  destination: List<Int?>,
  queue: List<Int>,

  // The pages and generations of every batch so far. An acknowledged batch is empty.
  batches: List<List<(Int, Int)>> = [],
  senders: List<Text> = [],  // who took each of those
  broken_trackers: Int = 0,
  copies_landed: Int = 0,
}

pub fn Model.new(page_count: Size, page_size: Int, batch_size: Int, byte_budget: Int) -> Model {
  Model {
    page_size,
    batch_size,
    byte_budget,
    latest: List.filled(page_count, 0),
    destination: List.filled(page_count, none),
    queue: List.filled_by(page_count, page => page),
  }
}

fn Model.is_in_flight(self, page: Int) -> Bool {
  @batches.any(batch => batch.any(sent => sent.0 == page))
}

pub fn Model.ids_in_flight(self) -> List<Int> {
  List.filled_by(@batches.size, id => id).filter(id => not @batches[id].is_empty())
}

pub fn Model.holder(self, id: Int) -> Text? {
  if @ids_in_flight().has(id) { @senders[id] } else { none }
}

// A page joins the queue when the destination is behind on it and no copy is on its way.
fn Model.queue_if_due(edit self, page: Int) {
  if @destination[page] != @latest[page] and not @is_in_flight(page) { @queue.push_unique(page) }
}

pub fn Model.write(edit self, page: Int, generation: Int) -> Bool {
  if not (0 <= page < @latest.size) or generation <= @latest[page] { return false }
  @latest[page] = generation
  @queue_if_due(page)
  true
}

// Returns no pages if there's no batch to give. Batches are numbered from 0.
pub fn Model.next(edit self, sender: Str) -> List<(Int, Int)> {
  var batch = List<(Int, Int)>()
  while @queue.size > 0
      and batch.size < @batch_size
      and (batch.size + 1) * @page_size <= @byte_budget {
    page = @queue.remove(0)
    batch.push((page, @latest[page]))
  }

  if batch.size > 0 {
    @batches.push(batch)
    @senders.push(sender)
  }

  batch
}

pub fn Model.ack(edit self, number: Int, sender: Str) -> Bool {
  if @holder(number) != sender { return false }
  batch = replace(edit @batches[number], [])
  for (page, generation) in batch {
    @destination[page] = generation
    @copies_landed += 1
    @queue_if_due(page)
  }

  true
}

pub fn Model.set_batch_size(edit self, pages: Int) -> Bool {
  if pages < 1 { return false }
  @batch_size = pages
  true
}

pub fn Model.set_byte_budget(edit self, bytes: Int) -> Bool {
  if bytes < @page_size { return false }
  @byte_budget = bytes
  true
}

// Returns how many pages are dirty, in flight and done.
pub fn Model.counts(self) -> (Int, Int, Int) {
  var dirty = 0, in_flight = 0, done = 0
  for page, latest in @latest {
    if @is_in_flight(page) {
      in_flight += 1
    } else if @destination[page] == latest {
      done += 1
    } else {
      dirty += 1
    }
  }

  (dirty, in_flight, done)
}

// Lets the migration run to its end with no more writes, and counts the copies that it takes.
pub fn Model.left(self) -> Int {
  var rest = copy self, copies = 0
  loop {
    _ = rest.next("anyone")
    id = rest.ids_in_flight().first() else return copies
    copies += rest.batches[id].size
    _ = rest.ack(id, rest.senders[id])
  }
}

pub fn Model.is_complete(self) -> Bool { @broken_trackers == 0 and @counts().2 == @latest.size }
