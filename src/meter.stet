// Measures how often something has happened lately.

const window = 5s
const bucket_length = 100ms

data Bucket { start: MonotonicTime, total: F64 }

pub type Meter { buckets: Deque<Bucket> = Deque() }

pub fn Meter.new() -> Meter { Meter {} }

pub fn Meter.add(edit self, now: MonotonicTime, count: Int) {
  if edit @buckets.last() is some(bucket) and now - bucket.start < bucket_length {
    bucket.total += F64(count)
    return
  }

  @buckets.retain(bucket => bucket.is_recent(now))
  @buckets.push_back(Bucket { start: now, total: F64(count) })
}

// Returns the average over the last five seconds.
pub fn Meter.per_second(self, now: MonotonicTime) -> F64 {
  var total = 0.0
  for bucket in @buckets {
    if bucket.is_recent(now) { total += bucket.total }
  }

  total / window.float_seconds()
}

fn Bucket.is_recent(self, now: MonotonicTime) -> Bool { now - @start < window }
