test "a count lasts for the window and no longer" {
  start = Clock.monotonic()
  var meter = Meter()
  expect meter.per_second(start) == 0.0
  meter.add(start, 10)
  meter.add(start + 3s, 1)
  expect meter.per_second(start + 4999ms) == 2.2
  expect meter.per_second(start + 5s) == 0.2
  expect meter.per_second(start + 8s) == 0.0
}

test "a steady stream shows its rate, and takes bounded room" {
  start = Clock.monotonic()
  var meter = Meter()
  for tick in 0..2000 { meter.add(start + 10ms * tick, 3) }
  expect meter.per_second(start + 19_990ms) == 300.0
  expect meter.buckets.size == 50
}
