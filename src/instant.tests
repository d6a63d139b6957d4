test "waits that a float would round away are kept apart" {
  late = Instant { time: 1e9 }
  expect late.after(1e-12).time == 1e9
  expect late.is_before(late.after(1e-12)) and late.after(1e-12).is_before(late.after(2e-12))
  expect late.after(1e-12).since(late) == 1e-12
}

test "rounding errors don't build up" {
  var now = Instant { time: 0.0 }
  for _ in 0..1000 { now = now.after(0.1) }
  expect now.time == 100.0
}

test "no wait leads back in time, and a wait of zero leads nowhere" (waits: List<Time>) {
  var now = Instant { time: 0.0 }
  for wait in waits {
    expect now.after(0.0) == now and not now.after(wait).is_before(now)
    now = now.after(wait)
    if not now.time.is_finite() { return }
  }
}

test "a time that's too large for a float is the end of time" {
  expect Instant { time: 1e308 }.after(each(1e308, F64.infinity())).time == end_of_time.time
}
