test "a gauge weights its mean by time, and keeps the first time of its highest" {
  var gauge = Gauge<Int>.new(2, 10.0)
  for (value, time) in [(6, 11.0), (0, 12.0), (6, 13.0), (1, 14.0)] { gauge.set(value, time) }
  expect gauge.figures(18.0)
    == Figures { last: 1, mean: 2.25, lowest: 0, highest: 6, highest_at: 11.0 }
}

test "a period of no length has its last value as its mean" {
  var gauge = Gauge<Int>.new(2, 1.0)
  for value in [9, 4] { gauge.set(value, 1.0) }
  expect gauge.figures(1.0)
    == Figures { last: 4, mean: 4.0, lowest: 2, highest: 9, highest_at: 1.0 }
}

test "a value that never changes is exactly its own mean" {
  value = each(0.1, -0.7, 5e-324, F64.max_value(), -F64.max_value())
  var gauge = Gauge<F64>.new(value, 0.3)
  for i in 1..100 {
    gauge.set(value, 0.7 * F64(i))
    expect gauge.figures(0.7 * F64(i) + 0.1).mean == value
  }
}

test "a mean is right however large or small the values and the times are" {
  value = each(1e-280, 0.3, 9e18, F64.max_value())
  quarter = each(5e-324, 1e-300, 0.1, 1.0, 1e300, F64.max_value() / 4.0)
  var gauge = Gauge<F64>.new(value, 0.0)
  gauge.set(-value, quarter)
  expect (gauge.figures(4.0 * quarter).mean / value).is_near(-0.5, 1e-15)
}

test "with whole values and times, a mean is the nearest float to the true one" (
  stays: List<(i32, u8)>,
) {
  var gauge = Gauge<Int>.new(0, 0.0), time = 1, area = 0
  for (value, length) in stays {
    gauge.set(value, F64(time))
    time += length
    area += Int(value) * length
  }

  expect gauge.figures(F64(time)).mean == F64(area) / F64(time)
}
