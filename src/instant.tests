import math
import random
import sim

test "waits that a float would round away are kept apart" {
  late = Instant { time: 1e9 }
  expect late.after(1e-12).time == 1e9
  expect late.is_before(late.after(1e-12)) and late.after(1e-12).is_before(late.after(2e-12))
  expect late.after(1e-12).since(late) == 1e-12
}

test "rounding errors don't build up" {
  var now = Instant { time: 0.0 }
  for _ in 0..1000 { now = now.after(0.1) }
  expect now.time == 100.0
}

test "no wait leads back in time, and a wait of zero leads nowhere" (waits: List<Time>) {
  var now = Instant { time: 0.0 }
  for wait in waits {
    expect now.after(0.0) == now and not now.after(wait).is_before(now)
    now = now.after(wait)
    if not now.time.is_finite() { return }
  }
}

test "a time that's too large for a float is the end of time" {
  expect Instant { time: 1e308 }.after(each(1e308, F64.infinity())).time == end_of_time.time
}

// Its size is near one where a sum that starts at `unit` runs out of digits, and its own digits are
// often ones that leave a sum halfway between two floats.
fn awkward_wait(unit: F64, edit rng: random.Rng) -> F64 {
  digits = sim.one_of([1.0, 1.0.nextafter(2.0), 2.0.nextafter(1.0), 1.0 + rng.float()])
  unit * digits * 2.0.powi(sim.one_of([20, 0, -20, -53, -80, -106]) + Sim.below(3) - 1)
}

test "a sum is right to 32 digits, whichever of its parts is larger" (seed: Int) {
  unit = 2.0.powi(sim.one_of([0, -800, 800]))
  var now = Instant { time: unit }, rng = random.new(seed)
  for _ in 0..12 {
    wait = awkward_wait(unit, edit rng)
    next = now.after(wait)
    error = math.exact_sum([next.time, next.rest, -now.time, -now.rest, -wait])
    expect next.is_reachable() and error.abs() <= 3e-32 * next.time
    now = next
  }
}
