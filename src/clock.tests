import ./instant { Time }
import ./work { Uniform, work_for }

fn started(random_number: Uniform, rate: Rate, now: Instant) -> Clock {
  require now.is_reachable()

  var clock = Clock.new(9.0)
  clock.restart(work_for(random_number), rate, now)
  clock
}

fn at(time: Time) -> Instant { Instant { time } }

// Starts at time 0, with 2 units of work.
fn example(rate: Rate) -> Clock { started(1.0 - (-2.0).exp(), rate, at(0.0)) }

test "a clock is due when its work is done" {
  expect example(4.0).due.time.is_near(0.5, 1e-12)
  expect started(0.0, 4.0, at(3.0)).due == at(3.0)
}

test "a new rate applies to the work that's left" {
  var clock = example(1.0)
  clock.set_rate(3.0, at(0.5))
  expect clock.due.time.is_near(1.0, 1e-12)
}

test "a stopped clock is never due, and carries on where it left off" {
  var clock = example(1.0)
  clock.set_rate(0.0, at(1.5))
  expect clock.due.time == F64.infinity()
  clock.set_rate(1.0, at(100.0))
  expect clock.due.time.is_near(100.5, 1e-12)
}

test "a rate of -0 stops a clock, as 0 does" { expect example(-0.0).due.time == F64.infinity() }

test "a stopped clock isn't due even if it has no work left" {
  expect started(0.0, 0.0, at(0.0)).due == end_of_time
}

test "a change of rate just as a clock is due can't make it overdue" (
  u: Uniform,
  a: Rate,
  b: Rate,
) {
  var clock = started(u, a, at(0.3))
  now = clock.due
  clock.set_rate(b, now)
  expect not clock.due.is_before(now)
}

test "a clock that starts between two floats is due at a rounded time" (u: Uniform, rate: Rate) {
  now = at(each(0.1, 1.0, 1e9)).after(0.2)
  due = started(u, rate, now).due
  expect now.rest != 0.0 and due.is_rounded() and not due.is_before(now)
}
