// Simulated time, kept to twice a float's precision.
//
// Models often mix slow events with very fast ones that stand for "at once". Late in a run, a plain
// float would round all of the fast ones' waits to nothing, and whichever was declared first would
// always win.

// A time or a length of time, in the model's own unit. It's never NaN.
pub type Time = F64 where it >= 0.0

// `time` is the nearest float, which is what users see. `rest` is what that rounded away.
pub data Instant { time: Time, rest: F64 = 0.0 }
  where rest.is_finite() and if time.is_finite() { time + rest == time } else { rest == 0.0 }

pub const end_of_time = Instant { time: F64.infinity() }

pub fn Instant.is_before(self, other: Instant) -> Bool {
  // The order never disagrees with the times that users see.
  claim if result { @time <= other.time } else { @time >= other.time }

  @time < other.time or (@time == other.time and @rest < other.rest)
}

// Returns end_of_time if the sum is too large for a float.
pub fn Instant.after(self, wait: Time) -> Instant {
  claim not result.is_before(self)

  step = @rest + wait
  time = @time + step
  if not time.is_finite() { return end_of_time }
  if time == @time { return Instant { time, rest: step } }

  // This is Knuth's two-sum, which finds the addition's rounding error exactly.
  step_taken = time - @time
  rest = (@time - (time - step_taken)) + (step - step_taken)
  if rest.is_finite() { Instant { time, rest } } else { end_of_time }
}

pub fn Instant.since(self, earlier: Instant) -> F64 {
  (@time - earlier.time) + (@rest - earlier.rest)
}

// These are quicker than min and max, which have to allow for NaN.
pub inline fn earlier(a: Time, b: Time) -> Time {
  if a < b { a } else { b }
}

pub inline fn later(a: Time, b: Time) -> Time {
  if a > b { a } else { b }
}
