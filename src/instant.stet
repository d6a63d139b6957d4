// Simulated time, kept to twice a float's precision.
//
// Models often mix slow events with very fast ones that stand for "at once". Late in a run, a plain
// float would round all of the fast ones' waits to nothing, and whichever was declared first would
// always win. If two are too fast even for this, the run fails.

// A time or a length of time, in the model's own unit. It's never NaN.
pub type Time = F64 where it >= 0.0

// `time` is the nearest float, which is what users see. `rest` is what that rounded away.
pub data Instant { time: F64, rest: F64 = 0.0 }

// A run can be at this instant, and so can ask for one after it.
pub inline fn Instant.is_reachable(self) -> Bool {
  0.0 <= @time < F64.infinity() and @time + @rest == @time
}

// Something can be due at this instant. Infinite times all tie, since their rest is 0 or NaN.
pub inline fn Instant.is_rounded(self) -> Bool {
  @is_reachable() or (@time == F64.infinity() and not @rest.abs() > 0.0)
}

// `is_before` puts such instants in a proper order. All rounded ones are among them.
pub spec fn Instant.is_comparable(self) -> Bool {
  @time >= 0.0 and if @time == F64.infinity() { not @rest.abs() > 0.0 } else { not @rest.is_nan() }
}

pub proof fn rounded_is_comparable(instant: Instant) {
  require instant.is_rounded()

  claim instant.is_comparable()
}

pub const end_of_time = Instant { time: F64.infinity() }

pub fn Instant.is_before(self, other: Instant) -> Bool {
  // The order never disagrees with the times that users see.
  claim if result { @time <= other.time } else { not @time < other.time }

  @time < other.time or (@time == other.time and @rest < other.rest)
}

// The time is infinite if the sum is too large for a float. That takes no branch, since a clock's
// wait is infinite whenever it's stopped, which is hard to predict.
pub inline fn Instant.after(self, wait: F64) -> Instant {
  claim if @is_reachable() and wait >= 0.0 { result.is_comparable() and not result.is_before(self) }
  claim if @rest == 0.0 and @time >= 0.0 and wait >= 0.0 { result.time == @time + wait }

  // The prover can't follow an exact rounding, so a run checks this of each instant it moves to.
  tested claim if @is_reachable() and wait >= 0.0 { result.is_rounded() }

  // The sum nearly always has the nearest time already, and it's quicker to test for that than to
  // round it again. It does if it's infinite, which makes `drift` NaN, or there was no rest to add.
  sum = @plus(wait)
  drift = (sum.time + sum.rest) - sum.time
  if not drift.abs() > 0.0 or @rest == 0.0 { return sum }

  // No wait is known to be rounded back past its start, but the prover can't rule that out.
  rounded = Instant { time: sum.time }.plus(sum.rest)
  if rounded.is_before(self) { self } else { rounded }
}

// The result's two parts add up to the sum, to 32 digits. But its time is rounded twice, so that
// may be one float from the nearest.
inline fn Instant.plus(self, wait: F64) -> Instant {
  time = @time + (@rest + wait)

  // As in Knuth's two-sum, this finds what `time` has left out of each term. The old rest is a term
  // of its own, since a long wait would round it away.
  taken = time - @time
  Instant { time, rest: (@time - (time - taken)) + (wait - taken) + @rest }
}

pub fn Instant.since(self, earlier: Instant) -> F64 {
  (@time - earlier.time) + (@rest - earlier.rest)
}

// These are quicker than min and max, which have to allow for NaN.
pub inline fn earlier(a: F64, b: F64) -> F64 {
  if a < b { a } else { b }
}

pub inline fn later(a: F64, b: F64) -> F64 {
  if a > b { a } else { b }
}
