// One event's clock.
//
// A random number gives the event an amount of work, which it does at its rate, and it fires when
// the work is done. So a change of rate needs no new random number, and a clock that's stopped
// keeps its progress. This is the next-reaction method of Gibson and Bruck, in the form Anderson
// gave it.

import ./instant { Instant, Time, end_of_time }

pub type Rate = F64 where it >= 0.0 and it.is_finite()
pub type Uniform = F64 where 0.0 <= it < 1.0

// `work` is what was left to do at `since`.
pub type Clock { pub readonly rate: Rate, work: F64, pub readonly since: Instant }

// The work is exponentially distributed, with a mean of 1.
pub fn Clock.new(random_number: Uniform, rate: Rate, now: Instant) -> Clock {
  Clock { rate, work: -(-random_number).log1p(), since: now }
}

pub fn Clock.set_rate(edit self, rate: Rate, now: Instant) {
  @work -= @rate * now.since(@since)
  @rate = rate
  @since = now
}

// When the event will fire, if its rate stays as it is.
pub fn Clock.due(self) -> Instant {
  claim not result.is_before(@since)
  claim if @rate == 0.0 { result == end_of_time }

  if @rate == 0.0 { return end_of_time }

  // If the rate changed just as the event was due, rounding may have left the work below zero.
  if @work > 0.0 { @since.after(@work / @rate) } else { @since }
}
