// One event's clock.
//
// A random number gives the event an amount of work, which it does at its rate, and it fires when
// the work is done. So a change of rate needs no new random number, and a clock that's stopped
// keeps its progress. This is the next-reaction method of Gibson and Bruck, in the form Anderson
// gave it.

import ./instant { Instant, end_of_time }

pub type Rate = F64 where it >= 0.0 and it.is_finite()

pub spec fn is_rate(value: F64) -> Bool { value >= 0.0 and value.is_finite() }

pub type Clock {
  pub readonly rate: F64,

  // What was left to do at `since`.
  work: F64,
  since: Instant,

  // When the event will fire, if its rate stays as it is.
  pub readonly due: Instant,
}
  claim is_rate(@rate) and @due.is_comparable()
  // A stopped clock is never due.
  claim @rate > 0.0 or @due.time == F64.infinity()

// A clock starts at time 0, and is stopped until it's given a rate.
pub fn Clock.new(work: F64) -> Clock {
  Clock { rate: 0.0, work, since: Instant { time: 0.0 }, due: end_of_time }
}

pub inline fn Clock.set_rate(edit self, rate: F64, now: Instant) {
  proved require now.is_rounded() and is_rate(rate)

  @restart(@work - @rate * now.since(@since), rate, now)
}

pub inline fn Clock.restart(edit self, work: F64, rate: F64, now: Instant) {
  proved require (now.is_reachable() or (now.is_rounded() and not work > 0.0)) and is_rate(rate)

  claim not @due.is_before(now)
  tested claim @due.is_rounded()

  // If the rate changed just as the event was due, rounding may have left the work below zero.
  due = if work > 0.0 {
    now.after(work / rate.abs())
  } else if rate > 0.0 {
    now
  } else {
    end_of_time
  }

  self = Clock { rate, work, since: now, due }
}
