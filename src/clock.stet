// One event's clock.
//
// A random number gives the event an amount of work, which it does at its rate, and it fires when
// the work is done. So a change of rate needs no new random number, and a clock that's stopped
// keeps its progress. This is the next-reaction method of Gibson and Bruck, in the form Anderson
// gave it.

import ./instant { Instant, end_of_time }

pub type Rate = F64 where it >= 0.0 and it.is_finite()

pub type Clock {
  pub readonly rate: F64,

  // What was left to do at `since`.
  work: F64,
  since: Instant,

  // When the event will fire, if its rate stays as it is.
  pub readonly due: Instant,
}

// A clock starts at time 0, and is stopped until it's given a rate.
pub fn Clock.new(work: F64) -> Clock {
  Clock { rate: 0.0, work, since: Instant { time: 0.0 }, due: end_of_time }
}

pub inline fn Clock.set_rate(edit self, rate: F64, now: Instant) {
  @restart(@work - @rate * now.since(@since), rate, now)
}

pub inline fn Clock.restart(edit self, work: F64, rate: F64, now: Instant) {
  tested claim if now.is_reachable() and Rate.of(rate) is not none {
    not @due.is_before(now) and @due.is_rounded()
  }

  claim if now.is_reachable() and rate == 0.0 { @due.time == F64.infinity() }

  // If the rate changed just as the event was due, rounding may have left the work below zero.
  due = if work > 0.0 {
    now.after(work / rate.abs())
  } else if rate > 0.0 {
    now
  } else {
    end_of_time
  }

  self = Clock { rate, work, since: now, due }
}
