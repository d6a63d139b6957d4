// One event's clock.
//
// A random number gives the event an amount of work, which it does at its rate, and it fires when
// the work is done. So a change of rate needs no new random number, and a clock that's stopped
// keeps its progress. This is the next-reaction method of Gibson and Bruck, in the form Anderson
// gave it.

import ./instant { Instant, end_of_time }

pub type Rate = F64 where it >= 0.0 and it.is_finite()

pub spec fn is_rate(value: F64) -> Bool { value >= 0.0 and value.is_finite() }

pub type Clock {
  pub readonly rate: F64,

  // What was left to do at `since`.
  work: F64,
  since: Instant,

  // When the event will fire, if its rate stays as it is.
  pub readonly due: Instant,
}
  claim is_rate(@rate) and @due.is_comparable()
  // A stopped clock is never due.
  claim @rate > 0.0 or @due.time == F64.infinity()

// The clock was set going at `now`, with this much work to do at this rate.
pub spec fn Clock.was_started(self, work: F64, rate: F64, now: Instant) -> Bool {
  opaque

  claim if result {
    identical(@rate, rate) and (not now.is_reachable() or not @due.is_before(now))
  }

  identical(@work, work)
    and identical(@rate, rate)
    and identical(@since, now)
    and identical(@due, finish(work, rate, now))
}

// This is what `before` becomes if it's given this rate at `now`. It keeps its progress.
pub spec fn Clock.follows(self, before: Clock, rate: F64, now: Instant) -> Bool {
  if rate == before.rate { return identical(self, before) }
  @was_started(before.work - before.rate * now.since(before.since), rate, now)
}

// A clock starts at time 0, and is stopped until it's given a rate.
pub fn Clock.new(work: F64) -> Clock {
  Clock { rate: 0.0, work, since: Instant { time: 0.0 }, due: end_of_time }
}

pub inline fn Clock.set_rate(edit self, rate: F64, now: Instant) {
  proved require now.is_rounded() and is_rate(rate)

  claim rate == old @rate or @follows(old self, rate, now)

  @restart(@work - @rate * now.since(@since), rate, now)
}

pub inline fn Clock.restart(edit self, work: F64, rate: F64, now: Instant) {
  proved require (now.is_reachable() or (now.is_rounded() and not work > 0.0)) and is_rate(rate)

  claim @was_started(work, rate, now) and not @due.is_before(now)
  tested claim @due.is_rounded()

  self = Clock { rate, work, since: now, due: finish(work, rate, now) }
}

// It's so fast that rounding may have moved `due` by over a millionth of its usual wait. That can't
// be so until its rate times the time is over 1e26.
pub inline fn Clock.is_blurred(self) -> Bool { @rate * @due.rest.abs() > 2e10 }

// When the work will be done.
inline fn finish(work: F64, rate: F64, now: Instant) -> Instant {
  // If the rate changed just as the event was due, rounding may have left the work below zero.
  // A stopped clock needs no branch, since dividing by 0 gives an infinite wait. But a formula can
  // give -0, and without `abs` that would make the wait minus infinity.
  if work > 0.0 { now.after(work / rate.abs()) } else if rate > 0.0 { now } else { end_of_time }
}
