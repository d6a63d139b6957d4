// Runs a small model in local arrays, which takes about half the instructions. It does just what
// `advance` would, and stops short of anything unusual, such as a tie or an overflow.

part of engine

import ./clock { Clock }
import ./instant { later }
import ./miniature { Miniature, Reach, slots }

type Sprint<n> {
  small: Miniature,
  counts: [Count; slots] = [0; slots],

  // Any that are past the model's events stay stopped.
  clocks: [Clock; n],
  now: Instant,
  rate_updates: Int = 0,
  failure: RunError? = none,
}

// It's like `run`, but may stop early. `idle` has a stopped clock for each event, or more.
simd fn Engine.sprint<n, Source: RandomSource>(
  edit self,
  idle: [Clock; n],
  edit source: Source,
  until: F64,
  limit: Int,
  edit log: Recorder,
) -> Int fails RunError {
  small = @model.miniature else panic("only a small model can sprint")
  var state = Sprint { small, clocks: idle, now: @now }
  for counter, count in @counts { state.counts[counter] = count }
  for event in 0..@model.rules.size { state.clocks[event] = @clocks.clock(event) }

  var left = limit
  while left > 0 and @clocks.invalid_rate is none {
    (time, runner_up) = state.earliest_times()
    queued_time = @agenda.queued_time()
    horizon = earlier(@agenda.other_time, until)
    has_moved = if (time < earlier(queued_time, horizon)) & (time < runner_up) {
      // Once the processor has guessed one of these branches, it knows where the event's data is,
      // and needn't wait for the times to be compared.
      if state.clocks[0].due.time <= time {
        @sprint_firing(edit state, 0, edit source, edit log)
      } else if n == 2 or state.clocks[1].due.time <= time {
        @sprint_firing(edit state, 1, edit source, edit log)
      } else {
        var event = 2
        while state.clocks[event].due.time > time { event += 1 }
        @sprint_firing(edit state, event, edit source, edit log)
      }
    } else if queued_time < earlier(time, horizon) {
      @sprint_queued(edit state, edit log)
    } else {
      @agenda.first() is some(first)
        and first.due.time <= until
        and first.due.time < time
        and @sprint_job(edit state, first, edit log)
    }

    if not has_moved { break }
    left -= 1
  }

  @now = state.now
  for counter, edit count in @counts { count = state.counts[counter] }
  @clocks.replace_all(state.clocks[..@model.rules.size], state.rate_updates)
  if state.failure is some(error) { fail error }
  limit - left
}

// Returns the two earliest times that clocks are due, without a branch.
inline fn Sprint.earliest_times(self) -> (F64, F64) {
  var first = earlier(@clocks[0].due.time, @clocks[1].due.time)
  var second = later(@clocks[0].due.time, @clocks[1].due.time)
  for event in 2..n {
    second = earlier(second, later(first, @clocks[event].due.time))
    first = earlier(first, @clocks[event].due.time)
  }

  (first, second)
}

// Each of the next three returns whether it took its step. If not, it has changed nothing.
inline fn Engine.sprint_firing<n, Source: RandomSource>(
  edit self,
  edit state: Sprint<n>,
  event: Size,
  edit source: Source,
  edit log: Recorder,
) -> Bool {
  if not state.small.firings[event].apply(edit state.counts) { return false }
  number = draw(edit source) catch error {
    state.small.firings[event].undo(edit state.counts)
    state.failure = error
    return false
  }

  now = state.clocks[event].due
  state.now = now
  reach = state.small.firings[event].reach
  own = u32(1) << event
  rate = if (reach.events & own) != 0 {
    @sprint_rate(state, event, reach)
  } else {
    state.clocks[event].rate
  }

  state.clocks[event].restart(@lookahead.work(number, source), rate, now)
  @sprint_update(edit state, reach, except: own)

  var effects = state.small.effects[event]
  while effects != 0 {
    effect = take_lowest(edit effects)
    @agenda.add(now.after(state.small.delays[effect]), Landing { effect, fired_at: now.time })
  }

  log.note(@model.value, Move { due: now, action: :fire(event) }, @journal, @journal)
  true
}

inline fn Engine.sprint_queued<n>(edit self, edit state: Sprint<n>, edit log: Recorder) -> Bool {
  Booking { due, landing } = @agenda.first_queued()
  if not state.small.landings[landing.effect].apply(edit state.counts) { return false }
  state.now = due
  @sprint_update(edit state, state.small.landings[landing.effect].reach)
  @agenda.remove_queued()
  log.note(@model.value, Move { due, action: :perform(:land(landing)) }, @journal, @journal)
  true
}

inline fn Engine.sprint_job<n>(
  edit self,
  edit state: Sprint<n>,
  first: Appointment,
  edit log: Recorder,
) -> Bool {
  reach = match first.job {
    :land(landing) => {
      if not state.small.landings[landing.effect].apply(edit state.counts) { return false }
      state.small.landings[landing.effect].reach
    }
    :interrupt(fixture) =>
      state.small.interrupt(@model.fixtures[fixture], edit state.counts) else return false
  }

  state.now = first.due
  @sprint_update(edit state, reach)
  @agenda.remove_first()
  log.note(@model.value, Move { due: first.due, action: :perform(first.job) }, @journal, @journal)
  true
}

inline fn Engine.sprint_update<n>(edit self, edit state: Sprint<n>, reach: Reach, except: u32 = 0) {
  state.rate_updates += reach.events.count_ones()
  var events = reach.events & ~except
  while events != 0 {
    event = take_lowest(edit events)
    rate = @sprint_rate(state, event, reach)
    if rate != state.clocks[event].rate { state.clocks[event].set_rate(rate, state.now) }
  }
}

inline fn Engine.sprint_rate<n>(edit self, state: Sprint<n>, event: Size, reach: Reach) -> F64 {
  law = state.small.laws[event] else return @checked_rate(state.counts, event, reach)
  law.k * F64(min(state.counts[law.a], state.counts[law.b]))
}

fn Engine.checked_rate(edit self, counts: [Count], event: Size, reach: Reach) -> F64 {
  if @clocks.try_rate(@model.value, counts, event) is some(rate) { return rate }

  // Several rates may be invalid. The one to report is the first that `advance` would come to.
  var changed = reach.counters
  while changed != 0 {
    for watcher in @model.counters[take_lowest(edit changed)].watchers {
      _ = @clocks.rate(@model.value, counts, watcher)
    }
  }

  0.0
}

// Removes the lowest bit that's set, and returns its position.
inline fn take_lowest(edit bits: u32) -> Size {
  lowest = bits.trailing_zeros()
  bits &= bits - 1
  lowest
}
