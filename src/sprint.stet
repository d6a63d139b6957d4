// Runs a small model in local arrays, which takes about half the instructions. It does just what
// `advance` would, and stops short of anything unusual, such as a tie, a shortage or an overflow.

part of engine

import ./clock { Clock, is_rate }
import ./instant { later }
import ./miniature { Miniature, Reach, Shift, are_bits_of, slots }

type Sprint<n> {
  small: Miniature,
  counts: [Count; slots] = [0; slots],

  // Any that are past the model's events stay stopped.
  clocks: [Clock; n],
  now: Instant,
  rate_updates: Int = 0,
  failure: RunError? = none,
}

spec fn Sprint.fits(self, model: Blueprint) -> Bool {
  identical(model.miniature, some(@small))
    and model.counters.size <= slots
    and max(model.rules.size, 2) <= n <= miniature.max_events
    and (every slot in model.counters.size..slots { @counts[slot] == 0 })
    and every event in model.rules.size..n { @clocks[event].rate == 0.0 }
}

// The counts without the slots that the model doesn't use.
spec fn used(counts: [Count; slots], model: Blueprint) -> [Count] {
  counts[..min(model.counters.size, slots)]
}

// During a sprint, the engine's own counts, time and clocks are out of date.
spec fn Engine.state_in<n>(self, state: Sprint<n>) -> State {
  State {
    counts: used(state.counts, @model.value),
    now: state.now,
    clocks: state.clocks[..min(@model.rules.size, n)],
    ledger: @agenda.ledger,
    short_landings: @short_landings,
  }
}

// This takes the place of `is_consistent`.
spec fn Engine.is_sprinting<n>(self, state: Sprint<n>) -> Bool {
  state.fits(@model.value)
    and identical(@journal.model, @model.value)
    and identical(@journal.last(), @state_in(state))
    and is_verdict(@clocks.invalid_rate, @model.value, used(state.counts, @model.value))
}

// It's like `run`, but may stop early. `idle` has a stopped clock for each event, or more.
simd fn Engine.sprint<n, Source: RandomSource>(
  edit self,
  idle: [Clock; n],
  edit source: Source,
  until: F64,
  limit: Int,
  edit log: Recorder,
) -> Int fails RunError {
  proved require max(@model.rules.size, 2) <= n <= miniature.max_events
  proved require every clock in idle { clock.rate == 0.0 }
  proved require @is_consistent() and log.follows(@journal) and @now.time <= until

  claim @is_consistent() and log.follows(@journal) and @now.time <= until
  claim if succeeds {
    @journal.turns.size == old @journal.turns.size + result and result <= max(limit, 0)
  }

  claim if fails error { is_stuck(@model.value, @state(), error) }

  var state = @start_sprint(idle), left = limit
  while left > 0 and @clocks.invalid_rate is none {
    invariant @is_sprinting(state) and log.follows(@journal) and state.now.time <= until
    invariant @journal.turns.size == old @journal.turns.size + limit - left
      and state.failure is none

    proof agenda.nothing_is_earlier(@agenda)
    (time, runner_up) = state.earliest_times()
    queued_time = @agenda.queued_time()
    horizon = earlier(@agenda.other_time, until)
    has_moved = if (time < earlier(queued_time, horizon)) & (time < runner_up) {
      // Only one clock is due this early, so whichever branch finds it has the next event.
      prove every event in 0..n {
        if state.clocks[event].due.time <= time {
          @journal.last().is_next(:fire(Size(event)), state.clocks[event].due)
        }
      }

      // Once the processor has guessed one of these branches, it knows where the event's data is,
      // and needn't wait for the times to be compared.
      if state.clocks[0].due.time <= time {
        @sprint_firing(edit state, 0, edit source, edit log)
      } else if n == 2 or state.clocks[1].due.time <= time {
        @sprint_firing(edit state, 1, edit source, edit log)
      } else {
        var event = 2
        while state.clocks[event].due.time > time { event += 1 }
        @sprint_firing(edit state, event, edit source, edit log)
      }
    } else if queued_time < earlier(time, horizon) {
      @sprint_queued(edit state, edit log)
    } else {
      @agenda.first() is some(first)
        and first.due.time <= until
        and first.due.time < time
        and @sprint_job(edit state, first, edit log)
    }

    if not has_moved { break }
    left -= 1
  }

  @end_sprint(state)
  if state.failure is some(error) { fail error }
  limit - left
}

inline fn Engine.start_sprint<n>(self, idle: [Clock; n]) -> Sprint<n> {
  proved require @is_consistent() and max(@model.rules.size, 2) <= n <= miniature.max_events
  proved require every clock in idle { clock.rate == 0.0 }

  claim @is_sprinting(result) and result.failure is none

  proof is_always_sound(@journal, @journal.turns.size)
  small = @model.miniature else panic("only a small model can sprint")
  var state = Sprint { small, clocks: idle, now: @now }
  for counter, count in @counts { state.counts[counter] = count }
  for event in 0..@model.rules.size { state.clocks[event] = @clocks.clocks[event] }
  state
}

inline fn Engine.end_sprint<n>(edit self, state: Sprint<n>) {
  proved require @is_sprinting(state) and @dependencies.is_for(@model.value)
  proved require @counts.size == @model.counters.size

  claim @is_consistent()

  @now = state.now
  for counter, edit count in @counts { count = state.counts[counter] }
  @clocks.replace_all(state.clocks[..@model.rules.size], state.rate_updates)
}

// Returns the two earliest times that clocks are due, without a branch.
inline fn Sprint.earliest_times(self) -> (F64, F64) {
  claim any event in 0..n { @clocks[event].due.time == result.0 }
  claim are_bounds(result.0, result.1, @clocks)

  var first = earlier(@clocks[0].due.time, @clocks[1].due.time)
  var second = later(@clocks[0].due.time, @clocks[1].due.time)
  for event in 2..n {
    invariant first <= second and are_bounds(first, second, @clocks[..event])

    second = earlier(second, later(first, @clocks[event].due.time))
    first = earlier(first, @clocks[event].due.time)
  }

  (first, second)
}

// No clock is due before the first time, and at most one is due before the second.
spec fn are_bounds(first: F64, second: F64, clocks: [Clock]) -> Bool {
  every j in 0..clocks.size {
    first <= clocks[j].due.time
      and every i in 0..j { second <= clocks[i].due.time or second <= clocks[j].due.time }
  }
}

// Each of the next three returns whether it took its step. If not, it has changed nothing.
inline fn Engine.sprint_firing<n, Source: RandomSource>(
  edit self,
  edit state: Sprint<n>,
  event: Size,
  edit source: Source,
  edit log: Recorder,
) -> Bool {
  proved require @is_sprinting(state) and log.follows(@journal) and @clocks.invalid_rate is none
  proved require event < n and @journal.last().is_next(:fire(event), state.clocks[event].due)
  proved require state.failure is none and state.clocks[event].due.time.is_finite()

  claim @is_sprinting(state) and log.follows(@journal)
  claim if result {
    @journal.adds(old @journal, :fire(event), (old state).clocks[event].due)
  } else {
    identical(@journal, old @journal)
  }

  claim if state.failure is some(error) {
    not result and is_stuck(@model.value, @journal.last(), error)
  }

  if state.clocks[event].is_blurred() { return false }
  before = @journal
  if not state.small.firings[event].apply(edit state.counts) { return false }
  move = Move { due: state.clocks[event].due, action: :fire(event) }
  number = draw(edit source) catch error {
    state.small.firings[event].undo(edit state.counts)
    prove state.counts == old state.counts
    prove prevents(error, @model.value, before.last(), move)
    state.failure = error
    return false
  }

  proof is_always_sound(before, before.turns.size)
  proof shift_is_exchange(
    @model.value,
    state.small,
    state.small.firings[event],
    @model.rules[event].exchange,
    old state.counts,
    state.counts,
  )
  now = checked(move.due)
  state.now = now
  reach = state.small.firings[event].reach
  proof unreached_rates_stay(@model.value, state.small, reach, old state.counts, state.counts)
  own = u32(1) << event
  proof one_bit(reach.events, event)
  rate = if (reach.events & own) != 0 {
    @sprint_rate(state, event, reach)
  } else {
    state.clocks[event].rate
  }

  prove identical(rate, @model.rate(event, used(state.counts, @model.value)))
  state.clocks[event].restart(@lookahead.work(number, source), rate, now)
  @sprint_update(edit state, reach, reach.events & ~own)
  book_small(edit @agenda, @model.value, state.small, event, now)

  spec turn = Turn { action: move.action, number, after: @state_in(state) }

  // An importing program proves this function again, and may reach its limit without this lemma.
  proof firing_is_a_step(@model.value, before.last(), turn, event)
  @journal = proof_only(before.after(turn))
  log.note(@model.value, move, before, @journal)
  true
}

// That a sum of times is exactly rounded is only tested, so it's checked here.
inline fn checked(now: Instant) -> Instant {
  require now.time + now.rest == now.time

  now
}

inline fn book_small(
  edit agenda: Agenda,
  _model: Blueprint,
  small: Miniature,
  event: Size,
  now: Instant,
) {
  proved require identical(_model.miniature, some(small)) and event < _model.rules.size

  claim books(old agenda.ledger, _model.effects, _model.rules[event].effects, now, agenda.ledger)

  var effects = small.effects[event]
  spec own = _model.rules[event].effects
  spec var next = own.start
  while effects != 0 {
    invariant own.start <= next <= own.end and are_bits_of(effects, Span { ..own, start: next })
    invariant books(
      old agenda.ledger,
      _model.effects,
      Span { ..own, end: next },
      now,
      agenda.ledger,
    )

    effect = take_lowest(edit effects)
    prove effect == next
    agenda.add(now.after(small.delays[effect]), Landing { effect, fired_at: now.time })
    spec next += 1
  }

  prove not has_bit32(effects, next)
}

inline fn Engine.sprint_queued<n>(edit self, edit state: Sprint<n>, edit log: Recorder) -> Bool {
  proved require @is_sprinting(state) and log.follows(@journal) and @clocks.invalid_rate is none
  proved require @agenda.queued_time() < @agenda.other_time
  proved require every clock in state.clocks { @agenda.queued_time() < clock.due.time }

  claim @is_sprinting(state) and log.follows(@journal)
  claim @journal.turns.size == old @journal.turns.size + Int(result)
  claim state.now.time == if result { (old @agenda).queued_time() } else { old state.now.time }

  before = @journal
  proof is_always_sound(before, before.turns.size)
  Booking { due, landing } = @agenda.first_queued()
  move = Move { due, action: :perform(:land(landing)) }
  prove before.last().is_next(move.action, due)
  if not state.small.land(@model.value, landing.effect, edit state.counts) { return false }
  proof shift_is_exchange(
    @model.value,
    state.small,
    state.small.landings[landing.effect],
    @model.effects[landing.effect].exchange,
    old state.counts,
    state.counts,
  )
  reach = state.small.landings[landing.effect].reach
  proof unreached_rates_stay(@model.value, state.small, reach, old state.counts, state.counts)
  state.now = due
  @sprint_update(edit state, reach, reach.events)
  @agenda.remove_queued()

  spec turn = Turn { action: move.action, after: @state_in(state) }
  proof unfold is_step(@model.value, before.last(), turn)
  @journal = proof_only(before.after(turn))
  log.note(@model.value, move, before, @journal)
  true
}

inline fn Engine.sprint_job<n>(
  edit self,
  edit state: Sprint<n>,
  first: Appointment,
  edit log: Recorder,
) -> Bool {
  proved require @is_sprinting(state) and log.follows(@journal) and @clocks.invalid_rate is none
  proved require is_first(@agenda.ledger, @agenda.first_ticket(), first.due, first.job)
  proved require every clock in state.clocks { first.due.time < clock.due.time }

  claim @is_sprinting(state) and log.follows(@journal)
  claim if result {
    @journal.adds(old @journal, :perform(first.job), first.due)
  } else {
    identical(@journal, old @journal)
  }

  before = @journal
  proof is_always_sound(before, before.turns.size)
  move = Move { due: first.due, action: :perform(first.job) }
  prove before.last().is_next(move.action, move.due)
  reach = match first.job {
    :land(landing) => {
      if not state.small.land(@model.value, landing.effect, edit state.counts) { return false }
      proof shift_is_exchange(
        @model.value,
        state.small,
        state.small.landings[landing.effect],
        @model.effects[landing.effect].exchange,
        old state.counts,
        state.counts,
      )
      state.small.landings[landing.effect].reach
    }
    :interrupt(fixture) =>
      state.small.interrupt(@model.fixtures[fixture], edit state.counts) else return false
  }

  prove method.changes_counts(
    @model.value,
    move.action,
    before.last().counts,
    used(state.counts, @model.value),
  )
  proof unreached_rates_stay(@model.value, state.small, reach, old state.counts, state.counts)
  state.now = first.due
  @sprint_update(edit state, reach, reach.events)
  @agenda.remove_first()

  spec turn = Turn { action: move.action, after: @state_in(state) }
  proof unfold is_step(@model.value, before.last(), turn)
  @journal = proof_only(before.after(turn))
  log.note(@model.value, move, before, @journal)
  true
}

// Updates the clocks of these events, which are all of those reached but one that has just fired.
inline fn Engine.sprint_update<n>(edit self, edit state: Sprint<n>, reach: Reach, events: u32) {
  spec counts = used(old state.counts, old @model.value)

  proved require state.fits(@model.value) and state.now.is_reachable()
  proved require is_fair(@clocks.invalid_rate, @model.value, counts)

  claim is_fair(@clocks.invalid_rate, @model.value, counts)
  claim @clocks.invalid_rate is not none or old @clocks.invalid_rate is none
  claim every event in 0..n {
    if has_bit32(events, event) {
      @has_updated((old state).clocks[event], state.clocks[event], event, counts, state.now)
    } else {
      identical(state.clocks[event], (old state).clocks[event])
    }
  }

  state.rate_updates += reach.events.count_ones()
  var left = events
  while left != 0 {
    invariant every other in 0..n { has_bit32(events, other) or not has_bit32(left, other) }
    invariant every other in 0..n {
      if has_bit32(events, other) and not has_bit32(left, other) {
        @has_updated((old state).clocks[other], state.clocks[other], other, counts, state.now)
      } else {
        identical(state.clocks[other], (old state).clocks[other])
      }
    }

    event = take_lowest(edit left)
    rate = @sprint_rate(state, event, reach)
    if rate != state.clocks[event].rate { state.clocks[event].set_rate(rate, state.now) }
  }
}

// The event's clock has gone on at its formula's rate, and there's a note if that's invalid.
spec fn Engine.has_updated(
  self,
  before: Clock,
  after: Clock,
  event: Int,
  counts: [Count],
  now: Instant,
) -> Bool {
  event < @model.rules.size
    and after.follows(before, @model.rate(event, counts), now)
    and (@clocks.invalid_rate is not none or is_rate(@model.value.value(event, counts)))
}

// Any note is true, though more rates may be still to check.
spec fn is_fair(note: InvalidRate?, model: Blueprint, counts: [Count]) -> Bool {
  note is not some(invalid) or invalid.is_true(model, counts)
}

inline fn Engine.sprint_rate<n>(edit self, state: Sprint<n>, event: Size, reach: Reach) -> F64 {
  proved require state.fits(@model.value)

  claim @has_worked_out(old @clocks.invalid_rate, event, used(state.counts, @model.value), result)

  law = state.small.laws[event] else return @checked_rate(state.counts, event, reach)
  proof unfold @model.formulas[event].value(used(state.counts, @model.value))
  law.k * F64(min(state.counts[law.a], state.counts[law.b]))
}

// The rate is the event's, and there's a true note if its formula's value was invalid.
spec fn Engine.has_worked_out(
  self,
  note: InvalidRate?,
  event: Int,
  counts: [Count],
  rate: F64,
) -> Bool {
  event < @model.rules.size
    and identical(rate, @model.rate(event, counts))
    and if note is none and not is_rate(@model.value.value(event, counts)) {
      @clocks.invalid_rate is some(invalid) and invalid.is_true(@model.value, counts)
    } else {
      identical(@clocks.invalid_rate, note)
    }
}

fn Engine.checked_rate(edit self, all: [Count; slots], event: Size, reach: Reach) -> F64 {
  claim @has_worked_out(old @clocks.invalid_rate, event, used(all, @model.value), result)

  counts = all[..@model.counters.size]
  if @clocks.try_rate(@model.value, counts, event) is some(rate) { return rate }

  // Several rates may be invalid. The one to report is the first that `advance` would come to.
  var changed = reach.counters
  while changed != 0 {
    invariant if old @clocks.invalid_rate is none {
      is_fair(@clocks.invalid_rate, @model.value, counts)
    } else {
      identical(@clocks.invalid_rate, old @clocks.invalid_rate)
    }

    for watcher in @model.watchers.of(take_lowest(edit changed)) {
      _ = @clocks.rate(@model.value, counts, watcher)
    }
  }

  @clocks.rate(@model.value, counts, event)
}

// Removes the lowest bit that's set, and returns its position.
inline fn take_lowest(edit bits: u32) -> Size {
  proved require bits != 0

  claim has_bit32(old bits, result)
  claim every k in 0..32 {
    has_bit32(bits, k) == (has_bit32(old bits, k) and k != result)
  }

  claim every k in 0..32 { k >= result or not has_bit32(old bits, k) }

  lowest = bits.trailing_zeros()
  bits &= bits - 1
  lowest
}
