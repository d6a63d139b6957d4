// The state of a run, and the step from one happening to the next.
//
// It knows nothing of the times that a caller pauses at, so those can't affect what happens.

part sprint

import ./agenda { Agenda, Booking }
import ./blueprint { Blueprint, Effect, Fixture, Span }
import ./clocks { Clocks, Entry, Firing }
import ./counts { Count, Exchange, turns, undo }
import ./dependencies { Dependencies }
import ./instant { Instant, earlier, end_of_time }
import ./ledger { Appointment, Job, Landing }
import ./method { Action, Move }
import ./prefetch { Prefetcher }
import ./random_source { RandomSource }
import ./recorder { Recorder }
import ./work { Lookahead, Uniform }

pub type RunError =
  | out_of_random_numbers
  | invalid_random_number(F64)
  | invalid_rate(Text, F64)
  | count_overflow(Text)
  | time_overflow
  | invalid_time(F64)
  | reached_limit(Int)

pub RunError is Shown {
  fn text(self) -> Text {
    match self {
      :out_of_random_numbers => "the random numbers have run out"
      :invalid_random_number(number) => "the random number {number} isn't at least 0 and below 1"
      :invalid_rate(event, rate) =>
        "the rate of {event} is {rate}, but must be finite and at least 0"
      :count_overflow(counter) => "the count of {counter} would be more than an Int holds"
      :time_overflow => "the next thing to happen is later than a float can say"
      :invalid_time(time) => "can't run to {time}, which isn't the present or a later time"
      :reached_limit(limit) => "more is due than the limit of {limit} allows"
    }
  }
}

pub type Engine {
  pub readonly model: Frozen<Blueprint>,
  pub readonly counts: List<Count>,

  // When the last thing happened.
  pub readonly now: Instant,
  pub readonly clocks: Clocks,
  pub readonly agenda: Agenda,
  dependencies: Dependencies,
  lookahead: Lookahead,
}
  // Each clock runs at its formula's rate, and nothing is overdue.
  tested claim @clocks.clocks.size == @model.rules.size
  tested claim every event, clock in @clocks.clocks { clock.rate == @model.rate(event, @counts) }
  tested claim @now.is_reachable() and @has_nothing_before(@now)

pub spec fn Engine.has_nothing_before(self, instant: Instant) -> Bool {
  (every clock in @clocks.clocks { not clock.due.is_before(instant) })
    and every entry in @agenda.ledger { entry is not some(it) or not it.due.is_before(instant) }
}

pub fn Engine.new<Source: RandomSource>(
  take model: Frozen<Blueprint>,
  edit source: Source,
) -> Engine fails RunError {
  claim if succeeds {
    result.now.time == 0.0 and identical(result.model, old model)
  }

  // Each interruption is booked once, for its own time, and nothing else is.
  claim if succeeds {
    ledger.is_opening(result.agenda.ledger, result.model.fixtures)
  }

  var lookahead = Lookahead.new()
  works = List.filled_by(model.rules.size, _ => lookahead.work(draw(edit source), source))

  counts = model.counters.map(counter => counter.initial)
  clocks = Clocks.new(model.value, counts, works)
  agenda = Agenda.new(model.fixtures)
  dependencies = Dependencies.new(model.value)
  engine = Engine {
    model,
    counts,
    now: Instant { time: 0.0 },
    clocks,
    agenda,
    dependencies,
    lookahead,
  }

  engine.check_rates()
  engine
}

pub fn Engine.is_finished(self) -> Bool {
  tested claim result
    == (@agenda.size() == 0
      and @clocks.invalid_rate is none
      and every clock in @clocks.clocks { clock.rate == 0.0 })

  @clocks.leader() is none and @agenda.size() == 0 and @clocks.invalid_rate is none
}

// When the next thing will happen, provided that the rates are valid.
pub fn Engine.next_due(self) -> Instant {
  tested claim @has_nothing_before(result) and not result.is_before(@now)
  claim if @is_finished() { result == end_of_time }

  @next_move()?.due else end_of_time
}

// If a job and an event are due together, the job goes first.
fn Engine.next_move(self) -> Move? {
  firing = @clocks.leader().map(leader => Move { due: leader.due, action: :fire(leader.event) })
  appointment = @agenda.first() else return firing
  if firing is some(move) and move.due.is_before(appointment.due) { return move }
  Move { due: appointment.due, action: :perform(appointment.job) }
}

pub fn Engine.check_rates(self) fails RunError {
  if @clocks.invalid_rate is some(invalid) {
    fail :invalid_rate(@model.event_names.key_at(invalid.event), invalid.value)
  }
}

// Makes the next thing happen. A call that fails leaves the engine as it was.
pub fn Engine.advance<Source: RandomSource>(edit self, edit source: Source) -> Action
    fails RunError {
  claim if fails { identical(self, old self) } else { identical(@now, (old self).next_due()) }

  claim identical(@model, old @model)
  claim if succeeds { @has_counts_after(result, old @counts) }
  tested claim if succeeds {
    match result {
      :fire(event) => @follows_firing(old self, event)
      :perform(job) => @follows_job(old self, job)
    }
  }

  @check_rates()
  move = @next_move() else panic("only an engine that isn't finished is advanced")
  @make(move, edit source)
  move.action
}

// Advances for as long as something is due by `until`, the rates are valid and the limit allows,
// and returns how many times that was. `log` is told each action and its time.
pub fn Engine.run<Source: RandomSource>(
  edit self,
  edit source: Source,
  until: F64,
  limit: Int,
  edit log: Recorder,
) -> Int fails RunError {
  var steps = 0, hurry_from = 0
  while steps < limit and @clocks.invalid_rate is none {
    // Nearly always, one thing is plainly first. Anything else takes a closer look.
    move = @next_move() else break
    if move.due.time > until { break }
    if steps >= hurry_from and limit - steps >= short_stretch {
      stretch = @hurry(edit source, until, limit - steps, edit log)
      steps += stretch
      hurry_from = steps + if stretch < short_stretch { 4 * short_stretch } else { 1 }
    } else {
      @make(move, edit source)
      log.note(@model.value, move.action, move.due.time)
      steps += 1
    }
  }

  steps
}

// Hurrying for fewer steps than this doesn't pay for getting ready. If that happens, as it does
// among many ties, the run takes single steps for a while.
const short_stretch = 4

inline fn Engine.hurry<Source: RandomSource>(
  edit self,
  edit source: Source,
  until: F64,
  limit: Int,
  edit log: Recorder,
) -> Int fails RunError {
  if @model.miniature is none { return @stride(edit source, until, limit, edit log) }

  idle = Clock.new(0.0)
  match @model.rules.size {
    0..=2 => @sprint([idle; 2], edit source, until, limit, edit log)
    3..=4 => @sprint([idle; 4], edit source, until, limit, edit log)
    else => @sprint([idle; miniature.max_events], edit source, until, limit, edit log)
  }
}

// It's like `run`, but stops at anything other than a firing or a queued landing that's plainly
// first.
simd fn Engine.stride<Source: RandomSource>(
  edit self,
  edit source: Source,
  until: F64,
  limit: Int,
  edit log: Recorder,
) -> Int fails RunError {
  var steps = 0, prefetcher = Prefetcher.new()
  while steps < limit and @clocks.invalid_rate is none {
    var coming: Size = 0
    leader = @clocks.leader() else Entry { due: end_of_time, event: 0 }
    queued_time = @agenda.queued_time()
    horizon = earlier(@agenda.other_time, until)
    if leader.due.time < earlier(queued_time, horizon) {
      @fire(leader.event, leader.due, edit source)
      log.note(@model.value, :fire(leader.event), leader.due.time)
      coming = @clocks.successor(leader.event)
    } else if queued_time < earlier(leader.due.time, horizon) {
      Booking { due, landing } = @agenda.first_queued()
      @land(landing.effect, due)
      @agenda.remove_queued()
      log.note(@model.value, :perform(:land(landing)), due.time)
      coming = @model.rules.size + @agenda.coming_effect()
    } else {
      break
    }

    if @model.rules.size >= prefetch.min_events {
      prefetcher.advance(coming, @model.value, @dependencies, @clocks)
    }

    steps += 1
  }

  steps
}

fn Engine.make<Source: RandomSource>(edit self, move: Move, edit source: Source) fails RunError {
  if not move.due.time.is_finite() { fail :time_overflow }

  match move.action {
    :fire(event) => @fire(event, move.due, edit source)
    :perform(job) => @perform(job, move.due)
  }
}

inline fn Engine.fire<Source: RandomSource>(
  edit self,
  event: Size,
  due: Instant,
  edit source: Source,
) fails RunError {
  rule = @model.rules[event]
  apply(rule.exchange, edit @counts, @model.value)
  number = draw(edit source) catch error {
    undo(rule.exchange.terms, edit @counts)
    fail error
  }

  firing = Firing { event, work: @lookahead.work(number, source) }
  affected = @dependencies.of_firing(@model.value, event)
  @now = due
  @clocks.update(
    @model.value,
    @counts,
    @dependencies.events[affected.start..affected.end],
    due,
    firing,
  )
  for effect in rule.effects.start..rule.effects.end {
    @agenda.add(due.after(@model.effects[effect].delay), Landing { effect, fired_at: due.time })
  }
}

// Does the agenda's first job.
fn Engine.perform(edit self, job: Job, due: Instant) fails RunError {
  match job {
    :land(landing) => @land(landing.effect, due)
    :interrupt(fixture) => @interrupt(fixture, due)
  }

  @agenda.remove_first()
}

inline fn Engine.land(edit self, effect: Size, due: Instant) fails RunError {
  apply(@model.effects[effect].exchange, edit @counts, @model.value)
  affected = @dependencies.of_landing(@model.value, effect)
  @now = due
  @clocks.update(@model.value, @counts, @dependencies.events[affected.start..affected.end], due)
}

fn Engine.interrupt(edit self, fixture: Size, due: Instant) fails RunError {
  exchange = @model.fixtures[fixture].exchange(@counts)
  apply(exchange, edit @counts, @model.value)
  affected = @dependencies.search(@model.value, exchange.terms)
  @now = due
  @clocks.update(@model.value, @counts, @dependencies.events[affected.start..affected.end], due)
}

inline fn apply(exchange: Exchange, edit counts: [Count], model: Blueprint) fails RunError {
  if exchange.apply(edit counts) is some(counter) {
    fail :count_overflow(model.counter_names.key_at(counter))
  }
}

inline fn draw<Source: RandomSource>(edit source: Source) -> Uniform fails RunError {
  number = source.next_number() else fail :out_of_random_numbers
  Uniform.of(number) else fail :invalid_random_number(number)
}

// A firing or a landing has changed the counts by just what its exchange consumes and produces.
pub spec fn Engine.has_counts_after(self, action: Action, before: [Count]) -> Bool {
  match action {
    :fire(event) =>
      @model.rules.get(event) is some(rule) and turns(rule.exchange.terms, before, @counts)
    :perform(:land(landing)) => @model.effects.get(landing.effect) is some(effect)
      and turns(effect.exchange.terms, before, @counts)
    :perform(:interrupt(_)) => true
  }
}

// The event had its inputs. Each of its delayed effects was booked once, and the agenda is
// otherwise as it was.
pub spec fn Engine.follows_firing(self, before: Engine, event: Size) -> Bool {
  rule = @model.rules.get(event) else return false
  rule.exchange.is_covered_by(before.counts)
    and ledger.books(before.agenda.ledger, @model.effects, rule.effects, @now, @agenda.ledger)
}

// The job was booked for this very instant, and that one booking is all that's gone.
pub spec fn Engine.follows_job(self, before: Engine, job: Job) -> Bool {
  ticket = before.agenda.first_ticket()
  ledger.is_first(before.agenda.ledger, ticket, @now, job)
    and ledger.strikes_off(before.agenda.ledger, ticket, @agenda.ledger)
}
