// The state of a run, and the step from one happening to the next.
//
// It knows nothing of the times that a caller pauses at, so those can't affect what happens.

import ./agenda { Agenda, Job, Landing }
import ./clock { Uniform }
import ./clocks { Clocks }
import ./counts { Count, Exchange }
import ./instant { Instant, end_of_time }
import ./model { Model }
import ./random_source { RandomSource }

pub type RunError =
  | out_of_random_numbers
  | invalid_random_number(F64)
  | invalid_rate(Text, F64)
  | count_overflow(Text)
  | time_overflow
  | invalid_time(F64)
  | reached_limit(Int)

pub RunError is Shown {
  fn text(self) -> Text {
    match self {
      :out_of_random_numbers => "the random numbers have run out"
      :invalid_random_number(number) => "the random number {number} isn't at least 0 and below 1"
      :invalid_rate(event, rate) =>
        "the rate of {event} is {rate}, but must be finite and at least 0"
      :count_overflow(counter) => "the count of {counter} would be more than an Int holds"
      :time_overflow => "the next thing to happen is later than a float can say"
      :invalid_time(time) => "can't run to {time}, which isn't the present or a later time"
      :reached_limit(limit) => "more is due than the limit of {limit} allows"
    }
  }
}

// What a step did. It has positions in the model, so that a run needn't copy names that nobody
// reads.
pub type Action = fire(Size) | perform(Job)

data Move { due: Instant, action: Action }

pub type Engine {
  pub readonly model: Model,
  pub readonly counts: List<Count>,

  // When the last thing happened.
  pub readonly now: Instant,
  pub readonly clocks: Clocks,
  agenda: Agenda,
}

pub fn Engine.new<Source: RandomSource>(take model: Model, edit source: Source) -> Engine
    fails RunError {
  var random_numbers = List<Uniform>()
  for _ in model.rules { random_numbers.push(draw(edit source)) }

  counts = model.counters.map(counter => counter.initial)
  clocks = Clocks.new(model, counts, random_numbers)
  var agenda = Agenda.new()
  for position, fixture in model.fixtures {
    agenda.add(Instant { time: fixture.time }, :interrupt(position))
  }

  engine = Engine { model, counts, now: Instant { time: 0.0 }, clocks, agenda }
  engine.check_rates()
  engine
}

pub fn Engine.is_finished(self) -> Bool {
  @clocks.running == 0 and @agenda.size() == 0 and @clocks.invalid_rate is none
}

// When the next thing will happen. While a rate is invalid, there's no telling.
pub fn Engine.next_due(self) -> Instant fails RunError {
  @check_rates()
  @next_move()?.due else end_of_time
}

// If a job and an event are due together, the job goes first.
fn Engine.next_move(self) -> Move? {
  firing = @clocks.leader().map(leader => Move { due: leader.due, action: :fire(leader.event) })
  appointment = @agenda.first() else return firing
  if firing is some(move) and move.due.is_before(appointment.due) { return move }
  Move { due: appointment.due, action: :perform(appointment.job) }
}

fn Engine.check_rates(self) fails RunError {
  if @clocks.invalid_rate is some(invalid) {
    fail :invalid_rate(@model.rules[invalid.event].name, invalid.value)
  }
}

// Makes the next thing happen. A call that fails leaves the engine as it was.
pub fn Engine.advance<Source: RandomSource>(edit self, edit source: Source) -> Action
    fails RunError {
  @check_rates()
  move = @next_move() else panic("only an engine that isn't finished is advanced")
  if not move.due.time.is_finite() { fail :time_overflow }

  match move.action {
    :fire(event) => @fire(event, move.due, edit source)
    :perform(job) => @perform(job, move.due)
  }

  move.action
}

fn Engine.fire<Source: RandomSource>(edit self, event: Size, due: Instant, edit source: Source)
    fails RunError {
  rule = @model.rules[event]
  @check_room(rule.exchange)
  random_number = draw(edit source)

  @now = due
  rule.exchange.apply(edit @counts)
  @clocks.restart(event, random_number, due)
  @clocks.update_after(@model, @counts, rule.exchange, due)
  for position, effect in rule.effects {
    @agenda.add(
      due.after(effect.delay),
      :land(Landing { event, effect: position, fired_at: due.time }),
    )
  }
}

// Does the agenda's first job.
fn Engine.perform(edit self, job: Job, due: Instant) fails RunError {
  exchange = match job {
    :land(landing) => @model.rules[landing.event].effects[landing.effect].exchange
    :interrupt(fixture) => @model.fixtures[fixture].exchange(@counts)
  }

  @check_room(exchange)

  @now = due
  exchange.apply(edit @counts)
  @agenda.remove_first()
  @clocks.update_after(@model, @counts, exchange, due)
}

fn Engine.check_room(self, exchange: Exchange) fails RunError {
  if exchange.find_overflow(@counts) is some(counter) {
    fail :count_overflow(@model.counters[counter].name)
  }
}

fn draw<Source: RandomSource>(edit source: Source) -> Uniform fails RunError {
  number = source.next_number() else fail :out_of_random_numbers
  Uniform.of(number) else fail :invalid_random_number(number)
}
