import nextevent {
  Count, Delayed, Event, Figures, Interruption, Numbers, Simulation, Stopped, Summary,
}
import random
import sim
import ./helpers { decay, figures, forever, model_of, waits, yard }

fn spans(summaries: [Summary]) -> List<(F64, F64)> { summaries.map(it => (it.start, it.end)) }

test "each period starts where the last ended, and has five figures for each counter" {
  var run = Simulation.new(yard(), random.new(1))
  periods = run.summaries([4.0, 8.0])
  expect spans(periods) == [(0.0, 4.0), (4.0, 8.0)] and run.now == 8.0
  expect periods[0].counter("q") == figures(0, 3.5, 0, 6, 1.0)
  expect periods[1].counter("q") == figures(6, 3.0, 0, 6, 6.0)
  expect periods.map(it => it.is_finished) == [false, true]
  expect periods[0].counter("p") is none
  expect periods.map(it => it.interrupted("rush")) == [1, 1]
  expect periods.map(it => it.interrupted("clear")) == [1, 0]
  expect periods[1].interrupted("flood") is none
}

test "a period takes in what happens at its very end, and may have no length" {
  var run = Simulation.new(yard(), random.new(1))
  periods = run.summaries([1.0, 1.0, 3.0])
  expect spans(periods) == [(0.0, 1.0), (1.0, 1.0), (1.0, 3.0)]
  expect periods[0].counter("q") == figures(6, 2.0, 2, 6, 1.0)
  expect periods[1].counter("q") == figures(6, 6.0, 6, 6, 1.0)
  expect periods[2].counter("q") == figures(0, 6.0, 0, 6, 1.0)
  expect periods.map(it => it.interrupted("rush")) == [1, 0, 0]
  expect periods.map(it => it.interrupted("clear")) == [0, 0, 1]
}

test "after a warm-up, an end of infinity sums up the rest as far as the last happening" {
  var run = Simulation.new(yard(), random.new(1))
  _ = run.history(until: 2.0)
  periods = run.summaries([forever])
  expect spans(periods) == [(2.0, 6.0)] and periods[0].is_finished and run.now == 6.0
  expect periods[0].counter("q") == figures(6, 1.5, 0, 6, 2.0)
  expect periods[0].interrupted("rush") == 1 and periods[0].interrupted("clear") == 1
}

test "a period to infinity in which nothing happens ends at its start" {
  var run = Simulation.new(yard(), random.new(1))
  expect spans(run.summaries([forever, forever])) == [(0.0, 6.0), (6.0, 6.0)]
  expect spans(run.summaries([9.0, forever])) == [(6.0, 9.0), (9.0, 9.0)]
}

test "firings, landings and interruptions are kept apart, even under one name" {
  repair = Event {
    name: "repair",
    rate: "1",
    consumes: [("broken", 1)],
    delayed: [Delayed { name: "repair", after: 2.0, produces: [("working", 1)] }],
  }

  model = model_of([("broken", 2), ("working", 0)], [repair])
  var run = Simulation.new(model, Numbers.new([0.0, 0.5, 0.5]))
  period = run.summaries([2.5])[0]
  expect period.fired("repair") == 2 and period.landed("repair") == 1
  expect period.interrupted("repair") is none and not period.is_finished
  expect period.counter("working") == figures(1, 0.2, 0, 1, 2.0)
  expect period.counter("broken") is some(broken)
    and broken == figures(0, broken.mean, 0, 2, 0.0)
    and broken.mean.is_near(2.0.ln() / 2.5, 1e-15)
}

test "delayed effects that share a name are added up, and a name that never came up gives 0" {
  echo = Delayed { name: "echo", after: 1.0 }
  shout = Event { name: "shout", rate: "1", consumes: [("breath", 1)], delayed: [echo, echo] }
  hum = Event { name: "hum", rate: "0", delayed: [Delayed { name: "buzz", after: 1.0 }, echo] }
  var run = Simulation.new(model_of([("breath", 3)], [hum, shout]), random.new(1))
  period = run.summaries([forever])[0]
  expect ["shout", "hum", "echo"].map(name => period.fired(name)) == [3, 0, none]
  expect ["echo", "buzz", "hum"].map(name => period.landed(name)) == [6, 0, none]
}

test "a highest that lasts no time counts, and is exact where a float wouldn't be" {
  huge = 9007199254740993
  var model = model_of([("q", 0)], [])
  model.add_interruption(Interruption { name: "up", at: 1.0, changes: [:add("q", huge)] })
  model.add_interruption(Interruption { name: "down", at: 1.0, changes: [:set("q", 0)] })
  var run = Simulation.new(model, random.new(1))
  expect run.summaries([2.0])[0].counter("q") == figures(0, 0.0, 0, huge, 1.0)
}

test "a count doesn't dip between what a firing consumes and what it produces" {
  split = Event { name: "split", rate: "1", consumes: [("n", 1)], produces: [("n", 2)] }
  var run = Simulation.new(model_of([("n", 1)], [split]), Numbers.new([0.0, 0.9]))
  expect run.summaries([1.0])[0].counter("n") == figures(2, 2.0, 1, 2, 0.0)
}

test "the limit is for the whole call, and its failure has the periods that were completed" {
  var enough = Simulation.new(yard(), random.new(1)), short = copy enough
  periods = enough.summaries([2.0, 8.0], limit: 3)
  expect spans(periods) == [(0.0, 2.0), (2.0, 8.0)]
  expect periods[0].counter("q") == figures(6, 4.0, 2, 6, 1.0)
  expect short.summaries([2.0, 8.0], limit: 2) fails Stopped {
    error: :reached_limit(2),
    summaries,
    ..,
  } and summaries == periods[..1]
}

test "ends that are out of order are refused before anything happens" {
  var run = Simulation.new(yard(), random.new(1))
  first = each(4.0, forever)
  expect run.summaries([first, 2.0]) fails stopped
    and stopped == Stopped { error: :ends_out_of_order(first, 2.0) }
  expect run.now == 0.0 and run.count("q") == 2
}

test "an end that has passed or isn't a number is refused, and no ends give no summaries" {
  var run = Simulation.new(yard(), random.new(1))
  _ = run.step(until: 0.5)
  bad = each(0.4, -forever, F64.nan())
  expect run.summaries([bad]) fails Stopped { error: :invalid_time(_), .. }
  expect run.summaries([5.0, bad]) fails Stopped { error: :invalid_time(_), summaries: [], .. }
  expect run.summaries([]).is_empty()
  expect run.now == 0.5 and run.count("q") == 2
}

test "a run that's out of numbers hands over its completed periods, and can carry on" {
  var run = Simulation.new(decay(3), waits([3.0, 2.0]))
  expect run.summaries([1.5, 9.0]) fails Stopped { error: :out_of_random_numbers, summaries, .. }
    and spans(summaries) == [(0.0, 1.5)]

  run.source.extend([0.5, 0.5])
  expect spans(run.summaries([9.0])) == [(1.5, 9.0)] and run.count("atoms") == 0
}

test "a period whose last happening makes a rate invalid isn't completed" {
  var model = yard()
  model.add_event(Event { name: "rare", rate: "1e-9 / q" })
  var run = Simulation.new(model, random.new(1))
  expect run.summaries([2.0, 3.0]) fails Stopped { error: :invalid_rate("rare", _), summaries, .. }
    and spans(summaries) == [(0.0, 2.0)]
}

test "cutting a period in two changes neither the totals nor the lowest and highest" (seed: Int) {
  var model = yard()
  back = Delayed { name: "back", after: 0.5, produces: [("q", 1)] }
  model.add_event(Event { name: "go", rate: "q", consumes: [("q", 1)], delayed: [back] })
  var run = Simulation.new(model, random.new(seed)), uncut = copy run, told = copy run
  cut = sim.one_of([0.0, 2.5, 8.0] + told.history(until: 8.0).happenings.map(it => it.time))
  whole = uncut.summaries([8.0])
  parts = run.summaries([cut, 8.0])
  expect overall(parts) == overall(whole)
}

fn overall(periods: [Summary]) -> List<Int?> {
  qs = periods.filter_map(it => it.counter("q"))
  [
    periods.filter_map(it => it.fired("go")).sum(),
    periods.filter_map(it => it.landed("back")).sum(),
    periods.filter_map(it => it.interrupted("rush")).sum(),
    qs.map(it => Int(it.lowest)).min(),
    qs.map(it => Int(it.highest)).max(),
  ]
}

fn first_summary(counters: [(Str, Int)]) -> Summary {
  var run = Simulation.new(model_of(counters, []), random.new(1))
  run.summaries([1.0])[0]
}

test "summaries are compared by name" {
  herd = first_summary([("sick", 1), ("well", 99)])
  expect herd == first_summary([("well", 99), ("sick", 1)])
  expect herd != first_summary([("well", 1), ("sick", 99)])
  expect herd != first_summary([("sick", 1), ("well", 99), ("sold", 0)])
}

// Each of the first eight bits changes one thing that can be read from the summary.
fn summary_with(bits: Int) -> Summary {
  bit = List.filled_by(8, k => (bits >> k) & 1)
  delayed = [Delayed { name: "d{bit[0]}", after: 1.0 }].list()
  var model = model_of([("n", bit[1])], [Event { name: "e{bit[2]}", rate: "0", delayed }])
  model.add_measure("m", "{bit[3]}")
  model.add_interruption(Interruption { name: "v{bit[4]}", at: F64(9 * bit[5]) })
  var run = Simulation.new(model, random.new(1))
  run.summaries([F64(bit[6]), F64(2 + bit[7])])[1]
}

test "summaries that differ in any one way aren't equal" {
  expect summary_with(0) == summary_with(256)
  expect summary_with(0) != summary_with(1 << each(0..8))
}

fn first_summary_of(interruptions: [(Str, F64)]) -> Summary {
  var model = model_of([], [])
  for (name, at) in interruptions { model.add_interruption(Interruption { name, at }) }
  var run = Simulation.new(model, random.new(1))
  run.summaries([1.0])[0]
}

test "interruptions are compared by name, whether or not they happened in the period" {
  period = first_summary_of([("a", 1.0), ("b", 9.0)])
  expect period == first_summary_of([("b", 8.0), ("a", 0.5), ("a", 7.0)])
  other = each(
    first_summary_of([("a", 9.0), ("b", 9.0)]),
    first_summary_of([("b", 1.0), ("a", 9.0)]),
    first_summary_of([("a", 1.0), ("a", 1.0), ("b", 9.0)]),
    first_summary_of([("a", 1.0), ("b", 1.0), ("b", 9.0)]),
    first_summary_of([("a", 1.0), ("c", 9.0)]),
  )

  expect period != other and other != period
}

test "a value between two happenings that show the same time has no weight in the mean" {
  var model = model_of([("n", 0)], [Event { name: "go", rate: "1e12", consumes: [("n", 1)] }])
  model.add_interruption(Interruption { name: "come", at: 1e9, changes: [:add("n", 1)] })
  var run = Simulation.new(model, Numbers.new([0.5, 0.5]))
  period = run.summaries([2e9])[0]
  expect period.fired("go") == 1 and period.counter("n") == figures(0, 0.0, 0, 1, 1e9)
}
