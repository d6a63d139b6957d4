// Runs a system by each of the package's calls, and compares the answers with the simulator's.

import nextevent { Figures, Happening, RandomSource, RunError, Simulation, Snapshot, Step, Summary }
import sim
import ./simulator { PlainRun }
import ./system { System }

// Failures are compared as text, since they can hold a NaN.
pub fn compare<Source: RandomSource + Copy>(system: System, source: Source, steps: Int) {
  compare_steps(system, source, steps)
  compare_history(system, source, steps)
  compare_mixed_calls(system, source, steps)
  compare_summaries(system, source, steps)
}

fn compare_steps<Source: RandomSource + Copy>(system: System, source: Source, steps: Int) {
  var plain = PlainRun<Source>.new(system, source)
  var run = Simulation.new(system.model(), source) catch error {
    expect plain.failure is some(failure) and "{error}" == "{failure}"
    return
  }

  for _ in 0..steps {
    expect run.rate_updates() == plain.rate_updates and run.short_landings() == plain.short_landings
    expect run.is_finished() == plain.is_finished()
    expected = if plain.failure is none { plain.step() } else { none }
    step = run.step() catch error {
      expect expected is none and plain.failure is some(failure) and "{error}" == "{failure}"
      expect coming_number(run.source) == coming_number(plain.source)
      return
    }

    happening = expected else {
      expect step == :nothing_left and plain.failure is none
      return
    }

    expect step == :happened(happening)
    for counter, count in plain.counts { expect run.count("c{counter}") == count }
  }

  expect run.source.next_number() == plain.source.next_number()
}

// A plain run, and what it has done. `states` and `sources` have an item for its start, and then
// one for each happening.
data Recording<Source: RandomSource> {
  plain: PlainRun<Source>,
  happenings: List<Happening>,
  states: List<List<Int>>,
  sources: List<Source>,
}

// Returns none if the system can't start.
fn record<Source: RandomSource + Copy>(
  system: System,
  source: Source,
  limit: Int,
) -> Recording<Source>? {
  var plain = PlainRun<Source>.new(system, source), happenings = List<Happening>()
  if plain.failure is not none { return none }

  var states = [copy plain.counts].list(), sources = [copy plain.source].list()
  while happenings.size < limit and plain.failure is none and plain.step() is some(happening) {
    happenings.push(happening)
    states.push(plain.counts)
    sources.push(plain.source)
  }

  Recording { plain, happenings, states, sources }
}

// The run has had the first `done` happenings. Its history has the rest, and ends in the same way.
fn Recording.check_rest(self, edit run: Simulation<Source>, done: Int, limit: Int) {
  rest = run.history(limit: limit).happenings catch stopped {
    expect @plain.failure is some(failure) and "{stopped.error}" == "{failure}"
    stopped.happenings
  }

  expect rest == @happenings[done..] and run.rate_updates() == @plain.rate_updates
  expect run.short_landings() == @plain.short_landings
}

fn Recording.check_snapshots(self, snapshots: [Snapshot]) {
  for snapshot in snapshots {
    due = @happenings.count(it => it.time <= snapshot.time)
    expect snapshot.counts.map(it => Int(it)) == @states[due]
  }
}

// Histories and snapshots take a quicker path than single steps do.
fn compare_history<Source: RandomSource + Copy>(system: System, source: Source, limit: Int) {
  recording = record(system, source, limit) else return
  expected = recording.happenings
  var run = Simulation.new(system.model(), source), watched = copy run
  recording.check_rest(edit run, done: 0, limit: limit)
  expect run.now == (expected.last()?.time else 0.0)

  // More may be due at the last time, so that one is left out.
  times = expected.map(it => it.time).filter(time => time < run.now and Sim.below(8) == 0)
  recording.check_snapshots(watched.snapshots(times))
}

// However a run is cut up by snapshots, pauses and limits, it takes the same random numbers, and
// has the same history.
fn compare_mixed_calls<Source: RandomSource + Copy>(system: System, source: Source, limit: Int) {
  recording = record(system, source, limit) else return
  expected = recording.happenings

  // More may be due at the last time, or the run may fail there, so the calls stop short of it.
  end = expected.last()?.time else return
  var run = Simulation.new(system.model(), source), done = 0
  for _ in 0..12 {
    next = expected[min(done + Sim.below(12), expected.size - 1)].time
    time = sim.one_of([next, max(run.now, next.nextafter(0.0)), run.now + (next - run.now) / 2.0])
    if time >= end { break }
    due = expected.count(it => it.time <= time)
    match Sim.below(3) {
      0 => {
        recording.check_snapshots(run.snapshots([time, run.now]))
        done = due
      }
      1 => {
        most = Sim.below(12)
        stop = min(due, done + most)
        expect run.history(until: time, limit: most).happenings == expected[done..stop]
        done = stop
      }
      else => {
        expect run.step(until: time)
          == if due > done { Step.happened(expected[done]) } else { Step.reached_time }
        done = min(due, done + 1)
      }
    }

    expect coming_number(run.source) == coming_number(recording.sources[done])
  }

  recording.check_rest(edit run, done, limit: expected.size - done)
}

fn coming_number<Source: RandomSource + Copy>(source: Source) -> F64? {
  var ahead = copy source
  ahead.next_number()
}

// Summaries tell of the plain run's happenings and counts, and leave the rest of its history as it
// is.
fn compare_summaries<Source: RandomSource + Copy>(system: System, source: Source, limit: Int) {
  recording = record(system, source, limit) else return
  expected = recording.happenings
  is_over = recording.plain.is_finished()
  ends = any_ends(expected, is_over)
  var run = Simulation.new(system.model(), source), failure: RunError? = none
  summaries = run.summaries(ends) catch stopped {
    failure = stopped.error
    stopped.summaries
  }

  var start = 0.0, done = 0, completed = 0, fault: RunError? = none
  for end in ends {
    due = expected.count(it => it.time <= end)
    times = [start] + expected[done..due].map(it => it.time)
    states = recording.states[done..due + 1]
    if first_fault(system, states) is some((at, measure)) {
      fault = :invalid_measure("m{measure}", times[at])
      start = times[at]
      done += at
      break
    }

    summary = summaries[completed]
    expect summary.start == start
      and summary.end == if end.is_finite() { end } else { times[due - done] }
    expect summary.is_finished == (is_over and due == expected.size)
    check_figures(system, summary, states, times)
    check_totals(system, summary, expected[done..due])
    start = summary.end
    done = due
    completed += 1
  }

  expect failure == fault and summaries.size == completed and run.now == start
  recording.check_rest(edit run, done, limit: expected.size - done)
}

// Ends at, just before and well before some happenings. They stop short of the last time, unless
// it's known that nothing comes after it.
fn any_ends(happenings: [Happening], is_over: Bool) -> List<F64> {
  times = [0.0] + happenings.map(it => it.time)
  ends = List.filled_by(Sim.below(6), _ => {
    time = sim.one_of(times)
    sim.one_of([time, time, time.nextafter(0.0), 0.7 * time, 2.0 * time, F64.infinity()])
  })

  ends.filter(end => is_over or end < times[times.size - 1]).sorted_by(end => end)
}

// The first state in which a measure isn't finite, and the first such measure.
fn first_fault(system: System, states: [List<Int>]) -> (Int, Int)? {
  for at, counts in states {
    if system.measures.find_where(law => not law.value(counts).is_finite()) is some(i) {
      return (at, i)
    }
  }

  none
}

// Each state began at the time with the same position.
fn check_figures(system: System, summary: Summary, states: [List<Int>], times: [F64]) {
  for i in 0..system.initial.size {
    it = summary.counter("c{i}") else panic("each counter has figures")
    as_floats = Figures {
      last: F64(it.last),
      mean: it.mean,
      lowest: F64(it.lowest),
      highest: F64(it.highest),
      highest_at: it.highest_at,
    }

    check_series(as_floats, states.map(counts => F64(counts[i])), times, summary.end)
  }

  for i, law in system.measures {
    it = summary.measure("m{i}") else panic("each measure has figures")
    check_series(it, states.map(counts => law.value(counts)), times, summary.end)
  }
}

fn check_series(it: Figures<F64>, values: [F64], times: [F64], end: F64) {
  expect it.last == values.last()
  expect values.has(it.lowest) and values.all(value => it.lowest <= value <= it.highest)
  expect values.find(it.highest) is some(at) and it.highest_at == times[at]

  var area = 0.0
  for i, value in values {
    area += value * (((times.get(i + 1) else end) - times[i]) / (end - times[0]))
  }

  mean = if end == times[0] { it.last } else { area }

  // The second term allows for values so small that each product loses most of its digits.
  expect it.mean.is_near(mean, 1e-13 * max(-it.lowest, it.highest) + 1e-320)
  expect it.lowest <= it.mean <= it.highest
}

fn check_totals(system: System, summary: Summary, happenings: [Happening]) {
  var totals = Map<Text, Int>()
  for happening in happenings {
    match happening.cause {
      :fired(name) | :landed(name, _) | :interrupted(name) => totals.increment(name)
    }
  }

  for i, reaction in system.reactions {
    expect summary.fired("e{i}") == (totals.get("e{i}") else 0)
    for j in 0..reaction.delayed.size {
      expect summary.landed("d{i}.{j}") == (totals.get("d{i}.{j}") else 0)
    }
  }

  for i in 0..system.visits.size {
    expect summary.interrupted("v{i}") == (totals.get("v{i}") else 0)
  }
}
