import nextevent { Count, Delayed, Event, Interruption, Model, Simulation, Snapshot, Stopped }
import random
import ./helpers { decay, model_of, waits }

test "snapshots come back in the order they were asked for" {
  var run = Simulation.new(decay(3), waits([3.0, 2.0, 1.0, 1.0]))
  times = [2.5, 0.0, 9.0, 1.5, 2.5]
  snapshots = run.snapshots(times)
  expect snapshots.map(it => it.time) == times
  expect snapshots.map(it => it.count("atoms")) == [1, 3, 0, 2, 1]
  expect snapshots.map(it => it.is_finished) == [false, false, true, false, false]
  expect snapshots[0].counts == [1] and snapshots[0].count("ions") is none and run.now == 9.0
}

test "no times means no snapshots, and infinity means the end" {
  var run = Simulation.new(decay(3), random.new(1))
  expect run.snapshots([]).is_empty() and run.count("atoms") == 3
  expect run.snapshots([F64.infinity()])[0].counts == [0]
}

test "a snapshot includes what happens at its very time" {
  var model = model_of([("n", 0)], [])
  model.add_interruption(Interruption { name: "gift", at: 2.0, changes: [:add("n", 1)] })
  var run = Simulation.new(model, random.new(1))
  expect run.snapshots([2.0.nextafter(0.0), 2.0]).map(it => it.counts) == [[0], [1]]
}

test "a time that has passed or isn't a number is refused before anything runs" {
  var run = Simulation.new(decay(3), waits([3.0, 2.0, 1.0, 1.0]))
  _ = run.step(until: 0.5)
  bad = each(0.4, F64.nan())
  expect run.snapshots([5.0, bad, 7.0]) fails Stopped { error: :invalid_time(_), .. }
  expect run.count("atoms") == 3 and run.now == 0.5
}

test "snapshots stop at their limit, and hand over those that were taken" {
  var run = Simulation.new(decay(3), waits([3.0, 2.0, 1.0, 1.0]))
  _ = run.snapshots([9.0, 2.5, 1.5], limit: 2) catch stopped {
    expect stopped.error == :reached_limit(2)
    expect stopped.snapshots.map(it => (it.time, it.counts[0])) == [(1.5, 2), (2.5, 1)]
    return
  }

  panic("three atoms take three steps")
}

// Each visitor is an event of its own. Runs have a loop for up to 2 events, 4, 8 and more.
fn herd(visitors: Int) -> Model {
  wean = Delayed { name: "wean", after: 1.5, produces: [("cows", 1)] }
  var model = model_of(
    [("cows", 10)],
    [
      Event { name: "calve", rate: "0.3 * cows", delayed: [wean] },
      Event { name: "die", rate: "0.01 * cows ^ 2", consumes: [("cows", 1)] },
    ],
  )

  for i in 0..visitors {
    model.add_event(Event { name: "visit {i}", rate: "0.01 * cows" })
  }

  model.add_interruption(Interruption {
    name: "sale",
    at: 4.0,
    changes: [:remove_up_to("cows", 6)],
  })

  model
}

test "taking snapshots never alters the history, down to the last bit" (
  seed: Int,
  ticks: List<u8>,
) {
  model = herd(visitors: each(0, 2, 6, 20))
  var plain = Simulation.new(model, random.new(seed))
  whole = plain.history(until: 16.0).happenings

  var watched = Simulation.new(model, random.new(seed))
  times = ticks.map(tick => F64(tick) / 32.0)
  for snapshot in watched.snapshots(times) {
    var replay = Simulation.new(model, random.new(seed))
    _ = replay.history(limit: whole.count(it => it.time <= snapshot.time))
    expect snapshot.count("cows") == replay.count("cows")
  }

  later = whole.filter(it => it.time > watched.now)
  expect watched.history(until: 16.0).happenings == later
  expect watched.source.next() == plain.source.next()
}

fn first_snapshot(counters: [(Str, Int)]) -> Snapshot {
  var run = Simulation.new(model_of(counters, []), random.new(1))
  run.snapshots([0.0])[0]
}

test "a snapshot with 1 sick and 99 well isn't equal to one with 1 well and 99 sick" {
  expect first_snapshot([("sick", 1), ("well", 99)]) != first_snapshot([("well", 1), ("sick", 99)])
}

fn every_small_snapshot() -> List<Snapshot> {
  var all = List<Snapshot>()
  for (x, y) in [("a", "b"), ("b", "a"), ("a", "c")] {
    for bits in 0..8 {
      var model = model_of([(x, bits & 1), (y, (bits >> 1) & 1)], [])
      if bits >= 4 {
        model.add_interruption(Interruption { name: "bell", at: 9.0 })
      }

      var run = Simulation.new(model, random.new(1))
      all.append(run.snapshots([0.0, 1.0]))
    }
  }

  all
}

fn readings(it: Snapshot) -> (F64, Bool, List<Count>, List<Count?>) {
  (it.time, it.is_finished, it.counts, ["a", "b", "c"].map(name => it.count(name)))
}

test "two snapshots are equal just when nothing that can be read from them differs" {
  all = every_small_snapshot()
  for one in every_small_snapshot() {
    for other in all { expect (one == other) == (readings(one) == readings(other)) }
  }
}
