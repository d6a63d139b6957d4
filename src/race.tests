import random
import ./instant { Instant }

// A clock with no work left is due at once, unless it's stopped.
fn due_at(due: Instant?) -> Clock {
  require due is not some(now) or now.is_rounded()

  var clock = Clock.new(0.0)
  if due is some(now) { clock.set_rate(1.0, now) }
  clock
}

test "a race with no events has no leader" { expect Race.new([]).leader() is none }

// There are only a few times, so that ties are common. Some differ only in the bits that a key
// leaves out, and some only in the part that a float rounds away.
type Pick = Int where 0 <= it <= 2

fn instant(hour: Pick, ulps: Pick, rest: Pick) -> Instant {
  if hour == 0 { return Instant { time: [0.0, -0.0, F64.infinity()][ulps] } }
  Instant { time: (F64(hour) + F64(ulps) * F64(hour) * F64.epsilon()), rest: F64(rest) * 1e-20 }
}

test "the leader is the first of the events that are due earliest" (
  changes: List<(u8, (Pick, Pick, Pick)?)>,
) {
  size = each(1, 2, 3, 7, 8, 13, 16, 17, 40)
  var clocks = List.filled(size, due_at(none)), race = Race.new(clocks)
  for (pick, change) in changes {
    event = Int(pick) % size
    clocks[event] = due_at(change.map(it => instant(it.0, it.1, it.2)))
    race.update(event, clocks)

    var entries = List<(F64, F64, Int)>()
    for other, clock in clocks {
      if clock.rate > 0.0 { entries.push((clock.due.time.abs(), clock.due.rest, other)) }
    }

    expect race.leader() == entries.min().map(it => it.2)
    if race.leader() is some(leader) {
      expect race.runner_up(leader, clocks) == entries.sorted().get(1).map(it => it.2)
    }
  }
}

test "the part of a time that a float rounds away can decide the race" {
  late = Instant { time: 1e9 }
  var clocks = [due_at(none); 2], race = Race.new(clocks)
  clocks[0] = due_at(late.after(2e-12))
  race.update(0, clocks)
  clocks[1] = due_at(late.after(1e-12))
  race.update(1, clocks)
  expect race.leader() == 1
}

test "a race with several rounds follows its clocks" (seed: Int) {
  size = each(256, 257, 300)
  var rng = random.new(seed), clocks = List.filled(size, due_at(none)), race = Race.new(clocks)
  for _ in 0..200 {
    event = if rng.chance(0.3) { race.leader() else 0 } else { rng.below(size) }
    due = instant(rng.below(3), rng.below(3), rng.below(3)).after(F64(rng.below(4)))
    clocks[event] = due_at(if due.time.is_finite() and rng.chance(0.8) { some(due) } else { none })
    if rng.chance(0.1) { race.update_all(clocks) } else { race.update(event, clocks) }
    first = clocks.find_min_by(it => if it.rate > 0.0 {
      (it.due.time, it.due.rest)
    } else {
      (F64.infinity(), 0.0)
    })

    expect race.leader() == if clocks.any(it => it.rate > 0.0) { first } else { none }
  }
}
