test "a race with no events has no leader" { expect Race.new(0).leader() is none }

// There are only a few times, so that ties are common.
type Hour = Int where 0 <= it <= 3

test "the leader is the first of the events that are due earliest" (changes: List<(u8, Hour?)>) {
  size = each(1, 2, 3, 7, 8, 13)
  var race = Race.new(size), hours = List.filled(size, F64.infinity())
  for (pick, hour) in changes {
    event = Int(pick) % size
    hours[event] = hour.map(it => F64(it)) else F64.infinity()
    race.set(event, Instant { time: hours[event] })

    first = hours.find_min_by(it => it) else panic("there's at least one event")
    expect race.leader() == Entry { due: Instant { time: hours[first] }, event: first }
  }
}

test "the part of a time that a float rounds away can decide the race" {
  late = Instant { time: 1e9 }
  var race = Race.new(2)
  race.set(0, late.after(2e-12))
  race.set(1, late.after(1e-12))
  expect race.leader()?.event == 1
}
