// There are only a few times, so that ties are common.
type Hour = Int where 0 <= it <= 3

fn numbered(effect: Size) -> Landing { Landing { effect, fired_at: 0.0 } }

test "each job comes out once, by time and then in the order it was added" (hours: List<Hour>) {
  var agenda = Agenda.new([])
  for number, hour in hours { agenda.add(Instant { time: F64(hour) }, numbered(number)) }

  for hour in 0..=3 {
    for number in 0..hours.size {
      if hours[number] != hour { continue }
      expect agenda.first()?.job == Job.land(numbered(number))
      agenda.remove_first()
    }
  }

  expect agenda.size() == 0
}

// A step books a landing after a delay, or else does the first job.
test "an agenda agrees with a plain list while time passes" (
  hours: List<Hour>,
  steps: List<Hour?>,
) {
  var agenda = Agenda.new(hours.map(it => Fixture { name: "", time: F64(it), adjustments: [] }))
  var plain = List.filled_by(hours.size, i => (F64(hours[i]), Job.interrupt(i))), now = 0.0
  for number, step in steps {
    if step is some(delay) {
      agenda.add(Instant { time: now + F64(delay) }, numbered(number))
      plain.push((now + F64(delay), :land(numbered(number))))
    } else if plain.find_min_by(it => it.0) is some(first) {
      (time, job) = plain.remove(first)
      expect agenda.first() == Appointment { due: Instant { time }, job }
      agenda.remove_first()
      now = time
    }

    expect agenda.size() == plain.size
  }
}
