// There are only a few times, so that ties are common.
type Hour = Int where 0 <= it <= 3

fn numbered(event: Size) -> Job { :land(Landing { event, effect: 0, fired_at: 0.0 }) }

test "each job comes out once, by time and then in the order it was added" (hours: List<Hour>) {
  var agenda = Agenda.new()
  for number, hour in hours { agenda.add(Instant { time: F64(hour) }, numbered(number)) }

  for hour in 0..=3 {
    for number in 0..hours.size {
      if hours[number] != hour { continue }
      expect agenda.first()?.job == numbered(number)
      agenda.remove_first()
    }
  }

  expect agenda.size() == 0
}
