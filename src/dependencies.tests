import ./helpers { ring }
import ./model { Event, Model }

fn Dependencies.after(edit self, model: Model, event: Size) -> List<Size> {
  span = @of_firing(model.blueprint.value, event)
  copy @events[span.start..span.end]
}

test "an exchange affects only the events that watch what it changed" {
  stations = ring(100)
  var known = Dependencies.new(stations.blueprint.value)
  for _ in 0..2 {
    expect known.after(stations, 7) == [7, 8] and known.after(stations, 99) == [0, 99]
  }
}

test "an event is listed once for two changes, and not at all for what's given back" {
  var pair = ring(2)
  pair.add_event(Event { name: "meet", rate: "s0 * s1" })
  pair.add_event(Event { name: "borrow", rate: "1", consumes: [("s1", 1)], produces: [("s1", 1)] })
  var known = Dependencies.new(pair.blueprint.value)
  expect known.after(pair, 0) == [0, 2, 1, 3]
  expect known.after(pair, 3).is_empty()
}

test "a long list is found again each time, and doesn't disturb those that are kept" {
  var crowd = ring(3)
  crowd.add_counter("hub", 0)
  for i in 0..50 {
    crowd.add_event(Event { name: "{i}", rate: "hub", produces: [("hub", 1)] })
  }

  var known = Dependencies.new(crowd.blueprint.value)
  for event in 3..53 {
    expect known.after(crowd, event) == List.filled_by(50, i => Size(i + 3))
    expect known.after(crowd, event % 2) == [event % 2, event % 2 + 1]
  }

  expect known.kept == 5
}
