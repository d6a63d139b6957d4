import ./model { Event, Model }

// A ring of stations, each of which passes its items on to the next.
pub fn ring(stations: Size) -> Model {
  var ring = Model.new()
  for i in 0..stations { ring.add_counter("s{i}", 0) }
  for i in 0..stations {
    ring.add_event(Event {
      name: "pass {i}",
      rate: "s{i}",
      consumes: [("s{i}", 1)],
      produces: [("s{(i + 1) % stations}", 1)],
    })
  }

  ring
}
