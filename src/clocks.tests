import ./model { Event, Model }

// A ring of stations, each of which passes its items on to the next.
fn ring(stations: Size) -> Model {
  var ring = Model.new()
  for i in 0..stations { ring.add_counter("s{i}", 0) }
  for i in 0..stations {
    ring.add_event(Event {
      name: "pass {i}",
      rate: "s{i}",
      consumes: [("s{i}", 1)],
      produces: [("s{(i + 1) % stations}", 1)],
    })
  }

  ring
}

fn started(model: Model, counts: [Count]) -> Clocks {
  Clocks.new(model.blueprint.value, counts, List.filled(model.blueprint.rules.size, 1.0))
}

fn Clocks.running(self) -> Int { @clocks.count(it => it.rate > 0.0) }

const now = Instant { time: 0.0 }

test "only the events that have their inputs run, and the fastest leads" {
  clocks = started(ring(4), [0, 2, 5, 0])
  expect clocks.running() == 2 and clocks.leader()?.event == 2
}

test "an exchange updates only the events that watch what it changed" {
  stations = ring(100)
  var counts = List.filled(100, Count(0))
  counts[7] = 1
  var clocks = started(stations, counts)

  stations.blueprint.rules[7].exchange.apply(edit counts)
  clocks.update_after(stations.blueprint.value, counts, stations.blueprint.rules[7].exchange, now)
  expect clocks.rate_updates == 100 + 2
  expect clocks.running() == 1 and clocks.leader()?.event == 8
}

test "an event is updated once for two changes, and not at all for what's given back" {
  var pair = ring(2)
  pair.add_event(Event { name: "meet", rate: "s0 * s1" })
  var clocks = started(pair, [1, 1])

  clocks.update_after(pair.blueprint.value, [0, 2], pair.blueprint.rules[0].exchange, now)
  expect clocks.rate_updates == 3 + 3

  given_back = Exchange { terms: [Term { counter: 1, consumed: 1, produced: 1 }] }
  clocks.update_after(pair.blueprint.value, [0, 2], given_back, now)
  expect clocks.rate_updates == 3 + 3
}

test "an invalid rate is recorded, unless the event lacks its inputs" {
  var single = ring(1)
  single.add_event(Event { name: "odd", rate: "-2 / s0", consumes: [("s0", 1)] })
  expect started(single, [0]).invalid_rate is none
  expect started(single, [1]).invalid_rate == InvalidRate { event: 1, value: -2.0 }
}
