import ./helpers { ring }
import ./model { Event, Model }

fn started(model: Model, counts: [Count]) -> Clocks {
  Clocks.new(model.blueprint.value, counts, List.filled(model.blueprint.rules.size, 1.0))
}

fn Clocks.running(self) -> Int { @clocks.count(it => it.rate > 0.0) }

const now = Instant { time: 0.0 }

test "only the events that have their inputs run, and the fastest leads" {
  clocks = started(ring(4), [0, 2, 5, 0])
  expect clocks.running() == 2 and clocks.leader()?.event == 2
}

test "only the events that are listed are updated" {
  stations = ring(100)
  var counts = List.filled(100, Count(0))
  counts[7] = 1
  var clocks = started(stations, counts)

  (counts[7], counts[8], counts[9]) = (0, 1, 5)
  clocks.update(stations.blueprint.value, counts, [7, 8], now)
  expect clocks.rate_updates == 100 + 2
  expect clocks.running() == 1 and clocks.leader()?.event == 8
}

test "an event that has fired gets its new work, whether or not its rate is updated" {
  pair = ring(2)
  var clocks = started(pair, [2, 1])
  events = List.filled(each(0, 1), Size(0))
  clocks.update(pair.blueprint.value, [2, 1], events, now, Firing { event: 0, work: 0.5 })
  expect clocks.leader() == Entry { due: Instant { time: 0.25 }, event: 0 }
}

test "an invalid rate is recorded, unless the event lacks its inputs" {
  var single = ring(1)
  single.add_event(Event { name: "odd", rate: "-2 / s0", consumes: [("s0", 1)] })
  expect started(single, [0]).invalid_rate is none
  expect started(single, [1]).invalid_rate == InvalidRate { event: 1, value: -2.0 }
}
