// Sums up about five million happenings in a queue with three servers, and prints how long each
// takes. It fails if the figures disagree with queueing theory, if memory grows with the
// happenings, or if they cost more beside counters and measures that they leave alone.

import nextevent { Event, Model, Simulation, Summary }
import random
import unix { Process }

fn queue(bystanders: Int) -> Model {
  var model = Model.new()
  model.add_counter("q", 0)
  model.add_event(Event { name: "arrive", rate: "2.4", produces: [("q", 1)] })
  model.add_event(Event { name: "leave", rate: "min(q, 3)", consumes: [("q", 1)] })
  model.add_measure("busy", "min(q, 3)")
  for i in 0..bystanders {
    model.add_counter("idle_{i}", i)
    model.add_measure("twice {i}", "2 * idle_{i}")
  }

  model
}

fn check_theory(warm_up: Summary, period: Summary) {
  opening = warm_up.counter("q")?.last else panic("q is a counter")
  q = period.counter("q") else panic("q is a counter")
  busy = period.measure("busy") else panic("busy is a measure")
  arrivals = period.fired("arrive") else panic("arrive is an event")
  leavings = period.fired("leave") else panic("leave is an event")

  if not (q.mean / 4.989).is_near(1.0, 0.03) { panic("the mean queue is wrong") }
  if not (busy.mean / 2.4).is_near(1.0, 0.01) { panic("the mean of busy servers is wrong") }
  if not (F64(arrivals) / 2.4e6).is_near(1.0, 0.01) { panic("the number of arrivals is wrong") }
  if arrivals - leavings != q.last - opening { panic("a customer went missing") }
}

fn time_summaries(bystanders: Int) -> Duration {
  var run = Simulation.new(queue(bystanders), random.new(1))
  start = Clock.monotonic()
  periods = run.summaries([1000.0, 1_001_000.0])
  time = Clock.monotonic() - start
  check_theory(periods[0], periods[1])
  Console.print("beside {bystanders} counters and measures: {time.micros() / 4800} ns a happening")
  time
}

fn peak_memory() -> Int {
  :ok(_, _, bytes) = Process.resource_usage() else panic("a process can read its own usage")
  bytes
}

fn main() {
  before = peak_memory()
  alone = time_summaries(bystanders: 0)
  if peak_memory() - before > 4_800_000 { panic("each happening kept a byte or more") }

  // Looking at each bystander would be over a thousand times slower. The margin is for a busy
  // machine.
  if time_summaries(bystanders: 100_000) > alone * 20 { panic("bystanders slowed the happenings") }
}
