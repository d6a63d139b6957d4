// A machine shop with ten machines and two mechanics. A machine that's been mended takes a fixed
// two hours to restart, and the mechanics are away from hour 16 to hour 32.

import nextevent { Delayed, Event, Interruption, Model, Simulation }
import random

fn machine_shop() -> Model {
  var shop = Model.new()
  shop.add_counter("working", 10)
  shop.add_counter("broken", 0)
  shop.add_counter("restarting", 0)
  shop.add_counter("mechanics", 2)

  shop.add_event(Event {
    name: "breakdown",
    rate: "0.06 * working",
    consumes: [("working", 1)],
    produces: [("broken", 1)],
  })

  shop.add_event(Event {
    name: "repair",
    rate: "0.5 * min(broken, mechanics)",
    consumes: [("broken", 1)],
    produces: [("restarting", 1)],
    delayed: [
      Delayed {
        name: "restart",
        after: 2.0,
        consumes: [("restarting", 1)],
        produces: [("working", 1)],
      },
    ],
  })

  shop.add_interruption(Interruption { name: "night", at: 16.0, changes: [:set("mechanics", 0)] })
  shop.add_interruption(Interruption { name: "day", at: 32.0, changes: [:set("mechanics", 2)] })
  shop
}

fn print_first_hours(shop: Model, seed: Int) {
  Console.print("The first 8 hours:")
  var run = Simulation.new(shop, random.new(seed))
  for happening in run.history(until: 8.0).happenings {
    what = match happening.cause {
      :fired(name) | :interrupted(name) => name
      :landed(name, fired_at) => "{name}, after the repair at {fired_at.to_fixed(2)}"
    }

    Console.print("{happening.time.to_fixed(2).pad_start(6)}  {what}")
  }
}

fn print_chart(shop: Model, seed: Int) {
  Console.print("The same run over two days (# working, + restarting, . broken):")
  var run = Simulation.new(shop, random.new(seed))
  for snapshot in run.snapshots(List.filled_by(13, i => F64(4 * i))) {
    [working, broken, restarting, mechanics] =
      snapshot.counts else panic("the shop has four counters")
    bar = "#".repeat(working) + "+".repeat(restarting) + ".".repeat(broken)
    note = if mechanics == 0 { "  no mechanics" } else { "" }
    Console.print("{snapshot.time.to_fixed(0).pad_start(6)}  {bar}{note}")
  }
}

fn print_days(shop: Model, seed: Int) {
  Console.print("Each day of it, summed up:")
  var run = Simulation.new(shop, random.new(seed))
  for i, day in run.summaries([24.0, 48.0]) {
    repairs = day.fired("repair") else panic("the shop has that event")
    working = day.counter("working") else panic("the shop has that counter")
    broken = day.counter("broken") else panic("the shop has that counter")
    machines = "{working.mean.to_fixed(2)} working on average, at most {broken.highest} broken"
    Console.print(" day {i + 1}  {repairs.with_noun("repair", "repairs")}, {machines}")
  }
}

fn main() {
  shop = machine_shop()
  print_first_hours(shop, seed: 1)
  Console.print("")
  print_chart(shop, seed: 1)
  Console.print("")
  print_days(shop, seed: 1)
}
