// Times two studies, each from declaring its model to holding its results. Build it with
// `stet build bench/studies.stet`, and run `tmp/studies region` or `tmp/studies shop`.
//
// It prints a digest of the results, so that two builds can be compared, and logs the time.

import nextevent { Delayed, Event, History, Interruption, Model, Simulation, Snapshot }
import random

const seed = 1

// A disease that spreads within each herd, and to it from four others.
fn region(herds: Int) -> Model {
  var model = Model.new(), rng = random.new(seed)
  for herd in 0..herds {
    sick = if herd < 5 { 1 } else { 0 }
    model.add_counter("healthy_{herd}", 200 - sick)
    model.add_counter("sick_{herd}", sick)
    model.add_counter("immune_{herd}", 0)
  }

  for herd in 0..herds {
    var others = List<Int>()
    while others.size < 4 {
      other = rng.below(herds)
      if other != herd { others.push_unique(other) }
    }

    (healthy, sick, immune) = ("healthy_{herd}", "sick_{herd}", "immune_{herd}")
    nearby = others.map(other => "sick_{other}").join(" + ")
    model.add_event(Event {
      name: "infection {herd}",
      rate: "{healthy} * (0.4 * {sick} + 0.01 * ({nearby})) / max(1, {healthy} + {sick} + {immune})",
      consumes: [(healthy, 1)],
      delayed: [Delayed { name: "onset {herd}", after: 3.0, produces: [(sick, 1)] }],
    })

    model.add_event(Event {
      name: "recovery {herd}",
      rate: "0.15 * {sick}",
      consumes: [(sick, 1)],
      produces: [(immune, 1)],
    })

    model.add_event(Event {
      name: "loss of immunity {herd}",
      rate: "0.01 * {immune}",
      consumes: [(immune, 1)],
      produces: [(healthy, 1)],
    })
  }

  model
}

// A shop like the demo's, whose mechanics are away for the last 8 hours of each day.
fn machine_shop(days: Int) -> Model {
  var shop = Model.new()
  shop.add_counter("working", 10)
  shop.add_counter("broken", 0)
  shop.add_counter("mechanics", 2)

  shop.add_event(Event {
    name: "breakdown",
    rate: "0.06 * working",
    consumes: [("working", 1)],
    produces: [("broken", 1)],
  })

  shop.add_event(Event {
    name: "repair",
    rate: "0.5 * min(broken, mechanics)",
    consumes: [("broken", 1)],
    delayed: [Delayed { name: "restart", after: 2.0, produces: [("working", 1)] }],
  })

  for day in 0..days {
    dawn = F64(24 * day)
    shop.add_interruption(Interruption {
      name: "night",
      at: dawn + 16.0,
      changes: [:set("mechanics", 0)],
    })

    shop.add_interruption(Interruption {
      name: "day",
      at: dawn + 24.0,
      changes: [:set("mechanics", 2)],
    })
  }

  shop
}

type Outcome = snapshots(List<Snapshot>) | history(History)

fn region_study(herds: Int) -> List<Outcome> {
  var run = Simulation.new(region(herds), random.stream(seed, 0))
  [:snapshots(run.snapshots(List.filled_by(100, day => F64(day + 1))))]
}

fn shop_study(runs: Int) -> List<Outcome> {
  shop = machine_shop(days: 30)
  midnights = List.filled_by(30, day => F64(24 * (day + 1)))
  List.filled_by(runs, i => {
    var run = Simulation.new(shop, random.stream(seed, i))
    if i % 10 == 9 {
      Outcome.history(run.history(until: 720.0))
    } else {
      Outcome.snapshots(run.snapshots(midnights))
    }
  })
}

// Depends on every bit of every time and count, and on every name.
fn digest(outcomes: [Outcome]) -> u64 {
  var hash: u64 = 0
  for outcome in outcomes {
    match outcome {
      :snapshots(snapshots) => for snapshot in snapshots {
        mix(edit hash, snapshot.time.bits())
        for count in snapshot.counts { mix(edit hash, u64(count)) }
      }
      :history(history) => for happening in history.happenings {
        mix(edit hash, happening.time.bits())
        if happening.cause is :landed(_, fired_at) { mix(edit hash, fired_at.bits()) }
        name = match happening.cause {
          :fired(name) | :landed(name, _) | :interrupted(name) => name
        }

        for byte in name.bytes { mix(edit hash, byte) }
      }
    }
  }

  hash
}

fn mix(edit hash: u64, value: u64) {
  hash = (hash.rotate_left(5) ^ value) *% 0x9e37_79b9_7f4a_7c15
}

fn main() -> u8 {
  start = Clock.monotonic()
  outcomes = match Env.args() {
    ["region"] => region_study(herds: 10_000)
    ["shop"] => shop_study(runs: 100_000)
    ["region", size] if size.to_int() is some(herds) and herds >= 5 => region_study(herds)
    ["shop", size] if size.to_int() is some(runs) and runs >= 0 => shop_study(runs)
    else => {
      Log.line("usage: studies region [HERDS] | shop [RUNS]")
      return 2
    }
  }

  Log.line("took {Clock.monotonic() - start}")
  Console.print("{digest(outcomes)}")
  0
}
