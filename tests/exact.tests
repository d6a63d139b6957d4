// Checks that tuning changes no answer, by comparing the package with a plain simulator that rounds
// just as it does. The two have to agree on every bit of every time, on every failure, and on how
// many rates are worked out. The simulator and the comparisons are in tests/exact/.

import nextevent { Numbers }
import random
import sim
import ./exact/comparisons { compare }
import ./exact/generators { any_system }
import ./exact/system { Later, Law, Reaction, System, Visit, of, scaled }

test "the machine shop runs just as it does in the plain simulator" (seed: Int) {
  (working, broken, mechanics) = (0, 1, 2)
  breakdown = Reaction {
    law: scaled(0.06, :count(working)),
    consumes: [(working, 1)],
    produces: [(broken, 1)],
  }

  repair = Reaction {
    law: scaled(0.5, of("min", :count(broken), :count(mechanics))),
    consumes: [(broken, 1)],
    delayed: [Later { after: 2.0, produces: [(working, 1)] }],
  }

  visits = List.filled_by(20, i => Visit {
    at: F64(24 * (i / 2) + 16 + 8 * (i % 2)),
    changes: [(:set, mechanics, 2 * (i % 2))],
  })

  shop = System { initial: [10, 0, 2], reactions: [breakdown, repair], visits }
  compare(shop, random.new(seed), steps: 300)
}

test "a region of herds runs just as it does in the plain simulator" {
  herds = 40
  var region = System { initial: [], reactions: [] }, rng = random.new(1)
  for herd in 0..herds {
    (healthy, sick, immune) = (3 * herd, 3 * herd + 1, 3 * herd + 2)
    region.initial.extend([20, Int(herd < 5), 0])
    var nearby = Law.count(3 * rng.below(herds) + 1)
    for _ in 1..4 { nearby = of("+", nearby, :count(3 * rng.below(herds) + 1)) }
    pressure = of("+", scaled(0.4, :count(sick)), scaled(0.1, nearby))
    all = of("+", of("+", :count(healthy), :count(sick)), :count(immune))
    region.reactions.extend([
      Reaction {
        law: of("/", of("*", :count(healthy), pressure), of("max", :number(1.0), all)),
        consumes: [(healthy, 1)],
        delayed: [Later { after: 3.0, produces: [(sick, 1)] }],
      },
      Reaction { law: scaled(0.15, :count(sick)), consumes: [(sick, 1)], produces: [(immune, 1)] },
      Reaction {
        law: scaled(0.01, :count(immune)),
        consumes: [(immune, 1)],
        produces: [(healthy, 1)],
      },
    ])
  }

  compare(region, rng, steps: 3000)
}

// The idle events decide which loop runs it, and a second delay puts the landings out of order.
test "a herd that loses incubating animals runs just as it does in the plain simulator" (
  seed: Int,
) {
  (healthy, incubating, sick) = (0, 1, 2)
  onset = Later { after: 3.0, consumes: [(incubating, 1)], produces: [(sick, 1)] }
  checkup = Later { after: 1.0, consumes: [(sick, 2)], produces: [(sick, sim.one_of([1, 2]))] }
  reactions: List<Reaction> = [
    Reaction {
      law: scaled(0.5, :count(healthy)),
      consumes: [(healthy, 1)],
      produces: [(incubating, 1)],
      delayed: if Sim.below(2) == 0 { [onset] } else { [onset, checkup] },
    },
    Reaction { law: scaled(0.3, :count(incubating)), consumes: [(incubating, 1)] },
    Reaction { law: scaled(0.4, :count(sick)), consumes: [(sick, 1)], produces: [(healthy, 1)] },
  ]

  idle = List.filled(sim.one_of([0, 3, 9]), Reaction { law: :number(0.0) })
  compare(System { initial: [10, 0, 0], reactions: reactions + idle }, random.new(seed), steps: 100)
}

test "any system runs just as it does in the plain simulator" (seed: Int) {
  compare(any_system(), random.new(seed), steps: 100)
}

test "any system breaks its ties just as the plain simulator does" (seed: Int) {
  var rng = random.new(seed)
  numbers = List.filled_by(200, _ => F64(rng.below(3)) / 4.0)
  compare(any_system(), Numbers.new(numbers), steps: 100)
}
