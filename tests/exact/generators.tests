// Generates systems of many sizes and shapes.

import sim
import ./system { Later, Law, Portions, Reaction, System, Verb, Visit, of }

// Some rates are too fast to move a late time, and some too slow for their wait to fit in a float.
fn any_number() -> Law {
  :number(sim.one_of([0.0, 0.1, 0.5, 1.0, 1.0, 2.0, 3.7, 1e12, 1e30, 1e-320]))
}

// A risky law can be negative or NaN, which ends the run.
fn any_law(counters: Int, depth: Int, is_risky: Bool) -> Law {
  if depth == 0 {
    return if Sim.below(3) == 0 { any_number() } else { :count(Sim.below(counters)) }
  }

  a = any_law(counters, Sim.below(depth), is_risky)
  b = any_law(counters, Sim.below(depth), is_risky)
  match Sim.below(if is_risky { 8 } else { 6 }) {
    0 | 1 => of("*", any_number(), a)
    2 | 3 => of(sim.one_of(["+", "*", "min", "max", "<"]), a, b)
    4 => of("/", a, of("max", :number(1.0), b))
    5 => :call("if", [a, b, :call("sqrt", [any_law(counters, depth - 1, is_risky)])])
    else => of(sim.one_of(["-", "/"]), a, b)
  }
}

fn any_portions(counters: Int) -> Portions {
  List.filled_by(
    sim.one_of([0, 1, 1, 1, 2, 3]),
    _ => (Sim.below(counters), sim.one_of([1, 1, 0, 2])),
  )
}

fn any_time() -> F64 { sim.one_of([0.0, 0.1, 1.0, 1.0, 2.0, 3.0, 1e9]) }

pub fn any_system() -> System {
  counters = sim.one_of([1, 2, 3, 6, 20])
  is_risky = Sim.below(4) == 0
  landings_consume = Sim.below(2) == 0
  System {
    initial: List.filled_by(counters, _ => sim.one_of([0, 1, 2, 5, 30])),
    reactions: List.filled_by(sim.one_of([0, 1, 2, 3, 4, 5, 9, 17, 40]), _ => Reaction {
      law: any_law(counters, Sim.below(4), is_risky),
      consumes: any_portions(counters),
      produces: any_portions(counters),
      delayed: List.filled_by(Sim.below(3), _ => Later {
        after: any_time(),
        consumes: if landings_consume { any_portions(counters) } else { [] },
        produces: any_portions(counters),
      }),
    }),
    visits: List.filled_by(Sim.below(6), _ => Visit {
      at: any_time(),
      changes: List
        .filled_by(counters, i => (sim.one_of(Verb.all), i, Sim.below(4)))
        .filter(_ => Sim.below(2) == 0),
    }),
    measures: List.filled_by(Sim.below(4), _ => any_law(counters, Sim.below(4), is_risky: true)),
  }
}
