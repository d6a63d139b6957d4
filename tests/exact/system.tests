// A system as plain data, which the simulator runs as it is, and the package as a Model.

import nextevent { Amounts, Change, Delayed, Event, Interruption, Model }

pub type Law = number(F64) | count(Int) | call(Text, List<Law>)

// A counter's position, and an amount.
pub type Portions = List<(Int, Int)>

pub data Later { after: F64, consumes: Portions = [], produces: Portions }

pub data Reaction {
  law: Law,
  consumes: Portions = [],
  produces: Portions = [],
  delayed: List<Later> = [],
}

pub type Verb = add | remove_up_to | set
pub data Visit { at: F64, changes: List<(Verb, Int, Int)> }

pub data System {
  initial: List<Int>,
  reactions: List<Reaction>,
  visits: List<Visit> = [],
  measures: List<Law> = [],
}

pub fn of(name: Str, a: Law, b: Law) -> Law { :call(name, [a, b]) }
pub fn scaled(factor: F64, law: Law) -> Law { of("*", :number(factor), law) }

fn Law.formula(self) -> Text {
  match self {
    :number(number) => "{number}"
    :count(counter) => "c{counter}"
    :call(name, [a, b]) if not name[0].is_letter() => "({a.formula()} {name} {b.formula()})"
    :call(name, arguments) => "{name}({arguments.map(it => it.formula()).join(", ")})"
  }
}

pub fn Law.value(self, counts: [Int]) -> F64 {
  match self {
    :number(number) => number
    :count(counter) => F64(counts[counter])
    :call(name, arguments) => match (name[..], arguments.map(it => it.value(counts))) {
      ("+", [a, b]) => a + b
      ("-", [a, b]) => a - b
      ("*", [a, b]) => a * b
      ("/", [a, b]) => a / b
      ("min", [a, b]) => min(a, b)
      ("max", [a, b]) => max(a, b)
      ("<", [a, b]) => if a.is_nan() or b.is_nan() { F64.nan() } else { F64(Int(a < b)) }
      ("sqrt", [a]) => a.sqrt()
      ("if", [test, a, b]) => if test.is_nan() { test } else if test != 0.0 { a } else { b }
      else => panic("no law uses {name}")
    }
  }
}

pub fn Law.reads(self, counter: Int) -> Bool {
  match self {
    :number(_) => false
    :count(read_counter) => read_counter == counter
    :call(_, arguments) => arguments.any(it => it.reads(counter))
  }
}

fn amounts(portions: Portions) -> Amounts { portions.map(it => ("c{it.0}", it.1)) }

pub fn System.model(self) -> Model {
  var model = Model.new()
  for counter, initial in @initial { model.add_counter("c{counter}", initial) }
  for i, law in @measures { model.add_measure("m{i}", law.formula()) }
  for i, reaction in @reactions {
    model.add_event(Event {
      name: "e{i}",
      rate: reaction.law.formula(),
      consumes: amounts(reaction.consumes),
      produces: amounts(reaction.produces),
      delayed: List.filled_by(reaction.delayed.size, j => Delayed {
        name: "d{i}.{j}",
        after: reaction.delayed[j].after,
        consumes: amounts(reaction.delayed[j].consumes),
        produces: amounts(reaction.delayed[j].produces),
      }),
    })
  }

  for i, visit in @visits {
    changes = visit.changes.map(((verb, counter, amount)) => match verb {
      :add => Change.add("c{counter}", amount)
      :remove_up_to => Change.remove_up_to("c{counter}", amount)
      :set => Change.set("c{counter}", amount)
    })

    model.add_interruption(Interruption { name: "v{i}", at: visit.at, changes })
  }

  model
}
