fn with_counters() -> Model {
  var model = Model.new()
  for name in ["a", "b", "c"] { model.add_counter(name, 1) }
  model
}

test "a counter needs a new name that a formula can use, and can't start below zero" {
  var model = with_counters()
  expect model.add_counter("in stock", 1) fails :invalid_counter_name("in stock")
  expect model.add_counter("b", 1) fails :duplicate_counter("b")
  expect model.add_counter("d", -1) fails :negative_amount("d")
  expect model == with_counters()
}

test "a counter's name can have an accented letter, but not a combining mark" {
  var model = Model.new()
  expect model.add_counter("caf\u{e9}", 1) succeeds
  expect model.add_counter("cafe\u{301}", 1) fails :invalid_counter_name("cafe\u{301}")
}

test "an event's amounts are added up for each counter" {
  var model = with_counters()
  consumes: Amounts = [("c", 1), ("a", 1), ("c", 2)]
  model.add_event(Event { name: "mix", rate: "1", consumes, produces: [("b", 5), ("a", 4)] })
  expect model.blueprint.rules[0].exchange.terms == [
    Term { counter: 0, consumed: 1, produced: 4 },
    Term { counter: 1, consumed: 0, produced: 5 },
    Term { counter: 2, consumed: 3, produced: 0 },
  ]
}

test "an event watches what it reads or consumes, once, and not what it only produces" {
  var model = with_counters()
  model.add_event(Event { name: "x", rate: "a * a", consumes: [("a", 1)], produces: [("c", 1)] })
  model.add_event(Event { name: "y", rate: "a", consumes: [("b", 1)] })
  expect List.filled_by(3, counter => copy model.blueprint.watchers.of(counter))
    == [[0, 1], [1], []]
}

test "an event that's refused leaves the model as it was" {
  var model = with_counters()
  model.add_event(Event { name: "x", rate: "1" })
  before = copy model
  event = Event { name: "y", rate: "a" }
  too_many: Amounts = [("a", Int.max_value()), ("a", 1)]

  expect model.add_event(Event { ..event, name: "x" }) fails :duplicate_event("x")
  expect model.add_event(Event { ..event, rate: "d" }) fails :invalid_formula("y", _)
  expect model.add_event(Event { ..event, consumes: [("d", 1)] }) fails :unknown_counter("d")
  expect model.add_event(Event { ..event, produces: [("b", -1)] }) fails :negative_amount("b")
  expect model.add_event(Event { ..event, produces: too_many }) fails :amount_too_large("a")

  later = Delayed { name: "z", after: each(-1.0, F64.infinity(), F64.nan()) }
  expect model.add_event(Event { ..event, delayed: [later] }) fails :invalid_delay("z")
  expect model == before
}

test "a formula's error names the event and the place" {
  var model = with_counters()
  message = {
    model.add_event(Event { name: "grow", rate: "2 * d" })
    ""
  } catch e {
    "{e}"
  }

  expect message == "in the rate of grow: no counter is named d, on line 1, column 5"
}

test "an interruption that's refused leaves the model as it was" {
  var model = with_counters()
  mistimed = Interruption { name: "x", at: each(-1.0, F64.infinity(), F64.nan()) }
  twice: List<Change> = [:set("b", 1), :add("a", 1), :add("b", 1)]

  expect model.add_interruption(mistimed) fails :invalid_interruption_time("x")
  expect model.add_interruption(making([:add("d", 1)])) fails :unknown_counter("d")
  expect model.add_interruption(making([:set("a", -1)])) fails :negative_amount("a")
  expect model.add_interruption(making(twice)) fails :changed_twice("b")
  expect model == with_counters()
}

test "a measure that's refused leaves the model as it was, and no formula can read one" {
  var model = with_counters()
  model.add_measure("gap", "a - b")
  before = copy model

  expect model.add_measure("gap", "c") fails :duplicate_measure("gap")
  expect model.add_measure("m", each("", "a +", "d", "gap", "m")) fails :invalid_measure_formula(
    "m",
    _,
  )
  expect model.add_event(Event { name: "x", rate: "gap" }) fails :invalid_formula("x", _)
  expect model.add_measure("m", "2 * d") fails error
    and "{error}" == "in the measure m: no counter is named d, on line 1, column 5"
  expect model == before
}

test "a measure is listed once under each counter that it reads" {
  var model = with_counters()
  model.add_measure("x", "b * b")
  model.add_measure("y", "a - b")
  expect model.measures.readers.of(0) == [1] and model.measures.readers.of(1) == [0, 1]
  expect model.measures.readers.of(2).is_empty()
}

test "a delay or a time is accepted just when it's finite and at least 0" (time: F64) {
  var model = Model.new()
  model.add_interruption(Interruption { name: "x", at: time }) catch _ {}
  later = Delayed { name: "z", after: time }
  model.add_event(Event { name: "y", rate: "1", delayed: [later] }) catch _ {}

  accepted = Int(time.is_finite() and time >= 0.0)
  expect model.blueprint.fixtures.size == accepted and model.blueprint.effects.size == accepted
}

fn making(changes: [Change]) -> Interruption { Interruption { name: "x", at: 1.0, changes } }

type Pick = Int where 0 <= it < 20

test "any amounts are added up for each counter, however many there are" (
  consumes: List<(Pick, u8)>,
  produces: List<(Pick, u8)>,
) {
  var model = Model.new()
  for counter in 0..20 { model.add_counter("c{counter}", 0) }
  exchange = model.exchange(
    consumes.map(it => ("c{it.0}", Int(it.1))),
    produces.map(it => ("c{it.0}", Int(it.1))),
  )

  var expected = List<Term>()
  for counter in 0..20 {
    (taken, made) = (consumes.filter(it => it.0 == counter), produces.filter(it => it.0 == counter))
    if taken.is_empty() and made.is_empty() { continue }
    expected.push(Term {
      counter,
      consumed: taken.sum(it => Int(it.1)),
      produced: made.sum(it => Int(it.1)),
    })
  }

  expect exchange.terms == expected
}
