// Delayed effects that consume.

import nextevent {
  Amounts, Delayed, Event, Figures, Interruption, Model, Numbers, RandomSource, Simulation,
}
import ./helpers { figures, has_happened, model_of, one_order }

const ln2 = 2.0.ln()

// The model's first event fires at time 0.
fn run_of(model: Model) -> Simulation<Numbers> {
  Simulation.new(model, Numbers.new([0.0] + List.filled(20, 0.5)))
}

fn infect(onset_consumes: Amounts = [("incubating", 1)]) -> Event {
  onset = Delayed { name: "onset", after: 3.0, consumes: onset_consumes, produces: [("sick", 1)] }
  Event {
    name: "infect",
    rate: "1",
    consumes: [("healthy", 1)],
    produces: [("incubating", 1)],
    delayed: [onset],
  }
}

fn pen(events: [Event]) -> Model {
  model_of([("healthy", 2), ("incubating", 0), ("sick", 0)], events)
}

fn expect_both_to_fall_sick(model: Model) {
  var run = Simulation.new(model, Numbers.new([0.0, 0.5, 0.5]))
  expect has_happened(run.step(), 0.0, :fired("infect"))
  expect has_happened(run.step(), ln2, :fired("infect"))
  expect has_happened(run.step(), 3.0, :landed("onset", 0.0))
  expect has_happened(run.step(), 3.0 + ln2, :landed("onset", ln2))
  expect run.step() == :nothing_left and run.source.next_number() is none
  expect run.snapshots([run.now])[0].counts == [0, 0, 2]
}

test "a landing that consumes is listed like any other, and takes no random number" {
  expect_both_to_fall_sick(pen([infect()]))
}

test "snapshots count the amounts until the landing" {
  var run = run_of(pen([infect()]))
  expect run.snapshots([0.5, 1.0, 3.0, 4.0]).map(it => it.counts)
    == [[1, 1, 0], [0, 2, 0], [0, 1, 1], [0, 0, 2]]
}

test "a summary counts the amounts until the landing, and never sees it half done" {
  var model = pen([infect()])
  model.add_measure("herd", "healthy + incubating + sick")
  var run = run_of(model)
  summary = run.summaries([4.0])[0]
  expect summary.counter("incubating") is some(it)
    and (it.last, it.lowest, it.highest) == (0, 0, 2)
    and it.mean.is_near(1.5, 1e-12)
    and it.highest_at.is_near(ln2, 1e-12)
  expect summary.measure("herd")
    == Figures { last: 2.0, mean: 2.0, lowest: 2.0, highest: 2.0, highest_at: 0.0 }
  expect summary.landed("onset") == 2
}

test "a rate follows what a landing takes" {
  var run = run_of(pen([infect(), Event { name: "notice", rate: "0.125 * incubating" }]))
  expect has_happened(run.step(), 0.0, :fired("infect"))
  expect has_happened(run.step(), ln2, :fired("infect"))
  expect has_happened(run.step(), 3.0, :landed("onset", 0.0))
  expect has_happened(run.step(), 9.0 * ln2 - 3.0, :fired("notice"))
  expect has_happened(run.step(), 3.0 + ln2, :landed("onset", ln2))
  expect run.step() == :nothing_left
}

test "a bad amount is refused as it is in an event's own list, and leaves the model as it was" {
  var model = pen([])
  too_many: Amounts = [("incubating", Int.max_value()), ("incubating", 1)]
  expect model.add_event(infect([("ghosts", 1)])) fails :unknown_counter("ghosts")
  expect model.add_event(infect([("incubating", -1)])) fails :negative_amount("incubating")
  expect model.add_event(infect(too_many)) fails :amount_too_large("incubating")
  model.add_event(infect())
  expect_both_to_fall_sick(model)
}

test "a landing takes the sum for a counter that's listed twice, and may produce it too" {
  var run = run_of(one_order(10, produces: [("stock", 1)]))
  expect run.summaries([4.0])[0].counter("stock") == figures(6, 8.0, 6, 10, 0.0)
}

test "a landing may consume without producing" {
  var run = run_of(one_order(10, produces: []))
  expect run.summaries([4.0])[0].counter("stock") == figures(5, 7.5, 5, 10, 0.0)
}

test "a landing that's short takes what's there before it adds anything" {
  var stepped = run_of(one_order(each(0..=5), produces: [("stock", 1)])), hurried = copy stepped
  expect has_happened(stepped.step(), 0.0, :fired("order"))
  expect has_happened(stepped.step(), 2.0, :landed("ship", 0.0))
  expect stepped.step() == :nothing_left and stepped.count("stock") == 1
  expect hurried.history().happenings.size == 2 and hurried.count("stock") == 1
}

test "a summary never sees a short landing half done" {
  var run = run_of(one_order(2, produces: [("stock", 1)]))
  expect run.summaries([4.0])[0].counter("stock") == figures(1, 1.5, 1, 2, 0.0)
}

test "a rate hears of a landing that only changes a count because it's short" {
  var model = one_order(0, produces: [("stock", 5)])
  model.add_event(Event { name: "audit", rate: "stock" })
  var run = run_of(model)
  happenings = run.history(limit: each(3, 10)).happenings
  expect has_happened(:happened(happenings[2]), 2.0 + ln2 / 5.0, :fired("audit"))
}

test "an effect still lands on time, and produces in full, if its input has been removed" {
  var model = pen([infect()])
  sale = Interruption {
    name: "sale",
    at: each(1.0, 3.0),
    changes: [:remove_up_to("incubating", 1)],
  }

  model.add_interruption(sale)
  var run = run_of(model)
  expect run.snapshots([3.0, 3.69, 3.7]).map(it => it.counts) == [[0, 0, 1], [0, 0, 1], [0, 0, 2]]
  expect run.is_finished()
}

test "a landing that would overflow one count takes nothing from another" {
  pour = Delayed { name: "pour", after: 1.0, consumes: [("jug", 2)], produces: [("vat", 1)] }
  tip = Event { name: "tip", rate: "0.1", delayed: [pour] }
  jug = each(1, 2)
  var run = run_of(model_of([("jug", jug), ("vat", Int.max_value())], [tip]))
  expect run.history() fails stopped and stopped.error == :count_overflow("vat")
  expect run.step() fails :count_overflow("vat")
  expect run.count("jug") == jug
}
