// Takes two from the first counter, and needs one of the third, which it more than gives back.
const terms = [
  Term { counter: 0, consumed: 2, produced: 0 },
  Term { counter: 2, consumed: 1, produced: 4 },
]

fn value_of(formula: Formula, counts: [Count]) -> F64 {
  var stack = List.filled(formula.stack_size(), 0.0)
  formula.evaluate(counts, edit stack)
}

test "an event needs all of its inputs, even those that it gives back" {
  formula = of([:number(5.0)], terms)
  expect value_of(formula, [2, 0, 1]) == 5.0
  expect value_of(formula, [1, 9, 9]) == 0.0
  expect value_of(formula, [9, 9, 0]) == 0.0
}

test "a usual law stays as it is only if it's 0 without its inputs" {
  expect of([:count(2)], terms[1..]) is :servers(_, _, _)
  expect value_of(of([:count(1)], terms[1..]), [9, 9, 0]) == 0.0
  expect value_of(of([:count(0)], terms[..1]), [1, 9, 9]) == 0.0
}
