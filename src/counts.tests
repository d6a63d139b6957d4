// Takes two from the first counter, and needs one of the third, which it more than gives back.
fn example() -> Exchange {
  Exchange {
    terms: [
      Term { counter: 0, consumed: 2, produced: 0 },
      Term { counter: 2, consumed: 1, produced: 4 },
    ],
  }
}

test "an exchange changes only the counters that it names" {
  var counts: List<Count> = [5, 7, 1]
  expect example().apply(edit counts) is none and counts == [3, 7, 4]
}

test "a count can reach the largest Int, but not pass it" {
  var counts: List<Count> = [2, 0, Int.max_value() - 3]
  expect example().apply(edit counts) is none and counts == [0, 0, Int.max_value()]

  counts = [2, 0, Int.max_value() - 2]
  expect example().apply(edit counts) == 2 and counts == [2, 0, Int.max_value() - 2]
}

test "an exchange lacks an input even if it would give it back" {
  expect example().has_inputs([2, 0, 1])
  expect not example().has_inputs([1, 9, 9]) and not example().has_inputs([9, 9, 0])
}

test "an exchange that's limited to the counts takes what's there, and produces in full" {
  expect example().limited_to([2, 0, 1]) == example()

  var counts: List<Count> = [1, 7, 0]
  expect example().limited_to(counts).apply(edit counts) is none and counts == [0, 7, 4]
}
