// Where the random numbers come from. The package never makes up any of its own.

import random

pub trait RandomSource: Owned {
  // Returns a number that's at least 0 and less than 1, or none if there are no more.
  next_number(edit self) -> F64?

  // A source that knows which numbers come next can write them here and return true, which makes a
  // run faster. A preview never changes what happens, even if it's wrong.
  preview_numbers(self, edit _numbers: [F64]) -> Bool { false }
}

pub random.Rng is RandomSource {
  fn next_number(edit self) -> F64? { @float() }

  fn preview_numbers(self, edit numbers: [F64]) -> Bool {
    var ahead = copy self
    for edit number in numbers { number = ahead.float() }
    true
  }
}

// Numbers that were chosen beforehand, as for a test or to replay a run.
pub type Numbers { unused: Deque<F64> }

pub fn Numbers.new(numbers: [F64]) -> Numbers {
  var all = Numbers { unused: Deque() }
  all.extend(numbers)
  all
}

// Adds numbers after those that haven't been used yet.
pub fn Numbers.extend(edit self, numbers: [F64]) {
  for number in numbers { @unused.push_back(number) }
}

pub Numbers is RandomSource {
  fn next_number(edit self) -> F64? { @unused.pop_front() }

  fn preview_numbers(self, edit numbers: [F64]) -> Bool {
    if @unused.size < numbers.size { return false }
    for i, edit number in numbers { number = @unused[i] }
    true
  }
}
