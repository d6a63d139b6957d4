import random
import ./random_source { Numbers }

fn expect_plain_work<Source: RandomSource>(edit ahead: Lookahead, edit source: Source, draws: Int) {
  for _ in 0..draws {
    number = Uniform(source.next_number() else return)
    expect ahead.work(number, source) == -(-number).log1p()
  }
}

test "the work is the same as without a preview, even if the source is swapped" (
  seed: Int,
  draws: u8,
  numbers: List<Uniform>,
) {
  var ahead = Lookahead.new(), rng = random.new(seed)
  expect_plain_work(edit ahead, edit rng, draws)

  var list = Numbers.new(numbers.map(it => F64(it)))
  expect_plain_work(edit ahead, edit list, draws)
  expect_plain_work(edit ahead, edit rng, draws)
}

type Liar { rng: random.Rng, shown: F64 }

Liar is RandomSource {
  fn next_number(edit self) -> F64? { @rng.float() }

  fn preview_numbers(self, edit numbers: [F64]) -> Bool {
    numbers.fill(@shown)
    true
  }
}

test "a wrong preview changes nothing" {
  var ahead = Lookahead.new(), liar = Liar { rng: random.new(1), shown: each(0.5, 7.0, F64.nan()) }
  expect_plain_work(edit ahead, edit liar, 20)
}

test "one preview of a generator serves a whole batch" {
  var ahead = Lookahead.new(), rng = random.new(1)
  expect_plain_work(edit ahead, edit rng, 8 + 20)
  expect ahead.next == 20
}
