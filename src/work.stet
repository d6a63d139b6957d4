// Turns random numbers into amounts of work for the clocks.
//
// That takes a logarithm, which is several times quicker in a batch. But a run mustn't take a
// number before it needs it. So it works from a preview of the source's numbers, and only uses an
// answer if the number that it then takes is the one that it was shown.

import ./random_source { RandomSource }

pub type Uniform = F64 where 0.0 <= it < 1.0

// The work is exponentially distributed, with a mean of 1. Subtracting gives 0 and -0 the same
// work, as negating wouldn't, so `==` is enough to match a preview.
pub inline fn work_for(random_number: F64) -> F64 { -(0.0 - random_number).log1p() }

const batch = 32

// `next` is the position of the number that's expected next.
pub type Lookahead {
  numbers: [F64; batch] = [0.0; batch],
  works: [F64; batch] = [0.0; batch],
  next: Int where 0 <= it <= batch = batch,

  // A run that only takes a few numbers would waste most of a batch, so its first are done singly.
  singles_left: Size = 8,
}
  claim every i in @next..batch { identical(@works[i], work_for(@numbers[i])) }

pub fn Lookahead.new() -> Lookahead { Lookahead {} }

// Returns the work for the number that has just been taken from the source.
pub inline fn Lookahead.work<Source: RandomSource>(
  edit self,
  number: Uniform,
  source: Source,
) -> F64 {
  claim identical(result, work_for(number))

  at = @next
  if at == batch or @numbers[at] != number { return @look_ahead(number, source) }
  @next = at + 1
  @works[at]
}

fn Lookahead.look_ahead<Source: RandomSource>(edit self, number: Uniform, source: Source) -> F64 {
  claim identical(result, work_for(number))

  @next = batch
  if @singles_left > 0 {
    @singles_left -= 1
    return work_for(number)
  }

  if not source.preview_numbers(edit @numbers[1..]) { return work_for(number) }
  @numbers[0] = number
  fill_works(@numbers, edit @works)
  @next = 1
  @works[0]
}

simd fn fill_works(numbers: [F64; batch], edit works: [F64; batch]) {
  for i in 0..batch { works[i] = work_for(numbers[i]) }
}
