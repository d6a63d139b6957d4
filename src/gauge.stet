// Follows one counter or measure through a period, in a fixed amount of memory.

// What a gauge can follow. Counts stay whole, since a float can't hold them all.
pub trait Level: Plain + Ordered { nearest_float(self) -> F64 }

pub Int is Level {
  fn nearest_float(self) -> F64 { F64(self) }
}

pub F64 is Level {
  fn nearest_float(self) -> F64 { self }
}

// `mean` is weighted by time. `lowest` and `highest` cover the opening value and the value after
// each happening, and `highest_at` is when in the period it first had its highest.
pub data Figures<Value: Level> {
  last: Value,
  mean: F64,
  lowest: Value,
  highest: Value,
  highest_at: F64,
}

pub type Gauge<Value: Level> {
  pub readonly last: Value,
  pub readonly lowest: Value,
  pub readonly highest: Value,
  pub readonly highest_at: F64,
  area: Area,
}

// A value that a counter or a measure had at a period's opening, or after a happening.
pub spec data Reading<Value: Level> { value: Value, time: F64 }

// All but the mean are right for these readings.
pub spec fn describes<Value: Level>(figures: Figures<Value>, readings: [Reading<Value>]) -> Bool {
  opaque

  readings.size > 0
    and figures.last == readings[readings.size - 1].value
    and (every it in readings { figures.lowest <= it.value <= figures.highest })
    and (any it in readings { it.value == figures.lowest })
    and any at, it in readings {
      it.value == figures.highest
        and identical(it.time, figures.highest_at)
        and every earlier in 0..at { readings[earlier].value < figures.highest }
    }
}

pub spec fn has_mean_in_range<Value: Level>(figures: Figures<Value>) -> Bool {
  figures.lowest.nearest_float() <= figures.mean <= figures.highest.nearest_float()
}

pub spec fn Gauge.has_seen(self, readings: [Reading<Value>]) -> Bool {
  figures = Figures {
    last: @last,
    mean: 0.0,
    lowest: @lowest,
    highest: @highest,
    highest_at: @highest_at,
  }

  describes(figures, readings)
}

// It's the earlier gauge, once that has seen one more reading.
pub spec fn Gauge.adds(self, earlier: Gauge<Value>, value: Value, time: F64) -> Bool {
  @last == value
    and identical(@lowest, if value < earlier.lowest { value } else { earlier.lowest })
    and identical(@highest, if value > earlier.highest { value } else { earlier.highest })
    and identical(@highest_at, if value > earlier.highest { time } else { earlier.highest_at })
}

// A gauge needn't be told of a reading that's the same as its last.
pub spec fn Gauge.keeps_up(self, earlier: Gauge<Value>, value: Value, time: F64) -> Bool {
  @adds(earlier, value, time) or (identical(self, earlier) and value == earlier.last)
}

pub proof fn sees_one_more<Value: Level>(
  before: Gauge<Value>,
  after: Gauge<Value>,
  readings: [Reading<Value>],
  next: Reading<Value>,
) {
  require before.has_seen(readings), after.keeps_up(before, next.value, next.time)

  claim after.has_seen(readings + [next])
}

pub fn Gauge.new(value: Value, start: F64) -> Gauge<Value> {
  claim if value == value { result.has_seen([Reading { value, time: start }]) }

  area = Area { start, end: start }
  Gauge { last: value, lowest: value, highest: value, highest_at: start, area }
}

// The value must be finite, and the time no earlier than the last one.
pub fn Gauge.set(edit self, value: Value, time: F64) {
  claim if value == value { @adds(old self, value, time) }

  @area.extend(@last.nearest_float(), time)
  @last = value
  if value < @lowest { @lowest = value }
  if value > @highest {
    @highest = value
    @highest_at = time
  }
}

pub fn Gauge.figures(self, end: F64) -> Figures<Value> {
  claim identical(
    (result.last, result.lowest, result.highest, result.highest_at),
    (@last, @lowest, @highest, @highest_at),
  )
  claim has_mean_in_range(result) or not @lowest <= @highest

  mean = @area.mean(@last.nearest_float(), end)
  Figures {
    last: @last,
    // Rounding can take a mean just past the values that it's made from.
    mean: mean.clamp(@lowest.nearest_float(), @highest.nearest_float()),
    lowest: @lowest,
    highest: @highest,
    highest_at: @highest_at,
  }
}

// The sum of each value from `start` to `end`, times how long it lasted, times `scale`.
//
// A plain sum could overflow in a long period, or vanish in a very short one. So `scale` shrinks as
// time goes on, to keep the whole length at most 1/2. It's a power of two, which adds no rounding.
type Area { start: F64, end: F64, sum: F64 = 0.0, scale: F64 = largest_scale }

const largest_scale = 1.0.ldexp(1023)

fn Area.extend(edit self, value: F64, end: F64) {
  length = end - @start
  if length * @scale > 0.5 {
    (_, exponent) = length.frexp()
    scale = 0.5.ldexp(-exponent)
    @sum *= scale / @scale
    @scale = scale
  }

  @sum += value * ((end - @end) * @scale)
  @end = end
}

// That an area never becomes NaN is only tested, so it's checked here.
type Number = F64 where not it.is_nan()

// The mean up to `end`, if the last value lasts until then.
fn Area.mean(self, last: F64, end: F64) -> Number {
  if end == @start { return last }
  var whole = copy self
  whole.extend(last, end)
  whole.sum / ((end - @start) * whole.scale)
}
