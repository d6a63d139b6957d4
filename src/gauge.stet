// Follows one counter or measure through a period, in a fixed amount of memory.

// What a gauge can follow. Counts stay whole, since a float can't hold them all.
pub trait Level: Plain + Ordered { nearest_float(self) -> F64 }

pub Int is Level {
  fn nearest_float(self) -> F64 { F64(self) }
}

pub F64 is Level {
  fn nearest_float(self) -> F64 { self }
}

// `mean` is weighted by time. `lowest` and `highest` cover the opening value and the value after
// each happening, and `highest_at` is when in the period it first had its highest.
pub data Figures<Value: Level> {
  last: Value,
  mean: F64,
  lowest: Value,
  highest: Value,
  highest_at: F64,
}

pub type Gauge<Value: Level> {
  pub readonly last: Value,
  pub readonly lowest: Value,
  pub readonly highest: Value,
  pub readonly highest_at: F64,
  area: Area,
}

pub fn Gauge.new(value: Value, start: F64) -> Gauge<Value> {
  area = Area { start, end: start }
  Gauge { last: value, lowest: value, highest: value, highest_at: start, area }
}

// The value must be finite, and the time no earlier than the last one.
pub fn Gauge.set(edit self, value: Value, time: F64) {
  @area.extend(@last.nearest_float(), time)
  @last = value
  if value < @lowest { @lowest = value }
  if value > @highest {
    @highest = value
    @highest_at = time
  }
}

pub fn Gauge.figures(self, end: F64) -> Figures<Value> {
  mean = @area.mean(@last.nearest_float(), end)
  Figures {
    last: @last,
    // Rounding can take a mean just past the values that it's made from.
    mean: mean.clamp(@lowest.nearest_float(), @highest.nearest_float()),
    lowest: @lowest,
    highest: @highest,
    highest_at: @highest_at,
  }
}

// The sum of each value from `start` to `end`, times how long it lasted, times `scale`.
//
// A plain sum could overflow in a long period, or vanish in a very short one. So `scale` shrinks as
// time goes on, to keep the whole length at most 1/2. It's a power of two, which adds no rounding.
type Area { start: F64, end: F64, sum: F64 = 0.0, scale: F64 = largest_scale }

const largest_scale = 1.0.ldexp(1023)

fn Area.extend(edit self, value: F64, end: F64) {
  length = end - @start
  if length * @scale > 0.5 {
    (_, exponent) = length.frexp()
    scale = 0.5.ldexp(-exponent)
    @sum *= scale / @scale
    @scale = scale
  }

  @sum += value * ((end - @end) * @scale)
  @end = end
}

// The mean up to `end`, if the last value lasts until then.
fn Area.mean(self, last: F64, end: F64) -> F64 {
  if end == @start { return last }
  var whole = copy self
  whole.extend(last, end)
  whole.sum / ((end - @start) * whole.scale)
}
