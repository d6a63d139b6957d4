import sim

fn example_counters() -> Set<Text> { Set.of(["a", "b_2", "äpfel"].map(it => Text(it))) }

// Evaluates a formula where a is 3, b_2 is 4 and äpfel is 0.
fn value_of(text: Str) -> F64 {
  rate = formula.of(parse(text, example_counters()), [])
  var stack = List.filled(rate.stack_size(), 0.0)
  rate.evaluate([3, 4, 0], edit stack)
}

fn error_in(text: Str) -> (Int, Text)? {
  _ = parse(text, example_counters()) catch e { return (e.column, e.message) }
  none
}

test "numbers and operators are read as they are on paper" {
  expect value_of("2") == 2.0
  expect value_of(" .5 + 1.25e2 + 25E-2 ") == 125.75
  expect value_of("1e+3") == 1000.0
  expect value_of("a + b_2 * 2 + äpfel") == 11.0
  expect value_of("(a + b_2) * 2") == 14.0
  expect value_of("10 - a - b_2") == 3.0
  expect value_of("24 / a / b_2") == 2.0
  expect value_of("a / 2") == 1.5
  expect value_of("-2^2") == -4.0
  expect value_of("2^a^2") == 512.0
  expect value_of("2^-1 * - -a") == 1.5
  expect value_of("a + 1 == b_2") == 1.0
  expect value_of("b_2 == a + 1") == 1.0
}

test "each function gives its value" {
  expect value_of("min(a, b_2) + max(a, 10)") == 13.0
  expect value_of("abs(a - 5) * sqrt(b_2)") == 4.0
  expect value_of("floor(a / 2)") == 1.0
  expect value_of("exp(0) + ln(1)") == 1.0
  expect value_of("if(a > 2, 10, 20)") == 10.0
  expect value_of("if(äpfel, 0 / äpfel, 20)") == 20.0
}

test "each comparison gives 1 or 0" (a: u8, b: u8) {
  expect (value_of("{a} < {b}"), value_of("{a} >= {b}")) == one_and_other(a < b)
  expect (value_of("{a} > {b}"), value_of("{a} <= {b}")) == one_and_other(a > b)
  expect (value_of("{a} == {b}"), value_of("{a} != {b}")) == one_and_other(a == b)
}

fn one_and_other(holds: Bool) -> (F64, F64) {
  if holds { (1.0, 0.0) } else { (0.0, 1.0) }
}

test "a float that's put in a formula's text is read back exactly" (x: F64) {
  if x.is_finite() { expect value_of("{x}") == x }
}

test "nothing hides a NaN" {
  text = each("min(0/0, 1)", "max(1, 0/0)", "0/0 < 1", "1 != 0/0", "(0/0)^0", "if(0/0, 1, 2)")
  expect value_of(text).is_nan()
}

test error_in {
  ""         => (1, "expected a number, a counter or \"(\"")
  "a +"      => (4, "expected a number, a counter or \"(\"")
  "a * c"    => (5, "no counter is named c")
  "1 + f(a)" => (5, "no function is named f")
  "1.2.3"    => (1, "invalid number")
  "1e999"    => (1, "invalid number")
}

test "a formula that's cut short or runs on is refused" {
  expect error_in(each("(a", "a)", "2 a", "min(a)", "ln(a, a)", "1 < a < 5", "a = 3")) is not none
}

test "deep nesting is refused, but a long formula is fine" {
  expect value_of("(".repeat(499) + "a" + ")".repeat(499)) == 3.0
  expect error_in("(".repeat(500) + "a" + ")".repeat(500)) == (501, "nested too deeply")
  expect error_in(each("(", "-", "2^", "ln(").repeat(5000)) is some((_, "nested too deeply"))
  expect value_of("a + ".repeat(20_000) + "1") == 60_001.0
}

test "a formula knows which counters it reads" {
  expect formula.of(parse("äpfel * min(a, 2)", example_counters()), []).counters().sorted()
    == [0, 2]
}

test is_name {
  "a"     => true
  "_b_2"  => true
  "äpfel" => true
  "bär_2" => true
  "a€"    => false
  ""      => false
  "2a"    => false
  "a b"   => false
  " a"    => false
  "a-b"   => false
}

// Returns a formula's text, and its value as it's plainly worked out.
fn any_formula(depth: Int) -> (Text, F64) {
  if depth == 0 {
    leaves: List<(Text, F64)> = [
      ("a", 3.0),
      ("b_2", 4.0),
      ("äpfel", 0.0),
      ("0", 0.0),
      ("0.1", 0.1),
      ("7e15", 7e15),
    ]
    return sim.one_of(leaves)
  }

  (a, x) = any_formula(Sim.below(depth))
  (b, y) = any_formula(Sim.below(depth))
  (c, z) = any_formula(Sim.below(depth))
  has_nan = x.is_nan() or y.is_nan()
  choices: List<(Text, F64)> = [
    ("({a} + {b})", x + y),
    ("({a} - {b} + {c})", x - y + z),
    ("({a} + {b} + {c} + {a} + {b})", x + y + z + x + y),
    ("({a} * {b} + {c})", x * y + z),
    ("({a} * {b})", x * y),
    ("({a} * {b} * {c})", x * y * z),
    ("({a} / {b} * {c})", x / y * z),
    ("({a} + {b} * {c})", x + y * z),
    ("({a} ^ {b})", if has_nan { F64.nan() } else { x.pow(y) }),
    ("({a} >= {b})", if has_nan { F64.nan() } else { F64(Int(x >= y)) }),
    ("min({a}, {b})", min(x, y)),
    ("({a} * min({b}, {c}))", x * min(y, z)),
    ("max({a}, {b})", max(x, y)),
    ("(-{a})", -x),
    ("abs({a})", x.abs()),
    ("floor({a} - 0.5)", (x - 0.5).floor()),
    ("sqrt({a})", x.sqrt()),
    ("exp({a})", x.exp()),
    ("ln({a})", x.ln()),
    ("if({a}, {b}, {c})", if x.is_nan() { x } else if x != 0.0 { y } else { z }),
  ]

  sim.one_of(choices)
}

test "any formula has its plain value, down to the last bit" (depth: u8) {
  (text, value) = any_formula(depth % 6)
  trace(text)
  expect value_of(text).bits() == value.bits()
}

test "the usual laws need no program" {
  text = each("2", "a", "2 * a", "a * 2", "a * b_2", "2 * a * b_2", "2 * min(a, b_2)")
  expect formula.of(parse(text, example_counters()), []) is not :program(_)
}

test "an error says what was expected, and where" {
  expect error_in("(a + 1 ") == (8, "expected `)`")
  expect error_in("min(a 2)") == (7, "expected `,`")
  expect error_in("a \u{0}") is some((3, _))
}
