// Rate formulas, such as "0.3 * healthy * sick / (healthy + sick)".
//
// A formula is text and not a function so that the package can see which counters it reads. Nobody
// has to list those by hand, where a forgotten one would silently leave a rate out of date.

import scan { Scanner }
import unicode
import ./counts { Count }

// The instructions are in postfix order, so even a very long formula runs without recursion.
pub type Formula { instructions: List<Instruction> }

type Instruction = number(F64) | count(Size) | unary(Unary) | binary(Binary) | choose
type Unary = negate | abs | floor | sqrt | exp | ln
type Binary = add | subtract | multiply | divide | power | min | max | compare(Comparison)

// A symbol comes before any other that it starts with, since the parser tries them in order.
table Comparison | symbol: Str {
  at_most        | "<="
  at_least       | ">="
  less           | "<"
  greater        | ">"
  equal          | "=="
  unequal        | "!="
}

// `counters` gives the position of each counter that the formula may name.
pub fn parse(text: Str, counters: Map<Text, Size>) -> Formula fails scan.ParseError {
  var parser = Parser { input: scan.new(text), counters, output: [] }
  parser.comparison() catch TooDeep(_) { fail parser.input.error("nested too deeply") }
  parser.input.expect_end()
  Formula { instructions: take parser.output }
}

// Whether a formula could refer to a counter with this name.
pub fn is_name(text: Str) -> Bool {
  var input = scan.new(text)
  not eat_name(edit input).is_empty() and input.is_at_end()
}

// The positions of the counters that the formula reads, with one for each mention.
pub fn Formula.counters(self) -> List<Size> {
  @instructions.filter_map(it => if it is :count(counter) { some(counter) } else { none })
}

// `stack` is scratch space, which the caller keeps so that no call has to allocate.
pub fn Formula.evaluate(self, counts: [Count], edit stack: List<F64>) -> F64 {
  for instruction in @instructions {
    value = match instruction {
      :number(number) => number
      :count(counter) => F64(counts[counter])
      :unary(operator) => operator.apply(pop(edit stack))
      :binary(operator) => {
        right = pop(edit stack)
        operator.apply(pop(edit stack), right)
      }
      :choose => {
        if_false = pop(edit stack)
        if_true = pop(edit stack)
        condition = pop(edit stack)
        if condition.is_nan() { condition } else if condition != 0.0 { if_true } else { if_false }
      }
    }

    stack.push(value)
  }

  pop(edit stack)
}

fn pop(edit stack: List<F64>) -> F64 {
  stack.pop() else panic("the parser puts operands before their operator")
}

fn Unary.apply(self, x: F64) -> F64 {
  match self {
    :negate => -x
    :abs => x.abs()
    :floor => x.floor()
    :sqrt => x.sqrt()
    :exp => x.exp()
    :ln => x.ln()
  }
}

// A NaN always gets through, so that a mistake such as 0 / 0 can't turn into a plausible rate.
fn Binary.apply(self, a: F64, b: F64) -> F64 {
  match self {
    :add => a + b
    :subtract => a - b
    :multiply => a * b
    :divide => a / b
    :min => min(a, b)
    :max => max(a, b)
    :power | :compare(_) if a.is_nan() or b.is_nan() => F64.nan()
    :power => a.pow(b)
    :compare(comparison) => if comparison.holds(a, b) { 1.0 } else { 0.0 }
  }
}

fn Comparison.holds(self, a: F64, b: F64) -> Bool {
  match self {
    :at_most => a <= b
    :at_least => a >= b
    :less => a < b
    :greater => a > b
    :equal => a == b
    :unequal => a != b
  }
}

// Each of its methods reads one level of precedence, from the loosest to the tightest.
type Parser { input: Scanner, counters: read Map<Text, Size>, output: List<Instruction> }

// Comparisons don't chain, since "1 < n < 5" would always be true if it were read from the left.
fn Parser.comparison(edit self) {
  @sum()
  for comparison in Comparison.all {
    if @input.eat_token(comparison.symbol) {
      @sum()
      @output.push(:binary(:compare(comparison)))
      return
    }
  }
}

fn Parser.sum(edit self) {
  @product()
  while @eat_operator("+", :add, "-", :subtract) is some(operator) {
    @product()
    @output.push(:binary(operator))
  }
}

fn Parser.product(edit self) {
  @signed_power()
  while @eat_operator("*", :multiply, "/", :divide) is some(operator) {
    @signed_power()
    @output.push(:binary(operator))
  }
}

fn Parser.eat_operator(edit self, a: Str, for_a: Binary, b: Str, for_b: Binary) -> Binary? {
  if @input.eat_token(a) { for_a } else if @input.eat_token(b) { for_b } else { none }
}

// As on paper, -2^2 is -4, and 2^3^2 is 2^9.
fn Parser.signed_power(edit self) {
  max_depth 500  // Far more than a real formula needs, and little enough to fit on the stack.

  if @input.eat_token("-") {
    @signed_power()
    @output.push(:unary(:negate))
    return
  }

  @operand()
  if @input.eat_token("^") {
    @signed_power()
    @output.push(:binary(:power))
  }
}

fn Parser.operand(edit self) {
  if @input.eat_token("(") {
    @comparison()
    @input.expect_token(")")
    return
  }

  if @input.skip_to_token() is some(byte) and decimal.has(byte) { return @number() }

  start = @input.offset()
  name = eat_name(edit @input)
  if name.is_empty() { fail @input.error("expected a number, a counter or \"(\"") }
  if @input.eat_token("(") { return @call(name, start) }
  counter = @counters.get(name) else fail @input.error_at(start, "no counter is named {name}")
  @output.push(:count(counter))
}

const digits = ascii_set("0123456789")
const decimal = ascii_set("0123456789.")

fn Parser.number(edit self) {
  start = @input.offset()
  @input.skip_while(decimal)
  if @input.eat("e") or @input.eat("E") {
    _ = @input.eat("-") or @input.eat("+")
    @input.skip_while(digits)
  }

  number = @input.text_since(start).to_float() else fail @input.error_at(start, "invalid number")
  @output.push(:number(number))
}

// Reads a function's arguments and its closing parenthesis.
fn Parser.call(edit self, name: Str, start: Size) {
  (instruction, arguments) =
    function(name) else fail @input.error_at(start, "no function is named {name}")

  for argument in 0..arguments {
    if argument > 0 { @input.expect_token(",") }
    @comparison()
  }

  @input.expect_token(")")
  @output.push(instruction)
}

// A function's instruction, and how many arguments it takes.
table function(name: Str) -> (Instruction, Int)? {
  "abs"   => (:unary(:abs), 1)
  "floor" => (:unary(:floor), 1)
  "sqrt"  => (:unary(:sqrt), 1)
  "exp"   => (:unary(:exp), 1)
  "ln"    => (:unary(:ln), 1)
  "min"   => (:binary(:min), 2)
  "max"   => (:binary(:max), 2)
  "if"    => (:choose, 3)
  else    => none
}

fn eat_name(edit input: Scanner) -> Str {
  if input.peek() is some(first) and first.is_digit() { return "" }
  input.eat_chars_while(c => unicode.is_letter(c) or c.is_digit() or c == '_')
}
