// Reads the text of a rate formula.
//
// A formula is text and not a function so that the package can see which counters it reads. Nobody
// has to list those by hand, where a forgotten one would silently leave a rate out of date.

import scan { Scanner }
import unicode
import ./formula { Binary, Comparison, Instruction }

// `reads` has the position of each counter that the text names, once for each mention.
pub data Parsed { program: List<Instruction>, reads: List<Size> }

// `counters` has the names that the formula may use, in the order of their positions.
pub fn parse(text: Str, counters: Set<Text>) -> Parsed fails scan.ParseError {
  var parser = Parser { input: scan.new(text), counters, output: [], reads: [] }
  parser.output.reserve(16)
  parser.reads.reserve(16)
  parser.comparison() catch TooDeep(_) { fail parser.input.error("nested too deeply") }
  parser.input.expect_end()
  Parsed { program: take parser.output, reads: take parser.reads }
}

// Whether a formula could refer to a counter with this name.
pub fn is_name(text: Str) -> Bool {
  var input = scan.new(text)
  not eat_name(edit input).is_empty() and input.is_at_end()
}

// Each of its methods reads one level of precedence, from the loosest to the tightest.
type Parser {
  input: Scanner,
  counters: read Set<Text>,
  output: List<Instruction>,
  reads: List<Size>,
}

// Comparisons don't chain, since "1 < n < 5" would always be true if it were read from the left.
fn Parser.comparison(edit self) {
  left = @output.size
  @sum()
  if @eat_comparison() is some(comparison) {
    right = @output.size
    @sum()
    formula.push_binary(edit @output, :compare(comparison), left, right)
  }
}

inline fn Parser.eat_comparison(edit self) -> Comparison? {
  if try @input.skip_to_token() is not '<' | '>' | '=' | '!' { return none }
  if @input.eat("<=") { return :at_most }
  if @input.eat(">=") { return :at_least }
  if @input.eat("<") { return :less }
  if @input.eat(">") { return :greater }
  if @input.eat("==") { return :equal }
  if @input.eat("!=") { :unequal } else { none }
}

fn Parser.sum(edit self) {
  left = @output.size
  @product()
  while @eat_operator("+", :add, "-", :subtract) is some(operator) {
    right = @output.size
    @product()
    formula.push_binary(edit @output, operator, left, right)
  }
}

fn Parser.product(edit self) {
  left = @output.size
  @signed_power()
  while @eat_operator("*", :multiply, "/", :divide) is some(operator) {
    right = @output.size
    @signed_power()
    formula.push_binary(edit @output, operator, left, right)
  }
}

inline fn Parser.eat_operator(edit self, a: Str, for_a: Binary, b: Str, for_b: Binary) -> Binary? {
  if @input.eat_token(a) { for_a } else if @input.eat(b) { for_b } else { none }
}

// As on paper, -2^2 is -4, and 2^3^2 is 2^9.
fn Parser.signed_power(edit self) {
  max_depth 500  // Far more than a real formula needs, and little enough to fit on the stack.

  if @input.eat_token("-") {
    @signed_power()
    @output.push(:unary(:negate))
    return
  }

  @operand()
  if @input.eat_token("^") {
    @signed_power()
    @output.push(:binary(:power))
  }
}

fn Parser.operand(edit self) {
  if @input.eat_token("(") {
    @comparison()
    @input.expect_token(")")
    return
  }

  if @input.skip_to_token() is some(byte) and decimal.has(byte) { return @number() }

  start = @input.offset()
  name = eat_name(edit @input)
  if name.is_empty() { fail @input.error("expected a number, a counter or \"(\"") }
  if @input.eat_token("(") { return @call(name, start) }
  counter = @counters.position(name) else fail @input.error_at(start, "no counter is named {name}")
  @output.push(:count(counter))
  @reads.push(counter)
}

const digits = ascii_set("0123456789")
const decimal = ascii_set("0123456789.")

fn Parser.number(edit self) {
  start = @input.offset()
  @input.skip_while(decimal)
  if @input.eat("e") or @input.eat("E") {
    _ = @input.eat("-") or @input.eat("+")
    @input.skip_while(digits)
  }

  number = @input.text_since(start).to_float() else fail @input.error_at(start, "invalid number")
  @output.push(:number(number))
}

// Reads a function's arguments and its closing parenthesis.
fn Parser.call(edit self, name: Str, start: Size) {
  (instruction, arguments) =
    function(name) else fail @input.error_at(start, "no function is named {name}")

  first = @output.size
  var last = first
  for argument in 0..arguments {
    if argument > 0 { @input.expect_token(",") }
    last = @output.size
    @comparison()
  }

  @input.expect_token(")")
  if instruction is :binary(operator) {
    formula.push_binary(edit @output, operator, first, last)
  } else {
    @output.push(instruction)
  }
}

// A function's instruction, and how many arguments it takes.
table function(name: Str) -> (Instruction, Int)? {
  "abs"   => (:unary(:abs), 1)
  "floor" => (:unary(:floor), 1)
  "sqrt"  => (:unary(:sqrt), 1)
  "exp"   => (:unary(:exp), 1)
  "ln"    => (:unary(:ln), 1)
  "min"   => (:binary(:min), 2)
  "max"   => (:binary(:max), 2)
  "if"    => (:choose, 3)
  else    => none
}

const ascii_in_names = ascii_set_where(c => c.is_letter() or c.is_digit() or c == '_')

fn eat_name(edit input: Scanner) -> Str {
  if input.peek_byte() is some(first) and first.is_digit() { return "" }
  start = input.offset()
  input.skip_while(ascii_in_names)
  if input.peek_byte() is some(0x80..=0xff) {
    _ = input.eat_chars_while(c => unicode.is_letter(c) or c.is_digit() or c == '_')
  }

  input.text_since(start)
}
