// Reads the text of a rate's or a measure's formula.
//
// A formula is text and not a function so that the package can see which counters it reads. Nobody
// has to list those by hand, where a forgotten one would silently leave a value out of date.

import scan { Scanner }
import unicode
import ./formula { Binary, Comparison, Instruction }

// `counters` has the names that the formula may use, in the order of their positions.
pub fn parse(text: Str, counters: Set<Text>) -> List<Instruction> fails scan.ParseError {
  var parser = Parser { text, counters, output: [] }
  parser.output.reserve(16)
  parser.comparison() catch TooDeep(_) { fail parser.error(parser.at, "nested too deeply") }
  _ = parser.next_byte()
  if parser.at < text.size {
    var rest = parser.scanner()
    rest.expect_end()
  }

  take parser.output
}

// Whether a formula could refer to a counter with this name.
pub fn is_name(text: Str) -> Bool { not text.is_empty() and end_of_name(text, 0) == text.size }

// Each of its methods reads one level of precedence, from the loosest to the tightest.
type Parser { text: Str, at: Size = 0, counters: read Set<Text>, output: List<Instruction> }

// Comparisons don't chain, since "1 < n < 5" would always be true if it were read from the left.
fn Parser.comparison(edit self) {
  left = @output.size
  @sum()
  if @eat_comparison() is some(comparison) {
    right = @output.size
    @sum()
    formula.push_binary(edit @output, :compare(comparison), left, right)
  }
}

inline fn Parser.eat_comparison(edit self) -> Comparison? {
  first = @next_byte()
  if first is not '<' | '>' | '=' | '!' { return none }
  (comparison, size) = match (first, @text.get(@at + 1) == '=') {
    ('<', true) => (Comparison.at_most, 2)
    ('>', true) => (Comparison.at_least, 2)
    ('<', false) => (Comparison.less, 1)
    ('>', false) => (Comparison.greater, 1)
    ('=', true) => (Comparison.equal, 2)
    ('!', true) => (Comparison.unequal, 2)
    else => return none
  }

  @at += size
  comparison
}

fn Parser.sum(edit self) {
  left = @output.size
  @product()
  while @eat_operator('+', :add, '-', :subtract) is some(operator) {
    right = @output.size
    @product()
    formula.push_binary(edit @output, operator, left, right)
  }
}

fn Parser.product(edit self) {
  left = @output.size
  @signed_power()
  while @eat_operator('*', :multiply, '/', :divide) is some(operator) {
    right = @output.size
    @signed_power()
    formula.push_binary(edit @output, operator, left, right)
  }
}

inline fn Parser.eat_operator(edit self, a: u8, for_a: Binary, b: u8, for_b: Binary) -> Binary? {
  if @eat(a) { for_a } else if @eat(b) { for_b } else { none }
}

// As on paper, -2^2 is -4, and 2^3^2 is 2^9.
fn Parser.signed_power(edit self) {
  max_depth 500  // Far more than a real formula needs, and little enough to fit on the stack.

  if @eat('-') {
    @signed_power()
    @output.push(:unary(:negate))
    return
  }

  @operand()
  if @eat('^') {
    @signed_power()
    @output.push(:binary(:power))
  }
}

fn Parser.operand(edit self) {
  if @eat('(') {
    @comparison()
    @require_token(")")
    return
  }

  if @next_byte() is '0'..='9' | '.' { return @number() }

  start = @at
  @at = end_of_name(@text, start)
  name = @text[start..@at]
  if name.is_empty() { fail @error(start, "expected a number, a counter or \"(\"") }
  if @eat('(') { return @call(name, start) }
  counter = @counters.position(name) else fail @error(start, "no counter is named {name}")
  @output.push(:count(counter))
}

const digits = ascii_set("0123456789")
const decimal = ascii_set("0123456789.")

fn Parser.number(edit self) {
  start = @at
  @skip(decimal)
  if @text.get(@at) is some('e' | 'E') {
    @at += if @text.get(@at + 1) is some('-' | '+') { 2 } else { 1 }
    @skip(digits)
  }

  number = @text[start..@at].to_float() else fail @error(start, "invalid number")
  @output.push(:number(number))
}

// Reads a function's arguments and its closing parenthesis.
fn Parser.call(edit self, name: Str, start: Size) {
  (instruction, arguments) = function(name) else fail @error(start, "no function is named {name}")

  first = @output.size
  var last = first
  for argument in 0..arguments {
    if argument > 0 { @require_token(",") }
    last = @output.size
    @comparison()
  }

  @require_token(")")
  if instruction is :binary(operator) {
    formula.push_binary(edit @output, operator, first, last)
  } else {
    @output.push(instruction)
  }
}

// A function's instruction, and how many arguments it takes.
table function(name: Str) -> (Instruction, Int)? {
  "abs"   => (:unary(:abs), 1)
  "floor" => (:unary(:floor), 1)
  "sqrt"  => (:unary(:sqrt), 1)
  "exp"   => (:unary(:exp), 1)
  "ln"    => (:unary(:ln), 1)
  "min"   => (:binary(:min), 2)
  "max"   => (:binary(:max), 2)
  "if"    => (:choose, 3)
  else    => none
}

// Over a few bytes, a table is quicker than an AsciiSet.
const is_ascii_in_name =
  List.filled_by(256, byte => u8(byte) is 'a'..='z' | 'A'..='Z' | '0'..='9' | '_')

// Returns `start` if no name starts there.
fn end_of_name(text: Str, start: Size) -> Size {
  if text.get(start) is some(first) and first.is_digit() { return start }
  var at = start
  while at < text.size and is_ascii_in_name[text[at]] { at += 1 }
  if text.get(at) is not some(0x80..=0xff) { return at }

  var rest = scan.new(text[at..])
  at + rest.eat_chars_while(c => unicode.is_letter(c) or c.is_digit() or c == '_').size
}

// No token starts with this.
const end_of_text: u8 = 0

// Skips any spaces, and returns the byte after them.
inline fn Parser.next_byte(edit self) -> u8 {
  while @text.get(@at) is some(byte) {
    if not byte.is_space() { return byte }
    @at += 1
  }

  end_of_text
}

inline fn Parser.skip(edit self, set: AsciiSet) {
  while @at < @text.size and set.has(@text[@at]) { @at += 1 }
}

inline fn Parser.eat(edit self, token: u8) -> Bool {
  if @next_byte() != token { return false }
  @at += 1
  true
}

fn Parser.require_token(edit self, token: Str) {
  if @eat(token[0]) { return }
  var rest = @scanner()
  rest.expect_token(token)
}

// A Scanner takes several times as long over each token, so it's only used to word the errors.
fn Parser.scanner(self) -> Scanner {
  var rest = scan.new(@text)
  _ = rest.eat(@text[..@at])
  rest
}

fn Parser.error(self, at: Size, message: Str) -> scan.ParseError {
  scan.new(@text).error_at(at, message)
}
