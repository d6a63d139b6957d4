// The formula of a rate or a measure, such as "0.3 * healthy * sick", in the form that runs.
//
// Nothing here regroups a sum or a product, so each value is rounded just as its text says.

part proofs/formula

import ./counts { Count, Term }

// Multiplying this by two counts can't overflow. A law with a larger factor runs as a program.
pub type Factor = F64 where 0.0 <= it <= 1e20

// An event's formula gives 0 while the event lacks its inputs. The usual laws have cases of their
// own, which are quicker than any program. Each is a number and the positions of counters.
pub type Formula =
  | constant(F64)
  // k * min(a, b), which is k * a if they're the same counter.
  | servers(Factor, Size, Size)
  // k * a * b
  | mass_action(Factor, Size, Size)
  | program(List<Instruction>)

// An instruction works on one value, which is the last operand in postfix order. The operands
// before it wait on a stack, so even a very long formula runs without recursion.
pub type Instruction =
  // These end the program with 0 if an input is missing. `needs` is about the last `input`.
  | needs_one(Size)
  | input(Size)
  | needs(Count)
  // These put the value on the stack, and start a new one.
  | number(F64)
  | count(Size)
  // So do these, which stand for a + b + … and k * a. A position that doesn't fit isn't fused.
  | sum_of_two(u32, u32)
  | sum_of_three(u32, u32, u32)
  | sum_of_four(u32, u32, u32, u32)
  | scaled(F64, u32)
  // These take their other operands from the stack.
  | add
  | multiply
  | divide
  | binary(Binary)
  | choose
  | unary(Unary)
  // These hold their right operand, and so do the work of two instructions.
  | add_number(F64)
  | add_count(Size)
  | add_scaled(F64, u32)
  | subtract_count(Size)
  | multiply_number(F64)
  | multiply_count(Size)
  | divide_number(F64)
  | divide_count(Size)
  | min_number(F64)
  | min_count(Size)
  | max_number(F64)

pub type Unary = negate | abs | floor | sqrt | exp | ln
pub type Binary = add | subtract | multiply | divide | power | min | max | compare(Comparison)
pub type Comparison = at_most | at_least | less | greater | equal | unequal

// The formula that runs a program, for an event with these terms. A measure has no terms.
pub fn of(program: [Instruction], terms: [Term]) -> Formula {
  claim every term in terms { result.waits_for(term) }

  // Nothing else holds the event back, or alters its rate.
  claim every counts: List<Count> {
    if has_inputs(terms, counts) { result.agrees_with(program, counts) }
  }

  if usual_law(program) is some(law) and terms.all(term => law.allows_for(term)) { return law }

  var whole = List<Instruction>()
  whole.reserve_exact(terms.sum(term => min(term.consumed, 2)) + program.size)
  for at, term in terms {
    invariant every done in terms[..at] { checks_input(whole, done) }
    invariant every counts: List<Count> { not has_inputs(terms, counts) or all_pass(whole, counts) }

    if term.consumed == 1 { whole.push(:needs_one(term.counter)) }
    if term.consumed > 1 { whole.extend([:input(term.counter), :needs(term.consumed)]) }
  }

  prove every counts: List<Count> {
    if all_pass(whole, counts) and has_no_needs(program) {
      identical(machine_after(whole + program, counts).value, machine_after(program, counts).value)
    }
  } by {
    checks_leave_no_trace(whole, program, counts)
  }

  whole.extend(program)
  :program(whole)
}

spec fn has_inputs(terms: [Term], counts: [Count]) -> Bool {
  every term in terms { term.is_covered_by(counts) }
}

spec fn Formula.agrees_with(self, program: [Instruction], counts: [Count]) -> Bool {
  not has_no_needs(program) or identical(@value(counts), machine_after(program, counts).value)
}

// The parser writes none. One could pick up an `input` that's put before it.
spec fn has_no_needs(program: [Instruction]) -> Bool {
  every it in program { it is not :needs(_) }
}

// The value is sure to be 0 while the term's input is missing.
pub spec fn Formula.waits_for(self, term: Term) -> Bool {
  if self is :program(program) { checks_input(program, term) } else { @allows_for(term) }
}

spec fn checks_input(program: [Instruction], term: Term) -> Bool {
  term.consumed == 0 or any at in 0..program.size { checks_at(program, at, term) }
}

spec fn checks_at(program: [Instruction], at: Int, term: Term) -> Bool {
  match program.get(at) {
    some(:needs_one(a)) => a == term.counter and term.consumed == 1
    some(:input(a)) =>
      a == term.counter and program.get(at + 1) is some(:needs(amount)) and amount == term.consumed
    else => false
  }
}

fn usual_law(program: [Instruction]) -> Formula? {
  claim every counts: List<Count> {
    result is not some(law) or law.agrees_with(program, counts)
  } by {
    if program.size > 2 { machine_goes_on(program, 2, counts) }
    if result is some(:servers(k, a, _) | :mass_action(k, a, _)) {
      one_changes_nothing(k, count_at(counts, a))
    }

    if result is some(:servers(_, a, b)) { min_converts(count_at(counts, a), count_at(counts, b)) }
  }

  match program {
    [:number(k)] => :constant(k)
    [:count(a)] => :servers(1.0, a, a)
    [:scaled(k, a)] => :servers(try Factor.of(k), a, a)
    [:count(a), :min_count(b)] => :servers(1.0, a, b)
    [:count(a), :min_count(b), :multiply_number(k)] => :servers(try Factor.of(k), a, b)
    [:count(a), :multiply_count(b)] => :mass_action(1.0, a, b)
    [:scaled(k, a), :multiply_count(b)] => :mass_action(try Factor.of(k), a, b)
    else => none
  }
}

// Whether the law is 0 by itself if the term's input is missing, as "2 * sick" is if nobody is
// sick.
fn Formula.allows_for(self, term: Term) -> Bool {
  match self {
    :servers(_, a, b) | :mass_action(_, a, b) if term.consumed == 1 =>
      term.counter == a or term.counter == b
    else => term.consumed == 0
  }
}

// Applies an operator to the program's last two operands, which start at `left` and `right`.
pub fn push_binary(edit program: List<Instruction>, operator: Binary, left: Size, right: Size) {
  can_swap = right == left + 1 and operator is :add | :multiply | :min | :max
  from_left = if can_swap { operator.holding(program[left]) } else { none }
  from_right = if program.size == right + 1 { operator.holding(program[right]) } else { none }

  if from_left is some(instruction) and (from_right is none or program[left] is :number(_)) {
    program.remove(left)
    program.push(instruction)
  } else if from_right is some(instruction) {
    program[right] = instruction
  } else {
    program.push(match operator {
      :add => :add
      :multiply => :multiply
      :divide => :divide
      else => :binary(operator)
    })
  }

  if program.size == left + 2 and fused(program[left], program[left + 1]) is some(instruction) {
    program.pop()
    program[left] = instruction
  }
}

// The one instruction that does what these two do, if there is one.
fn fused(first: Instruction, second: Instruction) -> Instruction? {
  match (first, second) {
    (:count(a), :multiply_number(k)) => :scaled(k, try u32.of(a))
    (:count(a), :add_count(b)) => :sum_of_two(try u32.of(a), try u32.of(b))
    (:sum_of_two(a, b), :add_count(c)) => :sum_of_three(a, b, try u32.of(c))
    (:sum_of_three(a, b, c), :add_count(d)) => :sum_of_four(a, b, c, try u32.of(d))
    else => none
  }
}

// The one instruction that applies the operator with this right operand, if there is one.
fn Binary.holding(self, operand: Instruction) -> Instruction? {
  match (self, operand) {
    (:add, :number(k)) => :add_number(k)
    (:add, :count(a)) => :add_count(a)
    (:add, :scaled(k, a)) => :add_scaled(k, a)
    (:subtract, :number(k)) => :add_number(-k)
    (:subtract, :count(a)) => :subtract_count(a)
    (:multiply, :number(k)) => :multiply_number(k)
    (:multiply, :count(a)) => :multiply_count(a)
    (:divide, :number(k)) => :divide_number(k)
    (:divide, :count(a)) => :divide_count(a)
    (:min, :number(k)) => :min_number(k)
    (:min, :count(a)) => :min_count(a)
    (:max, :number(k)) => :max_number(k)
    else => none
  }
}

// The counters that its value depends on, including the inputs that it checks. Some may repeat.
pub fn Formula.counters(self) -> List<Size> {
  claim every counter: Size { result.has(counter) == @reads(counter) }

  match self {
    :constant(_) => []
    :servers(_, a, b) | :mass_action(_, a, b) => [a, b]
    :program(program) => {
      var all = List<Size>()
      all.reserve(4 * program.size)
      for instruction in program { instruction.list_counters(edit all) }

      all
    }
  }
}

inline fn Instruction.list_counters(self, edit all: List<Size>) {
  claim every counter: Size {
    all.has(counter) == ((old all).has(counter) or @reads(counter))
  }

  match self {
    :needs_one(a) | :input(a) | :count(a) | :add_count(a) | :subtract_count(a) => all.push(a)
    :multiply_count(a) | :divide_count(a) | :min_count(a) => all.push(a)
    :scaled(_, a) | :add_scaled(_, a) => all.push(a)
    :sum_of_two(a, b) => all.extend([a, b])
    :sum_of_three(a, b, c) => all.extend([a, b, c])
    :sum_of_four(a, b, c, d) => all.extend([a, b, c, d])
    else => {}
  }
}

pub spec fn Formula.reads(self, counter: Int) -> Bool {
  opaque

  match self {
    :constant(_) => false
    :servers(_, a, b) | :mass_action(_, a, b) => counter == a or counter == b
    :program(program) => any instruction in program { instruction.reads(counter) }
  }
}

// What the formula gives for these counts.
pub spec fn Formula.value(self, counts: [Count]) -> F64 {
  opaque

  match self {
    :constant(k) => k
    :mass_action(k, a, b) => k * float_at(counts, a) * float_at(counts, b)
    :servers(k, a, b) => k * F64(min(count_at(counts, a), count_at(counts, b)))
    :program(program) => machine_after(program, counts).value
  }
}

// The value only changes if a counter that it reads does.
pub proof fn value_stays(formula: Formula, before: [Count], after: [Count]) {
  require before.size == after.size
  require every at in 0..after.size { before[at] == after[at] or not formula.reads(at) }

  claim identical(formula.value(before), formula.value(after))

  if formula is :program(program) { machine_stays(program, before, after) }
}

// The value is 0 while an input that it waits for is missing.
pub proof fn value_waits(formula: Formula, term: Term, counts: [Count]) {
  require formula.waits_for(term)

  claim formula.value(counts) == 0.0 or term.is_covered_by(counts)

  if formula is :program(program) { machine_waits(program, term, counts) }
}

// How much scratch space is enough for `evaluate`.
pub fn Formula.stack_size(self) -> Size {
  if self is :program(program) { program.count(it => it.pushes()) } else { 0 }
}

fn Instruction.pushes(self) -> Bool {
  self is :number(_)
    | :count(_)
    | :sum_of_two(..)
    | :sum_of_three(..)
    | :sum_of_four(..)
    | :scaled(..)
}

// `stack` is scratch space, which the caller keeps so that no call has to allocate.
pub inline fn Formula.evaluate(self, counts: [Count], edit stack: [F64]) -> F64 {
  claim identical(result, @value(counts))

  match self {
    :constant(k) => k
    :mass_action(k, a, b) => k * F64(counts[a]) * F64(counts[b])
    :servers(k, a, b) => k * F64(min(counts[a], counts[b]))
    :program(program) => run(program, counts, edit stack)
  }
}

inline fn run(program: [Instruction], counts: [Count], edit stack: [F64]) -> F64 {
  claim identical(result, machine_after(program, counts).value)

  var value = 0.0, depth = 0, held = 0
  for at, instruction in program {
    spec machine = machine_after(program[..at], counts)

    invariant not machine.has_ended and identical(machine.value, value) and machine.held == held
    invariant depth == machine.stack.size and depth <= stack.size
    invariant every i in 0..depth { identical(stack[i], machine.stack[i]) }

    proof machine_goes_on(program, at, counts)
    value = match instruction {
      :needs_one(a) => if counts[a] == 0 { return 0.0 } else { value }
      :input(a) => {
        held = counts[a]
        value
      }
      :needs(amount) => if held < amount { return 0.0 } else { value }
      :number(k) => start(edit stack, edit depth, value, k)
      :count(a) => start(edit stack, edit depth, value, F64(counts[a]))
      :sum_of_two(a, b) => start(edit stack, edit depth, value, F64(counts[a]) + F64(counts[b]))
      :sum_of_three(a, b, c) => {
        sum = F64(counts[a]) + F64(counts[b]) + F64(counts[c])
        start(edit stack, edit depth, value, sum)
      }
      :sum_of_four(a, b, c, d) => {
        sum = F64(counts[a]) + F64(counts[b]) + F64(counts[c]) + F64(counts[d])
        start(edit stack, edit depth, value, sum)
      }
      :scaled(k, a) => start(edit stack, edit depth, value, k * F64(counts[a]))
      :add => pop(stack, edit depth) + value
      :multiply => pop(stack, edit depth) * value
      :divide => pop(stack, edit depth) / value
      :binary(operator) => operator.apply(pop(stack, edit depth), value)
      :choose => {
        if_true = pop(stack, edit depth)
        condition = pop(stack, edit depth)
        if condition.is_nan() { condition } else if condition != 0.0 { if_true } else { value }
      }
      :unary(operator) => operator.apply(value)
      :add_number(k) => value + k
      :add_scaled(k, a) => value + k * F64(counts[a])
      :add_count(a) => value + F64(counts[a])
      :subtract_count(a) => value - F64(counts[a])
      :multiply_number(k) => value * k
      :multiply_count(a) => value * F64(counts[a])
      :divide_number(k) => value / k
      :divide_count(a) => value / F64(counts[a])
      :min_number(k) => min(value, k)
      :min_count(a) => min(value, F64(counts[a]))
      :max_number(k) => max(value, k)
    }
  }

  value
}

// Puts the value on the stack, and returns the next one.
inline fn start(edit stack: [F64], edit depth: Int, value: F64, next: F64) -> F64 {
  stack[depth] = value
  depth += 1
  next
}

inline fn pop(stack: [F64], edit depth: Int) -> F64 {
  depth -= 1
  stack[depth]
}

fn Unary.apply(self, x: F64) -> F64 {
  match self {
    :negate => -x
    :abs => x.abs()
    :floor => x.floor()
    :sqrt => x.sqrt()
    :exp => x.exp()
    :ln => x.ln()
  }
}

// A NaN always gets through, so that a mistake such as 0 / 0 can't turn into a plausible value.
fn Binary.apply(self, a: F64, b: F64) -> F64 {
  match self {
    :add => a + b
    :subtract => a - b
    :multiply => a * b
    :divide => a / b
    :min => min(a, b)
    :max => max(a, b)
    :power | :compare(_) if a.is_nan() or b.is_nan() => F64.nan()
    :power => a.pow(b)
    :compare(comparison) => if comparison.holds(a, b) { 1.0 } else { 0.0 }
  }
}

fn Comparison.holds(self, a: F64, b: F64) -> Bool {
  match self {
    :at_most => a <= b
    :at_least => a >= b
    :less => a < b
    :greater => a > b
    :equal => a == b
    :unequal => a != b
  }
}
