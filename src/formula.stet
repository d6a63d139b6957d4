// Rate formulas, such as "0.3 * healthy * sick / (healthy + sick)", in the form that runs.
//
// Nothing here regroups a sum or a product, so each value is rounded just as its text says.

import hint
import ./counts { Count }

// The usual laws have cases of their own, which are quicker than any program. Each is a number and
// the positions of counters.
pub type Formula =
  | constant(F64)
  // k * a
  | proportional(F64, Size)
  // k * a * b
  | mass_action(F64, Size, Size)
  // k * min(a, b)
  | servers(F64, Size, Size)
  | program(List<Instruction>)

// An instruction works on one value, which is the last operand in postfix order. The operands
// before it wait on a stack, so even a very long formula runs without recursion.
pub type Instruction =
  // These put the value on the stack, and start a new one.
  | number(F64)
  | count(Size)
  // These take their other operands from the stack.
  | add
  | multiply
  | divide
  | binary(Binary)
  | choose
  | unary(Unary)
  // These hold their right operand, and so do the work of two instructions.
  | add_number(F64)
  | add_count(Size)
  | subtract_count(Size)
  | multiply_number(F64)
  | multiply_count(Size)
  | divide_number(F64)
  | divide_count(Size)
  | min_number(F64)
  | min_count(Size)
  | max_number(F64)

pub type Unary = negate | abs | floor | sqrt | exp | ln
pub type Binary = add | subtract | multiply | divide | power | min | max | compare(Comparison)
pub type Comparison = at_most | at_least | less | greater | equal | unequal

pub fn of(program: [Instruction]) -> Formula {
  match program {
    [:number(k)] => :constant(k)
    [:count(a)] => :proportional(1.0, a)
    [:count(a), :multiply_number(k)] => :proportional(k, a)
    [:count(a), :multiply_count(b)] => :mass_action(1.0, a, b)
    [:count(a), :multiply_number(k), :multiply_count(b)] => :mass_action(k, a, b)
    [:count(a), :min_count(b)] => :servers(1.0, a, b)
    [:count(a), :min_count(b), :multiply_number(k)] => :servers(k, a, b)
    else => :program(copy program)
  }
}

// Applies an operator to the program's last two operands, which start at `left` and `right`.
pub fn push_binary(edit program: List<Instruction>, operator: Binary, left: Size, right: Size) {
  can_swap = right == left + 1 and operator is :add | :multiply | :min | :max
  from_left = if can_swap { operator.holding(program[left]) } else { none }
  from_right = if program.size == right + 1 { operator.holding(program[right]) } else { none }

  if from_left is some(instruction) and (from_right is none or program[left] is :number(_)) {
    program.remove(left)
    program.push(instruction)
  } else if from_right is some(instruction) {
    program[right] = instruction
  } else {
    program.push(match operator {
      :add => :add
      :multiply => :multiply
      :divide => :divide
      else => :binary(operator)
    })
  }
}

// The one instruction that applies the operator with this right operand, if there is one.
fn Binary.holding(self, operand: Instruction) -> Instruction? {
  match (self, operand) {
    (:add, :number(k)) => :add_number(k)
    (:add, :count(a)) => :add_count(a)
    (:subtract, :number(k)) => :add_number(-k)
    (:subtract, :count(a)) => :subtract_count(a)
    (:multiply, :number(k)) => :multiply_number(k)
    (:multiply, :count(a)) => :multiply_count(a)
    (:divide, :number(k)) => :divide_number(k)
    (:divide, :count(a)) => :divide_count(a)
    (:min, :number(k)) => :min_number(k)
    (:min, :count(a)) => :min_count(a)
    (:max, :number(k)) => :max_number(k)
    else => none
  }
}

// Whether the value is sure to be 0 when this counter is.
pub fn Formula.is_zero_without(self, counter: Size) -> Bool {
  match self {
    :proportional(k, a) => counter == a and k.is_finite()
    :servers(k, a, b) => (counter == a or counter == b) and k.is_finite()
    // If k * a overflowed, multiplying it by 0 would give NaN.
    :mass_action(k, a, b) => (counter == a or counter == b) and k.abs() < 1e280
    :constant(_) | :program(_) => false
  }
}

// How much scratch space is enough for `evaluate`.
pub fn Formula.stack_size(self) -> Size {
  if self is :program(program) { program.count(it => it is :number(_) | :count(_)) } else { 0 }
}

// `stack` is scratch space, which the caller keeps so that no call has to allocate.
pub inline fn Formula.evaluate(self, counts: [Count], edit stack: [F64]) -> F64 {
  match self {
    :constant(k) => k
    :proportional(k, a) => k * F64(counts[a])
    :mass_action(k, a, b) => k * F64(counts[a]) * F64(counts[b])
    :servers(k, a, b) => k * F64(min(counts[a], counts[b]))
    :program(program) => run(program, counts, edit stack)
  }
}

fn run(program: [Instruction], counts: [Count], edit stack: [F64]) -> F64 {
  hint.no_inline()

  var value = 0.0, depth = 0
  for instruction in program {
    value = match instruction {
      :number(k) => {
        push(edit stack, edit depth, value)
        k
      }
      :count(a) => {
        push(edit stack, edit depth, value)
        F64(counts[a])
      }
      :add => pop(stack, edit depth) + value
      :multiply => pop(stack, edit depth) * value
      :divide => pop(stack, edit depth) / value
      :binary(operator) => operator.apply(pop(stack, edit depth), value)
      :choose => {
        if_true = pop(stack, edit depth)
        condition = pop(stack, edit depth)
        if condition.is_nan() { condition } else if condition != 0.0 { if_true } else { value }
      }
      :unary(operator) => operator.apply(value)
      :add_number(k) => value + k
      :add_count(a) => value + F64(counts[a])
      :subtract_count(a) => value - F64(counts[a])
      :multiply_number(k) => value * k
      :multiply_count(a) => value * F64(counts[a])
      :divide_number(k) => value / k
      :divide_count(a) => value / F64(counts[a])
      :min_number(k) => min(value, k)
      :min_count(a) => min(value, F64(counts[a]))
      :max_number(k) => max(value, k)
    }
  }

  value
}

inline fn push(edit stack: [F64], edit depth: Int, value: F64) {
  stack[depth] = value
  depth += 1
}

inline fn pop(stack: [F64], edit depth: Int) -> F64 {
  depth -= 1
  stack[depth]
}

fn Unary.apply(self, x: F64) -> F64 {
  hint.no_inline()  // Inlined, the constants of exp and ln would slow every other instruction.

  match self {
    :negate => -x
    :abs => x.abs()
    :floor => x.floor()
    :sqrt => x.sqrt()
    :exp => x.exp()
    :ln => x.ln()
  }
}

// A NaN always gets through, so that a mistake such as 0 / 0 can't turn into a plausible rate.
fn Binary.apply(self, a: F64, b: F64) -> F64 {
  hint.no_inline()

  match self {
    :add => a + b
    :subtract => a - b
    :multiply => a * b
    :divide => a / b
    :min => min(a, b)
    :max => max(a, b)
    :power | :compare(_) if a.is_nan() or b.is_nan() => F64.nan()
    :power => a.pow(b)
    :compare(comparison) => if comparison.holds(a, b) { 1.0 } else { 0.0 }
  }
}

fn Comparison.holds(self, a: F64, b: F64) -> Bool {
  match self {
    :at_most => a <= b
    :at_least => a >= b
    :less => a < b
    :greater => a > b
    :equal => a == b
    :unequal => a != b
  }
}
