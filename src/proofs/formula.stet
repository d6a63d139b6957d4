// What a program means, with no scratch space, and why its value only depends on what it reads.

part of formula

// `held` is the count of the last `input`. A program ends early if an input is missing.
spec data Machine {
  value: F64 = 0.0,
  stack: List<F64> = [],
  held: Int = 0,
  has_ended: Bool = false,
}

spec fn machine_after(program: [Instruction], counts: [Count]) -> Machine {
  last = program.last() else return Machine {}
  before = machine_after(program[..program.size - 1], counts)
  if before.has_ended { before } else { before.after(last, counts) }
}

spec fn Machine.after(self, instruction: Instruction, counts: [Count]) -> Machine {
  ended = Machine { has_ended: true }
  match instruction {
    :needs_one(a) => if count_at(counts, a) == 0 { ended } else { self }
    :input(a) => Machine { ..self, held: count_at(counts, a) }
    :needs(amount) => if @held < amount { ended } else { self }
    :number(k) => @starting(k)
    :count(a) => @starting(float_at(counts, a))
    :sum_of_two(a, b) => @starting(float_at(counts, a) + float_at(counts, b))
    :sum_of_three(a, b, c) =>
      @starting(float_at(counts, a) + float_at(counts, b) + float_at(counts, c))
    :sum_of_four(a, b, c, d) => @starting(
      float_at(counts, a) + float_at(counts, b) + float_at(counts, c) + float_at(counts, d)
    )
    :scaled(k, a) => @starting(k * float_at(counts, a))
    :add => @using(1, @operand(1) + @value)
    :multiply => @using(1, @operand(1) * @value)
    :divide => @using(1, @operand(1) / @value)
    :binary(operator) => @using(1, operator.apply(@operand(1), @value))
    :choose if @operand(2).is_nan() => @using(2, @operand(2))
    :choose => @using(2, if @operand(2) != 0.0 { @operand(1) } else { @value })
    :unary(operator) => @giving(operator.apply(@value))
    :add_number(k) => @giving(@value + k)
    :add_scaled(k, a) => @giving(@value + k * float_at(counts, a))
    :add_count(a) => @giving(@value + float_at(counts, a))
    :subtract_count(a) => @giving(@value - float_at(counts, a))
    :multiply_number(k) => @giving(@value * k)
    :multiply_count(a) => @giving(@value * float_at(counts, a))
    :divide_number(k) => @giving(@value / k)
    :divide_count(a) => @giving(@value / float_at(counts, a))
    :min_number(k) => @giving(min(@value, k))
    :min_count(a) => @giving(min(@value, float_at(counts, a)))
    :max_number(k) => @giving(max(@value, k))
  }
}

spec fn Machine.giving(self, value: F64) -> Machine { Machine { ..self, value } }

spec fn Machine.starting(self, value: F64) -> Machine {
  Machine { ..self, value, stack: @stack + [@value] }
}

spec fn Machine.using(self, operands: Size, value: F64) -> Machine {
  Machine { ..self, value, stack: @stack[..max(@stack.size - operands, 0)] }
}

// The code panics wherever these two fall back on 0.
spec fn Machine.operand(self, depth: Int) -> F64 { @stack.get(@stack.size - depth) else 0.0 }
spec fn count_at(counts: [Count], counter: Int) -> Count { counts.get(counter) else 0 }

spec fn float_at(counts: [Count], counter: Int) -> F64 { F64(count_at(counts, counter)) }

spec fn Instruction.reads(self, counter: Int) -> Bool {
  match self {
    :needs_one(a) | :input(a) | :count(a) | :add_count(a) | :subtract_count(a) => a == counter
    :multiply_count(a) | :divide_count(a) | :min_count(a) => a == counter
    :scaled(_, a) | :add_scaled(_, a) => a == counter
    :sum_of_two(a, b) => a == counter or b == counter
    :sum_of_three(a, b, c) => a == counter or b == counter or c == counter
    :sum_of_four(a, b, c, d) => a == counter or b == counter or c == counter or d == counter
    else => false
  }
}

proof fn machine_goes_on(program: [Instruction], at: Int, counts: [Count]) {
  require 0 <= at < program.size

  spec before = machine_after(program[..at], counts)
  spec next = machine_after(program[..at + 1], counts)

  claim before.has_ended or identical(next, before.after(program[at], counts))
  claim if next.has_ended { identical(machine_after(program, counts), next) }

  if at + 1 < program.size { machine_goes_on(program[..program.size - 1], at, counts) }
}

proof fn machine_stays(program: [Instruction], before: [Count], after: [Count]) {
  require before.size == after.size
  require every instruction in program {
    every at in 0..after.size { before[at] == after[at] or not instruction.reads(at) }
  }

  claim identical(machine_after(program, before), machine_after(program, after))

  if program.last() is some(last) {
    machine_stays(program[..program.size - 1], before, after)
    instruction_stays(machine_after(program[..program.size - 1], before), last, before, after)
  }
}

proof fn instruction_stays(machine: Machine, last: Instruction, before: [Count], after: [Count]) {
  require before.size == after.size
  require every at in 0..after.size { before[at] == after[at] or not last.reads(at) }

  claim identical(machine.after(last, before), machine.after(last, after))
}

proof fn machine_waits(program: [Instruction], term: Term, counts: [Count]) {
  claim if checks_input(program, term) and not term.is_covered_by(counts) {
    machine_after(program, counts).value == 0.0
  }

  prove every at in 0..program.size {
    if checks_at(program, at, term) and not term.is_covered_by(counts) {
      machine_after(program, counts).has_ended
    }
  } by {
    if at + 1 < program.size { machine_goes_on(program, at + 1, counts) }
  }
}

// The checks let a program go on, just as if it were starting.
spec fn all_pass(checks: [Instruction], counts: [Count]) -> Bool {
  identical(Machine { ..machine_after(checks, counts), held: 0 }, Machine {})
}

proof fn checks_leave_no_trace(checks: [Instruction], program: [Instruction], counts: [Count]) {
  decreases program.size

  claim if all_pass(checks, counts) and has_no_needs(program) {
    identical(
      Machine { ..machine_after(checks + program, counts), held: 0 },
      Machine { ..machine_after(program, counts), held: 0 },
    )
  }

  if program.size > 0 {
    checks_leave_no_trace(checks, program[..program.size - 1], counts)
  }
}

proof fn min_converts(a: Count, b: Count) {
  claim identical(min(F64(a), F64(b)), F64(min(a, b)))

  prove min(F64(a), F64(b)) == F64(min(a, b))

  if a == 0 and b == 0 {
    prove identical(min(0.0, 0.0), 0.0)
  } else if a == 0 {
    prove F64(a) < F64(b)
  } else if b == 0 {
    prove F64(b) < F64(a)
  } else {
    prove F64(min(a, b)) > 0.0
  }
}

proof fn one_changes_nothing(k: F64, count: Count) {
  claim if identical(k, 1.0) { identical(k * F64(count), F64(count)) }

  prove identical(1.0 * F64(count), F64(count))
}
