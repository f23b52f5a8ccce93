// Which loop runs each step, and how steps read their operands.

import ./bytecode { Program, Shape, Value }

// The loop of an input, a constant, or a step that no output needs.
pub const no_loop = -1

// Starting threads takes about as long as planning this many steps.
pub const fewest_steps_for_threads = 2_000

// The loops in the order that they run, each with its steps in the program's order.
pub data Schedule { loops: List<List<Value>>, loop_of: SideTable<Value, Int> }

pub fn Schedule.new(program: Program, take loops: List<List<Value>>) -> Schedule {
  var loop_of = SideTable<Value, Int>.filled(program.instructions, no_loop)
  for index, steps in loops {
    for step in steps { loop_of[step] = index }
  }

  Schedule { loops, loop_of }
}

pub spec fn is_needed_step(program: Program, value: Value) -> Bool {
  decreases program.instructions.size - Int(value)

  program.instructions.get(Int(value)) is some(instruction)
    and instruction is not :input(_) | :constant(_)
    and (program.outputs.has(value) or any user: Value {
      user > value
        and program.instructions.get(Int(user)) is some(later)
        and later.reads(value)
        and is_needed_step(program, user)
    })
}

// Returns the steps that an output needs, in the program's order.
pub fn needed_steps(program: Program) -> List<Value> {
  claim every value: Value { result.has(value) == is_needed_step(program, value) }
  claim every at in 1..result.size { result[at - 1] < result[at] }

  var is_needed = output_table(program), steps = List<Value>()
  for at, instruction in reverse program.instructions {
    invariant every step: Value {
      steps.has(step) == (Int(step) >= at and is_needed_step(program, step))
    }

    invariant every index in 1..steps.size { steps[index] < steps[index - 1] }
    invariant every operand: Value {
      if is_needed.get(operand) is some(is_marked) {
        is_marked
          == (program.outputs.has(operand) or any user: Value {
            Int(user) >= at
              and program.instructions.get(Int(user)) is some(later)
              and later.reads(operand)
              and is_needed_step(program, user)
          })
      }
    }

    value = Value(at)
    if is_needed[value] and program.is_step(value) {
      steps.push(value)
      instruction.each_operand(operand => { is_needed[operand] = true })
    }
  }

  steps.reverse()
  steps
}

// Gives each of those a loop of its own.
pub fn one_loop_per_step(program: Program) -> Schedule {
  Schedule(program, needed_steps(program).map(step => List.filled(1, step)))
}

pub fn output_table(program: Program) -> SideTable<Value, Bool> {
  claim every value: Value {
    if result.get(value) is some(is_marked) { is_marked == program.outputs.has(value) }
  }

  var is_output = SideTable<Value, Bool>.filled(program.instructions, false)
  for output in program.outputs { is_output[output] = true }
  is_output
}

// The shape that a step's loop passes over. That's its result's, unless it's a total.
pub fn loop_shape(program: Program, step: Value) -> Shape {
  program.shape(if program.instructions[step] is :total(_, _, image) { image } else { step })
}

// Whether each pixel of a step needs just the same pixel of this operand.
pub fn reads_same_pixel(program: Program, step: Value, operand: Value) -> Bool {
  program.instructions[step] is not :filter(_, _) | :crop(_, _)
    and program.shape(operand) == loop_shape(program, step)
}

// Calls `visit` with the step and the operand, for each operand of a loop that's in memory.
pub fn Schedule.each_read(self, program: Program, index: Int, visit: fn(Value, Value)) {
  for step in @loops[index] {
    program.instructions[step].each_operand(operand => {
      is_constant = program.instructions[operand] is :constant(_)
      if not is_constant and @loop_of[operand] != index { visit(step, operand) }
    })
  }
}
