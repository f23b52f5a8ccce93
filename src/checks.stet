// Checks a schedule before it becomes a plan. Merging is a heuristic with a lot of bookkeeping, so
// it only proposes. The checks are short, and are proved.

import ./bytecode { Instruction, Program, Shape, Value }
import ./schedule { Schedule, loop_shape, no_loop, reads_same_pixel }

// Whether steps only share a loop if they pass over the same shape.
pub spec fn shapes_match(program: Program, schedule: Schedule) -> Bool {
  every a: Value, b: Value {
    if runs_in(schedule, a) != no_loop and runs_in(schedule, a) == runs_in(schedule, b) {
      passes_over(program, a) == passes_over(program, b)
    }
  }
}

// Whether no loop needs a later one, and whatever needs a whole array waits for its loop to end.
pub spec fn is_ordered(program: Program, schedule: Schedule) -> Bool {
  every step: Value, operand: Value {
    if not depends(program, schedule, step, operand) {
      true
    } else if is_a_total(program, operand) or reads_other_pixels(program, step, operand) {
      0 <= runs_in(schedule, operand) < runs_in(schedule, step)
    } else {
      0 <= runs_in(schedule, operand) <= runs_in(schedule, step)
    }
  }
}

spec fn runs_in(schedule: Schedule, step: Value) -> Int {
  schedule.loop_of.items.get(Int(step)) else no_loop
}

// Whether a step that runs uses the result of another step.
spec fn depends(program: Program, schedule: Schedule, step: Value, operand: Value) -> Bool {
  if runs_in(schedule, step) == no_loop { return false }
  if program.instructions.get(Int(operand)) is some(:input(_) | :constant(_)) { return false }
  instruction = program.instructions.get(Int(step)) else return false
  match instruction {
    :input(_) | :constant(_) => false
    :unary(_, a) | :total(_, _, a) | :filter(a, _) | :crop(a, _) => operand == a
    :binary(_, a, b) => operand == a or operand == b
    :select(a, b, c) => operand == a or operand == b or operand == c
  }
}

spec fn is_a_total(program: Program, value: Value) -> Bool {
  program.instructions.get(Int(value)) is some(:total(_, _, _))
}

spec fn passes_over(program: Program, step: Value) -> Shape? {
  if program.instructions.get(Int(step)) is some(:total(_, _, image)) {
    program.shapes.items.get(Int(image))
  } else {
    program.shapes.items.get(Int(step))
  }
}

spec fn reads_other_pixels(program: Program, step: Value, operand: Value) -> Bool {
  program.instructions.get(Int(step)) is some(:filter(_, _) | :crop(_, _))
    or program.shapes.items.get(Int(operand)) != passes_over(program, step)
}

pub fn check_shapes(program: Program, schedule: Schedule) -> Bool {
  claim if result { shapes_match(program, schedule) }

  for at, index in schedule.loop_of.items {
    invariant every step: Value {
      if Int(step) < at and runs_in(schedule, step) != no_loop {
        0 <= runs_in(schedule, step) < schedule.loops.size
          and schedule.loops[runs_in(schedule, step)].first() is some(first)
          and passes_over(program, step) == passes_over(program, first)
      }
    }

    if index == no_loop { continue }
    if loop_shape(program, Value(at)) != loop_shape(program, schedule.loops[index][0]) {
      return false
    }
  }

  true
}

pub fn check_order(program: Program, schedule: Schedule) -> Bool {
  claim if result { is_ordered(program, schedule) }

  for at, index in schedule.loop_of.items {
    if index != no_loop and not is_ready(program, schedule, Value(at)) { return false }
  }

  true
}

fn is_ready(program: Program, schedule: Schedule, step: Value) -> Bool {
  var is_ready = true
  program.instructions[step].each_operand(operand => {
    must_wait = program.is_total(operand) or not reads_same_pixel(program, step, operand)
    latest = schedule.loop_of[step] - Int(must_wait)
    if program.is_step(operand) and not 0 <= schedule.loop_of[operand] <= latest {
      is_ready = false
    }
  })

  is_ready
}
