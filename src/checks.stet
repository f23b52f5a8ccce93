// Checks a schedule and its buffers before they become a plan. Merging and placing are heuristics
// with a lot of bookkeeping, so they only propose. The checks are short, and are proved.

import ./buffers { Placement }
import ./bytecode { Program, Shape, Value }
import ./schedule { Schedule, loop_shape, no_loop, reads_same_pixel }

// Whether steps only share a loop if they pass over the same shape.
pub spec fn shapes_match(program: Program, schedule: Schedule) -> Bool {
  every a: Value, b: Value {
    if runs_in(schedule, a) != no_loop and runs_in(schedule, a) == runs_in(schedule, b) {
      passes_over(program, a) == passes_over(program, b)
    }
  }
}

// Whether no loop needs a later one, and whatever needs a whole array waits for its loop to end.
pub spec fn is_ordered(program: Program, schedule: Schedule) -> Bool {
  every step: Value, operand: Value {
    if not depends(program, schedule, step, operand) {
      true
    } else if is_a_total(program, operand) or reads_other_pixels(program, step, operand) {
      0 <= runs_in(schedule, operand) < runs_in(schedule, step)
    } else {
      0 <= runs_in(schedule, operand) <= runs_in(schedule, step)
    }
  }
}

// Whether each loop lists just the steps that run in it, once each, and after those that they use.
pub spec fn lists_in_order(program: Program, schedule: Schedule) -> Bool {
  are_in_order = every index, steps in schedule.loops {
    every at, step in steps {
      runs_in(schedule, step) == index and every earlier in steps[..at] {
        earlier != step and not depends(program, schedule, earlier, step)
      }
    }
  }

  are_in_order and every step: Value {
    runs_in(schedule, step) == no_loop or is_listed(schedule, step)
  }
}

spec fn is_listed(schedule: Schedule, step: Value) -> Bool {
  schedule.loops.get(runs_in(schedule, step)) is some(steps) and steps.has(step)
}

// Whether each stored result is still in its buffer whenever it's read, and each output at the end.
// The loop that reads a result may also replace it, unless it reads other pixels of it.
pub spec fn keeps_contents(program: Program, schedule: Schedule, placement: Placement) -> Bool {
  reads_are_safe = every step: Value, operand: Value {
    if depends(program, schedule, step, operand)
        and runs_in(schedule, operand) != runs_in(schedule, step) {
      is_allocated(program, schedule, placement, operand, runs_in(schedule, step))
        and is_left_alone(
          schedule,
          placement,
          operand,
          runs_in(schedule, step) + Int(reads_other_pixels(program, step, operand)),
        )
    }
  }

  reads_are_safe and every output in program.outputs {
    is_allocated(program, schedule, placement, output, schedule.loops.size - 1)
      and is_left_alone(schedule, placement, output, schedule.loops.size)
  }
}

// Whether a result has a buffer of its size, from its own loop to the end of loop `last`.
spec fn is_allocated(
  program: Program,
  schedule: Schedule,
  placement: Placement,
  value: Value,
  last: Int,
) -> Bool {
  stored_in(placement, value) is some(index)
    and placement.buffers.get(index) is some(buffer)
    and program.shapes.items.get(Int(value)) is some(shape)
    and buffer.bytes == 4 * shape.rows * shape.columns
    and buffer.first_loop <= runs_in(schedule, value)
    and last <= buffer.last_loop
}

// Whether nothing else goes in a result's buffer, from its own loop until loop `end` begins.
spec fn is_left_alone(schedule: Schedule, placement: Placement, value: Value, end: Int) -> Bool {
  every other: Value {
    if other != value and stored_in(placement, other) == stored_in(placement, value) {
      not runs_in(schedule, value) <= runs_in(schedule, other) < end
    }
  }
}

spec fn stored_in(placement: Placement, value: Value) -> Size? {
  try placement.buffer_of.items.get(Int(value))
}

spec fn runs_in(schedule: Schedule, step: Value) -> Int {
  schedule.loop_of.items.get(Int(step)) else no_loop
}

// Whether a step that runs uses the result of another step.
spec fn depends(program: Program, schedule: Schedule, step: Value, operand: Value) -> Bool {
  if runs_in(schedule, step) == no_loop { return false }
  if program.instructions.get(Int(operand)) is some(:input(_) | :constant(_)) { return false }
  program.instructions.get(Int(step)) is some(instruction) and instruction.reads(operand)
}

spec fn is_a_total(program: Program, value: Value) -> Bool {
  program.instructions.get(Int(value)) is some(:total(_, _, _))
}

spec fn passes_over(program: Program, step: Value) -> Shape? {
  if program.instructions.get(Int(step)) is some(:total(_, _, image)) {
    program.shapes.items.get(Int(image))
  } else {
    program.shapes.items.get(Int(step))
  }
}

spec fn reads_other_pixels(program: Program, step: Value, operand: Value) -> Bool {
  program.instructions.get(Int(step)) is some(:filter(_, _) | :crop(_, _))
    or program.shapes.items.get(Int(operand)) != passes_over(program, step)
}

pub fn check_shapes(program: Program, schedule: Schedule) -> Bool {
  claim if result { shapes_match(program, schedule) }

  for at, index in schedule.loop_of.items {
    invariant every step: Value {
      if Int(step) < at and runs_in(schedule, step) != no_loop {
        0 <= runs_in(schedule, step) < schedule.loops.size
          and schedule.loops[runs_in(schedule, step)].first() is some(first)
          and passes_over(program, step) == passes_over(program, first)
      }
    }

    if index == no_loop { continue }
    if loop_shape(program, Value(at)) != loop_shape(program, schedule.loops[index][0]) {
      return false
    }
  }

  true
}

pub fn check_order(program: Program, schedule: Schedule) -> Bool {
  claim if result { is_ordered(program, schedule) }

  for at, index in schedule.loop_of.items {
    if index != no_loop and not is_ready(program, schedule, Value(at)) { return false }
  }

  true
}

fn is_ready(program: Program, schedule: Schedule, step: Value) -> Bool {
  var is_ready = true
  program.instructions[step].each_operand(operand => {
    must_wait = program.is_total(operand) or not reads_same_pixel(program, step, operand)
    latest = schedule.loop_of[step] - Int(must_wait)
    if program.is_step(operand) and not 0 <= schedule.loop_of[operand] <= latest {
      is_ready = false
    }
  })

  is_ready
}

pub fn check_lists(program: Program, schedule: Schedule) -> Bool {
  claim if result { lists_in_order(program, schedule) }

  var is_seen = SideTable<Value, Bool>.filled(program.instructions, false)
  for index, steps in schedule.loops {
    invariant every done in 0..index { is_in_program_order(schedule, done, schedule.loops[done]) }
    invariant every step: Value {
      if is_seen.get(step) == true { is_listed(schedule, step) }
    }

    for at, step in steps {
      if schedule.loop_of[step] != index or (at > 0 and steps[at - 1] >= step) { return false }
      is_seen[step] = true
    }
  }

  every at, index in schedule.loop_of.items { index == no_loop or is_seen.items[at] }
}

spec fn is_in_program_order(schedule: Schedule, index: Int, steps: [Value]) -> Bool {
  every at, step in steps {
    runs_in(schedule, step) == index and every earlier in 0..at { steps[earlier] < step }
  }
}

pub fn check_buffers(program: Program, schedule: Schedule, placement: Placement) -> Bool {
  claim if result { keeps_contents(program, schedule, placement) }

  replaced_in = replacements(schedule, placement) else return false
  for at, index in schedule.loop_of.items {
    if index != no_loop
        and not finds_operands(program, schedule, placement, replaced_in, Value(at)) {
      return false
    }
  }

  program.outputs.all(output => {
    has_buffer(program, schedule, placement, output, schedule.loops.size - 1)
      and replaced_in[Int(output)] >= schedule.loops.size
  })
}

fn finds_operands(
  program: Program,
  schedule: Schedule,
  placement: Placement,
  replaced_in: [Int],
  step: Value,
) -> Bool {
  index = schedule.loop_of[step]
  var are_found = true
  program.instructions[step].each_operand(operand => {
    if not program.is_step(operand) or schedule.loop_of[operand] == index { return }
    is_intact =
      replaced_in[Int(operand)] >= index + Int(not reads_same_pixel(program, step, operand))
    if not is_intact or not has_buffer(program, schedule, placement, operand, index) {
      are_found = false
    }
  })

  are_found
}

fn has_buffer(
  program: Program,
  schedule: Schedule,
  placement: Placement,
  value: Value,
  last: Int,
) -> Bool {
  claim if result { is_allocated(program, schedule, placement, value, last) }

  index = placement.buffer_of[value] else return false
  buffer = placement.buffers[index]
  buffer.bytes == program.shape(value).bytes()
    and buffer.first_loop <= schedule.loop_of[value]
    and last <= buffer.last_loop
}

// Returns, for each stored result, the next loop that writes to its buffer, or else the number of
// loops. Returns none if a loop puts two results in one buffer, or one that has a buffer never
// runs.
fn replacements(schedule: Schedule, placement: Placement) -> List<Int>? {
  claim if result is some(replaced_in) {
    every value: Value {
      if stored_in(placement, value) is not none {
        Int(value) < replaced_in.size
          and is_left_alone(schedule, placement, value, replaced_in[Int(value)])
      }
    }
  }

  var replaced_in = List.filled(placement.buffer_of.items.size, no_loop)
  var next_write = List.filled(placement.buffers.size, schedule.loops.size)
  for step in reverse schedule.loops.flat_map(steps => copy steps) {
    invariant every a: Value {
      if stored_in(placement, a) is some(buffer) and replaced_in[Int(a)] != no_loop {
        buffer < next_write.size and next_write[buffer] <= runs_in(schedule, a)
      }
    }

    invariant every a: Value, b: Value {
      if a != b
          and stored_in(placement, a) is some(buffer)
          and stored_in(placement, b) == buffer
          and replaced_in[Int(a)] != no_loop
          and replaced_in[Int(b)] != no_loop {
        not runs_in(schedule, a) <= runs_in(schedule, b) < replaced_in[Int(a)]
      }
    }

    buffer = placement.buffer_of[step] else continue
    if not 0 <= schedule.loop_of[step] < next_write[buffer] { return none }
    replaced_in[Int(step)] = next_write[buffer]
    next_write[buffer] = schedule.loop_of[step]
  }

  for at, buffer in placement.buffer_of.items {
    if buffer is not none and replaced_in[at] == no_loop { return none }
  }

  replaced_in
}
