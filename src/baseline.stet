// What a program costs as it's written, with one loop and one new array for each step.

import ./buffers { Buffer, held_during }
import ./bytecode { Program, Value }
import ./cost { Cost }
import ./meaning { shape_of }

pub spec fn is_cost_of(program: Program, steps: [Value], cost: Cost) -> Bool {
  cost.loops == steps.size
    and cost.traffic_bytes == steps.sum(step => 4 * pixels_moved(program, step))
    and (every index in 0..steps.size { held_by(program, steps, index) <= cost.peak_bytes })
    and (cost.peak_bytes == 0
      or any index in 0..steps.size { held_by(program, steps, index) == cost.peak_bytes })
}

// A step writes its result, and reads each different operand that isn't a constant.
spec fn pixels_moved(program: Program, step: Value) -> Int {
  instruction = program.instructions.get(Int(step)) else return 0
  shape_of(program, Int(step)).pixels() + match instruction {
    :input(_) | :constant(_) => 0
    :crop(a, window) => if pixels_in(program, a) == 0 { 0 } else { window.shape.pixels() }
    :unary(_, a) | :total(_, _, a) | :filter(a, _) => pixels_in(program, a)
    :binary(_, a, b) => pixels_in(program, a) + Int(b != a) * pixels_in(program, b)
    :select(a, b, c) => pixels_in(program, a)
      + Int(b != a) * pixels_in(program, b)
      + Int(c != a and c != b) * pixels_in(program, c)
  }
}

spec fn pixels_in(program: Program, value: Value) -> Int {
  if program.instructions.get(Int(value)) is some(:constant(_)) { return 0 }
  shape_of(program, Int(value)).pixels()
}

// The bytes in use while one step runs.
spec fn held_by(program: Program, steps: [Value], index: Int) -> Int {
  range_list(0, steps.size).sum(at => bytes_held(program, steps, at, index))
}

// A result is held from its own step to the last that reads it, and an output to the end.
spec fn bytes_held(program: Program, steps: [Value], at: Int, index: Int) -> Int {
  step = steps.get(at) else return 0
  is_held = at == index or (at < index and is_wanted(program, steps, step, index))
  if is_held { 4 * shape_of(program, Int(step)).pixels() } else { 0 }
}

spec fn is_wanted(program: Program, steps: [Value], value: Value, from: Int) -> Bool {
  program.outputs.has(value)
    or any later in from..steps.size { is_read_at(program, steps, later, value) }
}

spec fn is_read_at(program: Program, steps: [Value], index: Int, value: Value) -> Bool {
  steps.get(index) is some(step)
    and program.instructions.get(Int(step)) is some(instruction)
    and instruction.reads(value)
}

// Takes the steps that an output needs, in the program's order.
pub fn measure(program: Program, steps: [Value]) -> Cost {
  claim is_cost_of(program, steps, result)

  last = last_uses(program, steps)
  arrays = List.filled_by(steps.size, at => Buffer {
    bytes: program.shape(steps[at]).bytes(),
    first_loop: at,
    last_loop: max(at, last[steps[at]]),
  })

  prove every index in 0..steps.size {
    held_during(arrays, index) == held_by(program, steps, index)
  }

  Cost {
    loops: steps.size,
    traffic_bytes: steps.sum(step => bytes_moved(program, step)),
    peak_bytes: buffers.peak_bytes(arrays, steps.size),
  }
}

fn last_uses(program: Program, steps: [Value]) -> SideTable<Value, Int> {
  claim every value: Value {
    every index in 0..steps.size {
      if result.get(value) is some(last) {
        (index <= last) == is_wanted(program, steps, value, index)
      }
    }
  }

  var last_use = SideTable<Value, Int>.filled(program.instructions, -1)
  for index, step in steps {
    invariant every value: Value {
      if last_use.get(value) is some(last) {
        last < index
          and (last == -1 or is_read_at(program, steps, last, value))
          and every later in last + 1..index { not is_read_at(program, steps, later, value) }
      }
    }

    program.instructions[step].each_operand(operand => { last_use[operand] = index })
  }

  spec by_steps = last_use
  for at, output in program.outputs {
    invariant every value: Value {
      if last_use.get(value) is some(last) {
        if program.outputs[..at].has(value) {
          last == steps.size - 1
        } else {
          by_steps.get(value) == last
        }
      }
    }

    last_use[output] = steps.size - 1
  }

  last_use
}

fn bytes_moved(program: Program, step: Value) -> Int {
  claim result == 4 * pixels_moved(program, step)

  instruction = program.instructions[step]
  var bytes = program.shape(step).bytes(), counted: [Value?; 2] = [none, none]
  instruction.each_operand(operand => {
    if counted[0] == operand
        or counted[1] == operand
        or program.instructions[operand] is :constant(_) {
      return
    }

    counted = [operand, counted[0]]
    bytes += if instruction is :crop(_, window) {
      window.shape.bytes()
    } else {
      program.shape(operand).bytes()
    }
  })

  bytes
}
