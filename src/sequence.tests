import random
import ../tests/samples
import ./baseline
import ./bytecode { Shape }
import ./schedule

fn needs_of(program: Program) -> Needs { Needs(program, schedule.needed_steps(program)) }

fn numbers(steps: [Value]) -> List<Int> { steps.map(step => Int(step)) }

test "the operand that takes more memory is worked out first" {
  var p = Program()
  raw = p.input(4, 4)
  light = p.shift(raw, 0, 1)
  (left, right) = (p.shift(raw, 1, 0), p.shift(raw, 1, 1))
  heavy = p.multiply(left, right)
  sum = p.add(light, heavy)
  p.output(sum)
  needs = needs_of(p)
  expect depth_first(needs.operands, needs.outputs) == numbers([left, right, heavy, light, sum])
}

test "a total moves up, and so does a step that frees an image, but not one that adds an image" {
  var p = Program()
  raw = p.input(4, 4)
  (first, second) = (p.shift(raw, 0, 1), p.shift(raw, 1, 0))
  (total, square, other) = (p.sum(first), p.multiply(first, first), p.shift(raw, 1, 1))
  copied = p.shift(second, 1, 1)
  for output in [second, total, square, other, copied] { p.output(output) }
  expect hastened(p, needs_of(p), numbers(schedule.needed_steps(p)))
    == numbers([first, total, square, second, other, copied])
}

test "either order has each needed step once, after its operands" (seed: u32) {
  var rng = random.new(seed)
  program = samples.program(edit rng, Shape { rows: 3, columns: 4 }, rng.below(100))
  needs = needs_of(program)
  plain = depth_first(needs.operands, needs.outputs)
  for order in [plain, hastened(program, needs, plain)] {
    expect order.sorted() == numbers(schedule.needed_steps(program))
    for at, step in order {
      program.instructions[Value(step)].each_operand(operand => {
        expect not program.is_step(operand) or order[..at].has(Int(operand))
      })
    }
  }
}

test "what's held before a step, and its own result, make the unfused peak" (seed: u32) {
  var rng = random.new(seed)
  program = samples.program(edit rng, Shape { rows: 3, columns: 4 }, rng.below(100))
  steps = schedule.needed_steps(program)
  held = held_after(program, needs_of(program), numbers(steps))
  var peak = 0, before = 0
  for step in numbers(steps) {
    (peak, before) = (max(peak, before + bytes_of(program, step)), held[step])
  }

  expect peak == baseline.measure(program, steps).peak_bytes
}
