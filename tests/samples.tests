// Random programs, and pixels to run them on.

import fusion { Binary, Instruction, Program, Shape, Span, Tap, Total, Unary, Value, Window }
import random { Rng }

// Makes a program over images of one shape, and the smaller arrays that come from them.
pub fn program(edit rng: Rng, shape: Shape, length: Size) -> Program {
  var result = Program()
  for _ in 0..rng.between(1, 4) { _ = result.emit(:input(shape)) }

  // Some programs are chains, and others keep many results in use at once.
  reach = pick(edit rng, [2, 5, 12, 100])
  for _ in 0..length {
    instruction = random_instruction(edit rng, result, shape, reach)
    _ = result.emit(instruction) catch :shapes_differ(_, _) { continue }
  }

  count = result.instructions.size
  result.output(Value(count - 1))
  for _ in 0..rng.below(6) { result.output(Value(rng.below(count))) }
  result
}

// Writes some of such a program's instructions several times. Each reader takes any of the copies.
pub fn with_twins(edit rng: Rng, shape: Shape, length: Size) -> Program {
  plain = program(edit rng, shape, length)
  most_copies = pick(edit rng, [2, 3, 8])
  var result = Program(), copies = List<List<Value>>()
  for instruction in plain.instructions {
    count = if instruction is :input(_) { 1 } else { rng.between(1, most_copies) }
    written = List.filled_by(count, _ => {
      result.emit(instruction.with_operands(operand => pick(edit rng, copies[Int(operand)])))
    })

    copies.push(written)
  }

  for output in plain.outputs {
    twins = copies[Int(output)]
    if rng.chance(0.5) {
      result.output(result.add(twins[0], twins[twins.size - 1]))
    } else {
      for twin in reverse twins.last_items(2) { result.output(twin) }
    }
  }

  result
}

pub fn inputs(edit rng: Rng, program: Program) -> List<List<F32>> {
  program.inputs.map(input => List.filled_by(program.shape(input).pixels(), _ => number(edit rng)))
}

// In each input, a few pixels or most of them are of one odd size, with either sign.
pub fn odd_inputs(edit rng: Rng, program: Program) -> List<List<F32>> {
  sizes: List<F32> = [0.0, 1e-45, 1e-9, 0.1, 1e18, 3e38, F32.infinity(), F32.nan()]
  var images = inputs(edit rng, program)
  for edit image in images {
    size = pick(edit rng, sizes)
    for count in 0..pick(edit rng, [1, 2, 4, image.size]) {
      image[rng.below(image.size)] = if count % 2 == 0 { size } else { -size }
    }
  }

  images
}

fn random_instruction(edit rng: Rng, program: Program, image: Shape, reach: Int) -> Instruction {
  count = program.instructions.size
  operands = List.filled_by(3, _ => {
    Value(count - 1 - rng.below(if rng.chance(0.2) { count } else { min(count, reach) }))
  })

  (a, b, c) = (operands[0], operands[1], operands[2])
  match rng.below(24) {
    0 => :input(image)
    1 => :input(pick(edit rng, [Shape { ..image, rows: 1 }, Shape { ..image, columns: 1 }]))
    2 => :constant(number(edit rng))
    3..=4 => :unary(pick(edit rng, Unary.all), a)
    5..=6 => :select(a, b, c)
    7..=9 => :total(pick(edit rng, Total.all), pick(edit rng, Span.all), a)
    10..=11 => :filter(a, List.filled_by(rng.between(1, 3), _ => tap(edit rng)))
    12 => :crop(a, window(edit rng, program.shape(a)))
    13..=16 => :binary(pick(edit rng, Binary.all), a, b)

    // These seldom give a mask or a NaN, which could hide a wrong operand.
    else => :binary(pick(edit rng, [Binary.add, :subtract]), a, b)
  }
}

fn tap(edit rng: Rng) -> Tap {
  Tap { down: offset(edit rng, 2), right: offset(edit rng, 5), weight: number(edit rng) }
}

fn offset(edit rng: Rng, usual_reach: Int) -> i32 {
  if rng.chance(0.9) { return i32(rng.between(-usual_reach, usual_reach)) }
  pick(edit rng, [i32.min_value(), i32(rng.between(-600, 600)), i32.max_value()])
}

fn window(edit rng: Rng, image: Shape) -> Window {
  shape = Shape { rows: part_of(edit rng, image.rows), columns: part_of(edit rng, image.columns) }
  top = rng.between(0, image.rows - shape.rows)
  Window { top, left: rng.between(0, image.columns - shape.columns), shape }
}

// A window that has all of the rows or just one can be combined with its own image.
fn part_of(edit rng: Rng, extent: Int) -> Int { pick(edit rng, [extent, max(1, extent - 1), 1]) }

fn number(edit rng: Rng) -> F32 { F32(rng.between(-20, 200)) / 8.0 }

fn pick<T: Copy>(edit rng: Rng, choices: [T]) -> T { choices[rng.below(choices.size)] }
