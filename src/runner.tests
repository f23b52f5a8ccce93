// The package's own tests are too small to be cut into bands, so these ask for small bands.

import fusion { Program, Value }
import random
import ../tests/model
import ../tests/samples

fn is_faithful(program: Program, inputs: [List<F32>], band_size: Size) -> Bool {
  results = run(fusion.fuse(program), inputs, band_size)
  model.bits(results) == model.bits(model.outputs(program, inputs))
}

test "the size of the bands never changes a pixel" (seed: u32) {
  var rng = random.new(seed)
  for (rows, columns, band_size) in [(5, 7, 1), (5, 7, 16), (9, 1, 2), (3, 290, 300)] {
    program = samples.program(
      edit rng,
      Shape { rows, columns },
      rng.below(if columns > 9 { 12 } else { 60 }),
    )
    expect is_faithful(program, samples.inputs(edit rng, program), band_size)
  }
}

// In order, each faint pixel is lost. In any other, they tip the sum over to the next F32.
fn delicate_pixels() -> List<F32> { [F32(16777216.0), 1.0] + List.filled(598, F32(1e-9)) }

test "a sum that depends on the order is added up in order" {
  var program = Program()
  image = program.input(2, 300)
  program.output(program.sum(image))
  program.output(program.sum(program.multiply(image, image)))
  program.output(program.sum(image, :each_row))
  expect is_faithful(program, [delicate_pixels()], each(7, 256, 600))
}

test "even if its loop replaces the pixels that it adds up" {
  var program = Program()
  raw = program.input(2, 300)
  image = program.emit(:unary(:abs, raw))
  scaled = program.multiply(image, program.emit(:total(:max, :whole_image, image)))
  program.output(program.sum(scaled))
  program.output(program.add(scaled, scaled))

  plan = fusion.fuse(program)
  expect plan.loops.size == 2 and plan.buffers.count(buffer => buffer.bytes > 4) == 1
  expect is_faithful(program, [delicate_pixels()], each(7, 256, 600))
}

test "or also writes too many results for one pass" {
  var program = Program()
  image = program.emit(:unary(:abs, program.input(2, 300)))
  level = program.emit(:total(:max, :whole_image, image))
  other = program.input(2, 300)
  scaled = program.multiply(program.divide(image, level), other)
  program.output(scaled)
  program.output(program.sum(scaled))
  for _ in 0..5 { program.output(program.add(other, level)) }

  inputs: List<List<F32>> = [delicate_pixels(), List.filled(600, F32(1))]
  last = fusion.fuse(program).loops[1]
  expect passes.split(last, _ => 1.0, 9).map(pass => pass.targets.size) == [0, 4, 2]
  expect is_faithful(program, inputs, 256)
}

test "or has several such sums" {
  var program = Program()
  image = program.input(2, 300)
  program.output(program.sum(image))
  program.output(program.sum(program.add(image, image)))
  expect is_faithful(program, [delicate_pixels()], 256)
}

test "a total isn't lost if it follows results that exactly fill their passes" {
  var program = Program()
  image = program.input(2, 300)
  for at in 0..8 {
    program.output(program.add(image, program.constant(F32(at))))
  }

  program.output(program.sum(program.multiply(image, image)))

  code = fusion.fuse(program).loops[0]
  expect passes.split(code, _ => 1.0, 9).map(pass => pass.targets.size) == [4, 4]
  expect is_faithful(program, [delicate_pixels()], 256)
}

test "a loop with so many totals that its bands have to grow gives each of them" {
  var program = Program()
  image = program.input(200, 3)
  for at in 0..500 {
    program.output(program.emit(:total(Total.all[at % 3], :whole_image, image)))
  }

  if each(true, false) { program.output(program.sum(image, :each_row)) }
  program.output(program.add(image, image))
  expect is_faithful(program, [delicate_pixels()], each(1, 2))
}

test "a loop with many results gives each of them" (seed: u32) {
  var rng = random.new(seed)
  var program = samples.program(edit rng, Shape { rows: 4, columns: 5 }, rng.below(80))
  for at in 0..program.instructions.size {
    if rng.chance(0.4) { program.output(Value(at)) }
  }

  expect is_faithful(program, samples.inputs(edit rng, program), rng.between(1, 20))
}
