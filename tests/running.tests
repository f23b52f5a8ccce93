import fusion { BadInputs, Binary, Program, Shape, Tap, Total, Window }
import random
import ./model
import ./samples

// The last three are run in long strips, which span many rows, or only part of one.
const shapes: List<Shape> = [
  Shape { rows: 3, columns: 4 },
  Shape { rows: 3, columns: 3 },
  Shape { rows: 4, columns: 1 },
  Shape { rows: 19, columns: 17 },
  Shape { rows: 300, columns: 1 },
  Shape { rows: 2, columns: 515 },
]

test "a plan gives exactly the pixels that the bytecode describes" (seed: u32) {
  var rng = random.new(seed)
  for shape in shapes {
    program = samples.program(
      edit rng,
      shape,
      rng.below(if shape.rows * shape.columns > 99 { 12 } else { 60 }),
    )
    inputs = samples.inputs(edit rng, program)
    expected = model.bits(model.outputs(program, inputs))
    expect model.bits(fusion.run(fusion.unfused(program), inputs)) == expected
    expect model.bits(fusion.run(fusion.fuse(program), inputs)) == expected
  }
}

fn is_faithful(program: Program, inputs: [List<F32>]) -> Bool {
  expected = model.bits(model.outputs(program, inputs))
  [fusion.unfused(program), fusion.fuse(program)].all(
    plan => model.bits(fusion.run(plan, inputs)) == expected
  )
}

test "so it does for pixels of any size, which cancel, overflow or aren't numbers" (seed: u32) {
  var rng = random.new(seed)
  for (rows, columns, length) in [(3, 4, 40), (2, 515, 8)] {
    program = samples.program(edit rng, Shape { rows, columns }, rng.below(length))
    expect is_faithful(program, samples.odd_inputs(edit rng, program))
  }
}

test "and where a strip of 16 or 256 pixels ends beside the end of a row" {
  var rng = random.new(1), program = Program()
  columns = each(16, 32, 256, 512) + each(-1, 0, 1)
  (image, wider) = (program.input(3, columns), program.input(4, columns + 2))
  program.output(program.emit(:crop(wider, Window {
    top: 1,
    left: 1,
    shape: program.shape(image),
  })))

  program.output(program.add(image, program.input(1, columns)))
  program.output(program.add(image, program.input(3, 1)))
  for right in -2..=2 { program.output(program.shift(image, 1, i32(right))) }
  expect is_faithful(program, samples.inputs(edit rng, program))
}

// A mask's sum is counted in F32s, which would round any other.
test "and for the sum of each operator's results" {
  var program = Program()
  (left, right) = (program.input(1, 1024), program.input(1, 1024))
  program.output(program.sum(program.emit(:binary(each(Binary.all), left, right))))
  pixels = List.filled_by(1024, at => if at == 0 { F32(16777216) } else { 1.0 })
  expect is_faithful(program, [pixels, List.filled(1024, each(F32(0), 1.0, 1e9))])
}

// Loop code is written in batches of a thousand loops or more.
test "and for a plan with thousands of loops" {
  var program = Program()
  var image = program.input(1, 2)
  one = program.constant(1.0)
  for _ in 0..1_500 { image = program.add(program.shift(image, 0, 0), one) }
  program.output(image)
  for plan in [fusion.unfused(program), fusion.fuse(program)] {
    expect plan.loops.size >= 1_500 and fusion.run(plan, [[0.0, 0.5]]) == [[1500.0, 1500.5]]
  }
}

test "totals, masks and edges give the answers worked out by hand" {
  var program = Program()
  image = program.input(2, 3)
  row_means = program.mean(image, :each_row)
  is_low = program.emit(:binary(:less, image, row_means))
  results = [
    row_means,
    program.emit(:total(:max, :whole_image, image)),
    program.emit(:select(is_low, row_means, image)),
    program.shift(image, 1, -1),
    program.shift(image, i32.min_value(), i32.max_value()),
  ]

  for result in results { program.output(result) }
  expect fusion.run(fusion.unfused(program), [[1.0, 2.0, 6.0, 9.0, 5.0, 4.0]]) == [
    [3.0, 6.0],
    [9.0],
    [3.0, 3.0, 6.0, 9.0, 6.0, 6.0],
    [9.0, 9.0, 5.0, 9.0, 9.0, 5.0],
    [6.0, 6.0, 6.0, 6.0, 6.0, 6.0],
  ]
}

test "a shift keeps the sign of a zero" {
  var program = Program()
  shifted = program.shift(program.input(1, 2), 0, 1)
  program.output(program.divide(program.constant(1.0), shifted))
  expect fusion.run(fusion.fuse(program), [[1.0, -0.0]]) == [[-F32.infinity(), -F32.infinity()]]
}

// This doesn't use the model, which could share a mistake with the code. The shapes are run as one
// number, as short strips and as long ones.
test "a filter is exactly the products of its taps, added up in order" (seed: u32) {
  var rng = random.new(seed)
  for columns in [1, 5, 600] {
    var program = Program()
    image = program.input(1, columns)
    weights = List.filled_by(rng.between(1, 3), _ => F32(rng.between(-3, 3)) / 3.0)
    products = weights.map(weight => program.multiply(program.constant(weight), image))
    var sum = products[0]
    for product in products[1..] { sum = program.add(sum, product) }
    program.output(sum)
    taps = weights.map(weight => Tap { down: 0, right: 0, weight })
    program.output(program.emit(:filter(image, taps)))

    results = model.bits(fusion.run(fusion.fuse(program), samples.odd_inputs(edit rng, program)))
    expect results[0] == results[1]
  }
}

test "a sum doesn't lose faint pixels after a bright one" {
  var program = Program()
  image = program.input(1, 5)
  total = program.sum(image)
  program.output(total)
  expect fusion.run(fusion.unfused(program), [[16777216.0, 1.0, 1.0, 1.0, 1.0]]) == [[16777220.0]]
}

fn sum_of(pixels: List<F32>) -> F32 {
  var program = Program()
  program.output(program.sum(program.input(1, pixels.size)))
  fusion.run(fusion.fuse(program), [pixels])[0][0]
}

test "but it loses what adding in order would, wherever two huge pixels cancel" {
  var pixels = List.filled(1026, F32(0))
  (at, huge) = (each(2, 255, 512, 1023, 1024), each(F32(1), -1.0).ldexp(60))
  (pixels[1], pixels[at], pixels[at + 1]) = (1.0, huge, -huge)
  expect sum_of(pixels) == 0.0
}

test "a sum may pass beyond the largest F32 on its way" {
  expect sum_of(List.filled(512, F32(3e38)) + List.filled(512, F32(-3e38)) + [5.0]) == 5.0
}

test "the least and greatest pixels don't depend on the order of zeros or NaNs" {
  var program = Program()
  image = program.input(4, 2)
  for total in [Total.min, :max] {
    program.output(program.emit(:total(total, :each_row, image)))
  }

  (zero, nan) = (F32(0), F32.nan())
  results = fusion.run(fusion.fuse(program), [[zero, -zero, -zero, zero, nan, 1.0, 1.0, nan]])
  expect model.bits(results) == model.bits([[-zero, -zero, nan, nan], [zero, zero, nan, nan]])
}

test "inputs that don't fit the plan are refused" {
  var program = Program()
  _ = program.input(1, 2)
  plan = fusion.unfused(program)
  expect fusion.run(plan, []) fails :wrong_count(1, 0)
  expect fusion.run(plan, [[1.0, 2.0, 3.0]]) fails :wrong_size(0, _, 3)
  expect fusion.run(plan, [[1.0, 2.0], [1.0, 2.0]]) fails :wrong_count(1, 2)
  expect fusion.run(plan, [[1.0]]) fails :wrong_size(0, _, 1)
  expect fusion.run(plan, [[1.0, 2.0]]) == []
}

fn refusal(reason: BadInputs) -> Text { "{reason}" }

test refusal {
  :wrong_count(1, 0)                               => "the plan takes 1 input, not 0"
  :wrong_size(0, Shape { rows: 1, columns: 2 }, 3) => "input 0 is 1x2, but has 3 pixels"
}
