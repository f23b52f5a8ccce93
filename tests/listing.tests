import fusion { Program, Shape, Tap, Window }
import ./model

test "an unfused plan has a loop and a buffer for each step" {
  var program = Program()
  (raw, gain) = (program.input(20, 30), program.constant(1.5))
  flat = program.input(1, 20)
  bias = program.sum(raw, :each_row)
  inner =
    program.emit(:crop(raw, Window { top: 0, left: 5, shape: Shape { rows: 20, columns: 20 } }))
  chosen = program.emit(:select(flat, bias, gain))
  taps = [Tap { down: -1, right: 0, weight: 0.5 }, Tap { down: 0, right: 2, weight: 2.0 }]
  blurred = program.emit(:filter(inner, taps))
  result = program.multiply(blurred, chosen)
  program.output(result)

  expect fusion.listing(fusion.unfused(program)) == """
    allocate b0, 80 bytes
    for y, x in 20x30
      r0 = in0[y, x]
      b0[y, 0] = sum of r0 over x
    allocate b1, 1,600 bytes
    for y, x in 20x20
      r0 = in0[y, x+5]
      b1[y, x] = r0
    allocate b2, 1,600 bytes
    for y, x in 20x20
      r0 = in1[0, x]
      r1 = b0[y, 0]
      r2 = 1.5
      r3 = select(r0, r1, r2)
      b2[y, x] = r3
    free b0
    allocate b3, 1,600 bytes
    for y, x in 20x20
      r0 = 0.5 * b1[y-1, x] + 2 * b1[y, x+2]
      b3[y, x] = r0
    free b1
    allocate b4, 1,600 bytes
    for y, x in 20x20
      r0 = b3[y, x]
      r1 = b2[y, x]
      r2 = multiply(r0, r1)
      b4[y, x] = r2
    free b2
    free b3
    out0 is b4, 20x20
    """
}

test "an input that's also an output is copied to a buffer" {
  var program = Program()
  program.output(program.input(2, 3))
  expect fusion.listing(fusion.fuse(program)) == """
    allocate b0, 24 bytes
    for y, x in 2x3
      r0 = in0[y, x]
      r1 = identity(r0)
      b0[y, x] = r1
    out0 is b0, 2x3
    """
}

test "each output, operator and total is listed as itself" {
  var program = Program()
  window = Window { top: 2, left: 1, shape: Shape { rows: 2, columns: 3 } }
  root = program.emit(:unary(:sqrt, program.emit(:crop(program.input(4, 4), window))))
  brightest = program.emit(:total(:max, :each_row, root))
  program.output(program.emit(:total(:min, :whole_image, root)))
  program.output(brightest)
  expect fusion.listing(fusion.fuse(program)) == """
    allocate b0, 8 bytes
    allocate b1, 4 bytes
    for y, x in 2x3
      r0 = in0[y+2, x+1]
      r1 = sqrt(r0)
      b0[y, 0] = max of r1 over x
      b1[0, 0] = min of r1 over y, x
    out0 is b1, 1x1
    out1 is b0, 2x1
    """
}

test "a constant of -0 is listed with its sign" {
  var program = Program()
  program.output(program.divide(program.input(2, 3), program.constant(-0.0)))
  expect fusion.listing(fusion.fuse(program)).lines().has("  r1 = -0")
}

fn read_number(word: Str) -> F32? {
  match word {
    "NaN" => F32.nan()
    "Infinity" => F32.infinity()
    "-Infinity" => -F32.infinity()
    else => word.to_f32()
  }
}

test "every constant and weight reads back from the listing exactly" (drawn: F32) {
  for number in [drawn, -drawn, 0.0 * drawn] {
    var program = Program()
    taps = [Tap { down: 0, right: 0, weight: number }]
    program.output(program.emit(:filter(program.constant(number), taps)))

    text = fusion.listing(fusion.fuse(program))
    listed = text.lines()[2].words().filter_map(read_number)
    expect model.bits([listed]) == model.bits([[number, number]])
  }
}
