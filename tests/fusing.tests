// How much is fused. The other tests would all pass if nothing were.

import fusion { Cost, Plan, Program, Value }

const image = 100 * 100 * 4

fn fused(take program: Program, outputs: [Value]) -> Plan {
  for output in outputs { program.output(output) }
  fusion.fuse(program)
}

// The traffic and the peak, in whole images.
fn images(cost: Cost) -> (Int, Int) { (cost.traffic_bytes / image, cost.peak_bytes / image) }

test "a long chain on single pixels is one loop, with no temporaries and few registers" {
  var program = Program()
  (raw, dark) = (program.input(100, 100), program.input(100, 100))
  var value = raw
  for _ in 0..500 { value = program.subtract(value, dark) }
  plan = fused(program, [value])
  expect plan.before == Cost { loops: 500, traffic_bytes: 1500 * image, peak_bytes: 2 * image }
  expect plan.after == Cost { loops: 1, traffic_bytes: 3 * image, peak_bytes: image }
  expect plan.loops[0].register_count == 3
}

test "results that several steps read stay in registers too" {
  var program = Program()
  var (older, newer) = (program.input(100, 100), program.input(100, 100))
  for _ in 0..50 { (older, newer) = (newer, program.add(older, newer)) }
  expect fused(program, [newer]).after
    == Cost { loops: 1, traffic_bytes: 3 * image, peak_bytes: image }
}

test "a total is gathered as its image is computed, and used in the next loop" {
  var program = Program()
  (raw, flat) = (program.input(100, 100), program.input(100, 100))
  even = program.divide(raw, flat)
  sky = program.mean(even)
  stars = program.subtract(even, sky)
  expect fusion.listing(fused(program, [stars])) == """
    allocate b0, 40,000 bytes
    allocate b1, 4 bytes
    for y, x in 100x100
      r0 = in0[y, x]
      r1 = in1[y, x]
      r2 = divide(r0, r1)
      b1[0, 0] = sum of r2 over y, x
      b0[y, x] = r2
    for y, x in 1x1
      r0 = b1[0, 0]
      r1 = 10000
      r2 = divide(r0, r1)
      b1[y, x] = r2
    for y, x in 100x100
      r0 = b0[y, x]
      r1 = b1[0, 0]
      r2 = subtract(r0, r1)
      b0[y, x] = r2
    free b1
    out0 is b0, 100x100
    """
}

test "totals of one image share a pass, even if they're written far apart" {
  var program = Program()
  raw = program.input(100, 100)
  sum = program.sum(raw)
  centered = program.subtract(raw, sum)
  brightest = program.emit(:total(:max, :whole_image, raw))
  scaled = program.divide(centered, brightest)
  expect fused(program, [scaled]).loops.map(code => code.steps)
    == [[sum, brightest], [centered, scaled]]
}

test "doing away with a temporary comes before sharing an input" {
  var program = Program()
  (raw, flat) = (program.input(100, 100), program.input(100, 100))
  even = program.divide(raw, flat)
  level = program.sum(flat)
  scaled = program.multiply(even, level)
  expect fused(program, [scaled]).loops.map(code => code.steps) == [[level], [even, scaled]]
}

test "a filter of an input is fused, and a filter of a result starts a new loop" {
  var program = Program()
  raw = program.input(100, 100)
  left = program.shift(raw, 0, -1)
  slope = program.subtract(raw, left)
  above = program.shift(slope, -1, 0)
  twist = program.subtract(slope, above)
  expect fused(program, [twist]).loops.map(code => code.steps) == [[left, slope], [above, twist]]
}

test "loops that share nothing are left apart" {
  var program = Program()
  (left, right) = (program.input(100, 100), program.input(100, 100))
  sums = [program.sum(left), program.sum(right)]
  expect fused(program, sums).after.loops == 2
}

test "stacking exposures doesn't hold them all at once, as merging every sum would" {
  var program = Program()
  (dark, flat) = (program.input(100, 100), program.input(100, 100))
  var stack = program.constant(0.0)
  for _ in 0..40 {
    raw = program.input(100, 100)
    light = program.subtract(raw, dark)
    even = program.divide(light, flat)
    sky = program.mean(even)
    stars = program.subtract(even, sky)
    stack = program.add(stack, stars)
  }

  plan = fused(program, [stack])
  expect images(plan.before) == (479, 3)

  // Each exposure moves 7 images. The first two share their passes, which saves 5.
  expect images(plan.after) == (275, 2)
  expect plan.buffers.count(buffer => buffer.bytes == image) == 2
}

test "exposures that are all calibrated before they're stacked need no temporaries" {
  var program = Program()
  flat = program.input(100, 100)
  frames = List.filled_by(100, _ => {
    raw = program.input(100, 100)
    program.divide(raw, flat)
  })

  var sum = frames[0], squares = program.multiply(frames[0], frames[0])
  for frame in frames[1..] { sum = program.add(sum, frame) }
  for frame in frames[1..] {
    square = program.multiply(frame, frame)
    squares = program.add(squares, square)
  }

  plan = fused(program, [sum, squares])
  expect images(plan.before).1 == 102
  expect plan.after == Cost { loops: 1, traffic_bytes: 103 * image, peak_bytes: 2 * image }
}

test "a program with no outputs has an empty plan" {
  plan = fusion.fuse(Program())
  expect plan.loops.is_empty() and plan.buffers.is_empty() and plan.after == plan.before
}

test "the largest sizes that a program may have are counted without overflow" {
  var program = Program()
  raw = program.input(1 << 30, 1 << 28)
  a = program.shift(raw, 1, 1)
  b = program.shift(a, 1, 1)
  c = program.emit(:unary(:abs, b))
  expect program.add(c, c) fails :too_many_bytes
  expect fused(program, [c]).after == Cost { loops: 2, traffic_bytes: 4 << 60, peak_bytes: 2 << 60 }
}
