import fusion { Program, Shape, Window }

const image_bytes = 10 * 10 * 4

fn unfused_cost(program: Program) -> Cost {
  plan = fusion.unfused(program)
  expect plan.before == plan.after
  plan.before
}

test "each step reads its operands and writes a new array, which is freed after its last use" {
  var program = Program()
  (raw, dark, flat) = (program.input(10, 10), program.input(10, 10), program.input(10, 10))
  light = program.subtract(raw, dark)
  even = program.divide(light, flat)
  squared = program.multiply(even, even)
  program.output(squared)

  expect unfused_cost(program)
    == Cost { loops: 3, traffic_bytes: 8 * image_bytes, peak_bytes: 2 * image_bytes }
}

test "an output is held to the end" {
  var program = Program()
  raw = program.input(10, 10)
  for _ in 0..3 { program.output(raw) }
  expect unfused_cost(program).peak_bytes == 3 * image_bytes
}

test "a crop reads just its window, and a constant isn't read at all" {
  var program = Program()
  (raw, gain) = (program.input(10, 10), program.constant(2.0))
  edge = program.emit(:crop(raw, Window { top: 0, left: 8, shape: Shape { rows: 10, columns: 2 } }))
  scaled = program.multiply(edge, gain)
  program.output(scaled)
  expect unfused_cost(program) == Cost { loops: 2, traffic_bytes: 4 * 80, peak_bytes: 2 * 80 }
}

test "steps that no output needs cost nothing" {
  var program = Program()
  raw = program.input(10, 10)
  _ = program.mean(raw)
  expect unfused_cost(program) == Cost { loops: 0, traffic_bytes: 0, peak_bytes: 0 }
}
