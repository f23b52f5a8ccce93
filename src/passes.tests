import fusion { Program, Value }

// How many targets each pass of the program's last loop has.
fn targets_by_pass(take program: Program, outputs: [Value]) -> List<Size> {
  for output in outputs { program.output(output) }
  plan = fusion.fuse(program)
  split(plan.loops[plan.loops.size - 1], _ => 1.0, 100).map(pass => pass.targets.size)
}

test "a loop with many results that share little is run four results at a time" {
  var program = Program()
  flat = program.input(9, 9)
  frames = List.filled_by(10, _ => program.divide(program.input(9, 9), flat))
  sums = frames.map(frame => program.sum(frame))
  expect targets_by_pass(program, frames + sums) == [4, 4, 2]
}

test "the totals of rows count as results" {
  var program = Program()
  flat = program.input(9, 9)
  sums = List.filled_by(6, _ => program.sum(program.divide(program.input(9, 9), flat), :each_row))
  expect targets_by_pass(program, sums) == [4, 2]
}

test "but not if each pass would repeat most of the work" {
  var program = Program()
  var common = program.input(9, 9)
  for _ in 0..100 { common = program.add(common, program.input(9, 9)) }
  frames = List.filled_by(10, _ => program.divide(program.input(9, 9), common))
  expect targets_by_pass(program, frames) == [10]
}

test "or would replace what a later one reads" {
  var program = Program()
  image = program.emit(:unary(:abs, program.input(9, 9)))
  level = program.emit(:total(:max, :whole_image, image))
  frames = List.filled_by(10, _ => program.divide(image, level))
  expect targets_by_pass(program, frames) == [10]
}

test "a sum gets a pass of its own only if its loop replaces what it reads" {
  var program = Program()
  image = program.emit(:unary(:abs, program.input(9, 9)))
  scaled = program.divide(image, program.emit(:total(:max, :whole_image, image)))
  sum = program.sum(program.multiply(scaled, scaled))
  expect targets_by_pass(program, [scaled, sum]) == [0, 1]
  expect targets_by_pass(program, [scaled, sum, image]) == [1]
}
