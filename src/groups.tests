import random
import ../tests/plain_groups
import ../tests/samples
import ./buffers
import ./bytecode { Shape, Window }
import ./schedule

const unlimited = Budget { ceiling: Int.max_value(), allowance: Int.max_value() }

// Makes an output of whatever isn't read, tries to merge each pair in turn, and returns the loops.
fn loops_after(
  take program: Program,
  pairs: [(Value, Value)],
  budget: Budget = unlimited,
) -> List<List<Value>> {
  var used = Set<Value>()
  for instruction in program.instructions {
    instruction.each_operand(operand => { _ = used.add(operand) })
  }

  for at in 0..program.instructions.size {
    if not used.has(Value(at)) { program.output(Value(at)) }
  }

  steps = schedule.needed_steps(program)
  var groups = Groups(program, steps)
  for (a, b) in pairs { _ = groups.try_merge(a, b, budget) }
  groups.into_schedule(program).loops
}

test "a step joins the one that computes its operand, in either direction" {
  var program = Program()
  raw = program.input(4, 4)
  doubled = program.add(raw, raw)
  squared = program.multiply(doubled, doubled)
  total = program.sum(squared)
  expect loops_after(program, [(total, squared), (doubled, total)]) == [[doubled, squared, total]]
}

test "shapes have to match, and not just sizes" {
  var program = Program()
  (wide, tall) = (program.input(2, 6), program.input(6, 2))
  (a, b) = (program.add(wide, wide), program.add(tall, tall))
  expect loops_after(program, [(a, b)]) == [[a], [b]]
}

test "a total isn't read in its own loop, even if it has the loop's shape" {
  var program = Program()
  image = program.input(each(1, 4), each(1, 4))
  total = program.sum(image, each(:whole_image, :each_row))
  scaled = program.divide(image, total)
  expect loops_after(program, [(total, scaled)]) == [[total], [scaled]]
}

test "neighbors aren't read in the loop that computes them" {
  var program = Program()
  raw = program.input(4, 4)
  doubled = program.add(raw, raw)
  whole = Window { top: 0, left: 0, shape: program.shape(raw) }
  reader = if each(true, false) {
    program.shift(doubled, 1, 0)
  } else {
    program.emit(:crop(doubled, whole))
  }

  sum = program.add(reader, doubled)
  expect loops_after(program, [(reader, sum), (doubled, sum)]) == [[doubled], [reader, sum]]
}

test "a merge is refused if a third loop would have to run in the middle of it" {
  var program = Program()
  raw = program.input(4, 4)
  doubled = program.add(raw, raw)
  total = program.sum(doubled)
  scaled = program.divide(doubled, total)
  expect loops_after(program, [(doubled, scaled)]) == [[doubled], [total], [scaled]]
}

test "of two merges that would wait for each other, only the first is made" {
  var program = Program()
  (left, right) = (program.input(4, 4), program.input(5, 5))
  (left_sum, right_sum) = (program.sum(left), program.sum(right))
  (left_scaled, right_scaled) = (program.divide(left, right_sum), program.divide(right, left_sum))

  // The first merge also has to move right_sum ahead of it.
  expect loops_after(program, [(left_sum, left_scaled), (right_sum, right_scaled)])
    == [[right_sum], [left_sum, left_scaled], [right_scaled]]
}

test "a merge that would hold another image is made only if the budget allows for it" {
  var program = Program()
  raw = program.input(10, 10)
  var pairs = List<(Value, Value)>(), stored = List<Value>()
  for _ in 0..2 {
    doubled = program.add(raw, raw)
    shifted = program.shift(doubled, 0, 1)
    pairs.push((shifted, program.sum(shifted)))
    stored.push(doubled)
  }

  // Apart, the two stored images can take turns in one buffer of 400 bytes.
  pairs.push((stored[0], stored[1]))
  expect loops_after(program, pairs, Budget { ceiling: 9000, allowance: 0 }).size == 4
  expect loops_after(program, pairs, Budget { ceiling: 9000, allowance: 800 }).size == 3
  expect loops_after(program, pairs, Budget { ceiling: 803, allowance: 800 }).size == 4
}

test "after any merges, the estimated peak is the one that the buffers get" (seed: u32) {
  var rng = random.new(seed)
  program = samples.program(edit rng, Shape { rows: 3, columns: 4 }, 60)
  steps = schedule.needed_steps(program)
  var groups = Groups(program, steps)
  for _ in 0..rng.below(200) {
    _ = groups.try_merge(steps[rng.below(steps.size)], steps[rng.below(steps.size)], unlimited)
  }

  estimated = groups.peak_bytes()
  merged = groups.into_schedule(program)
  placement = buffers.with_reuse(program, merged)
  expect buffers.peak_bytes(placement.buffers, merged.loops.size) == estimated
}

test "any merges have the same outcome as in the plain version" (seed: u32) {
  var rng = random.new(seed)
  program = samples.program(edit rng, Shape { rows: 3, columns: 4 }, rng.below(200))
  steps = schedule.needed_steps(program)
  bundling = Bundling {
    shortest_stretch: rng.below(12),
    fewest_parts: rng.between(1, 5),
    full_size: rng.between(2, 30),
    highest_degree: rng.below(20),
  }

  var groups = Groups(program, steps, bundling), plain = plain_groups.Groups(program, steps)
  var tried = List<(Int, Int)>(), at = 0, ceiling = plain.peak_bytes(), allowance = 0
  for _ in 0..rng.below(400) {
    if rng.chance(0.05) {
      (ceiling, allowance) = (ceiling + rng.below(50), rng.below(ceiling))
    }

    if rng.chance(0.5) { at = rng.below(steps.size) }
    var other = if rng.chance(0.5) { rng.below(steps.size) } else { max(0, at - rng.below(6)) }
    if rng.chance(0.3) and rng.choice(tried) is some(again) { (at, other) = again }
    tried.push((at, other))
    expect (groups.try_merge(steps[at], steps[other], Budget { ceiling, allowance }) is :merged)
      == plain.try_merge(steps[at], steps[other], plain_groups.Budget { ceiling, allowance })
  }

  expect groups.peak_bytes() == plain.peak_bytes()
  expect groups.into_schedule(program).loops == plain.into_schedule(steps).loops
}
