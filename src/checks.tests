// The checks are proved to refuse what breaks a rule. These show where they draw the line.

// v1 = v0 + v0, v2 = sum of v1, v3 = v1 shifted, v4 = v1 / v2, v5 = v2 + v2
fn sample() -> Program {
  var program = Program()
  raw = program.input(3, 4)
  doubled = program.add(raw, raw)
  total = program.sum(doubled)
  _ = program.shift(doubled, 0, 1)
  _ = program.divide(doubled, total)
  _ = program.add(total, total)
  program
}

fn schedule_of(loops: [List<Int>]) -> Schedule {
  Schedule(sample(), loops.map(steps => steps.map(step => Value(step))))
}

fn has_shapes(loops: [List<Int>]) -> Bool { check_shapes(sample(), schedule_of(loops)) }

fn has_order(loops: [List<Int>]) -> Bool { check_order(sample(), schedule_of(loops)) }

test has_shapes {
  [[1, 2], [3, 4], [5]] => true
  [[1, 2], [3, 4, 5]]   => false
  [[1], [2, 5]]         => false  // A total passes over its operand, and not its result.
}

test has_order {
  [[1, 2], [3, 4], [5]] => true
  [[1, 2, 4]]           => false  // The total isn't complete.
  [[1], [2, 5]]         => false
  [[1, 3]]              => false  // Nor are the neighbors.
  [[2], [1]]            => false
  [[2]]                 => false  // The operand is never computed.
}
