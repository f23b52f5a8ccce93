// The checks are proved to refuse what breaks a rule. These show where they draw the line.

import ./buffers { Buffer }

// v1 = v0 + v0, v2 = sum of v1, v3 = v1 shifted, v4 = v1 / v2, v5 = v2 + v2
fn sample() -> Program {
  var program = Program()
  raw = program.input(3, 4)
  doubled = program.add(raw, raw)
  total = program.sum(doubled)
  _ = program.shift(doubled, 0, 1)
  scaled = program.divide(doubled, total)
  _ = program.add(total, total)
  program.output(scaled)
  program
}

fn schedule_of(loops: [List<Int>]) -> Schedule {
  Schedule(sample(), loops.map(steps => steps.map(step => Value(step))))
}

fn has_shapes(loops: [List<Int>]) -> Bool { check_shapes(sample(), schedule_of(loops)) }

fn has_order(loops: [List<Int>]) -> Bool { check_order(sample(), schedule_of(loops)) }

test has_shapes {
  [[1, 2], [3, 4], [5]] => true
  [[1, 2], [3, 4, 5]]   => false
  [[1], [2, 5]]         => false  // A total passes over its operand, and not its result.
}

test has_order {
  [[1, 2], [3, 4], [5]] => true
  [[1, 2, 4]]           => false  // The total isn't complete.
  [[1], [2, 5]]         => false
  [[1, 3]]              => false  // Nor are the neighbors.
  [[2], [1]]            => false
  [[2]]                 => false  // The operand is never computed.
}

// Takes the loops that the steps are said to run in, and those that list them.
fn has_lists(said: [List<Int>], listed: [List<Int>]) -> Bool {
  check_lists(sample(), Schedule { ..schedule_of(said), loops: schedule_of(listed).loops })
}

test has_lists {
  [[1, 2], [4]], [[1, 2], [4]]    => true
  [[1, 2], [4]], [[2, 1], [4]]    => false
  [[1, 2], [4]], [[1, 1, 2], [4]] => false
  [[1, 2], [4]], [[1, 2], [1, 4]] => false
  [[1, 2], [4]], [[1], [2, 4]]    => false
  [[1, 2], [4]], [[2], [4]]       => false
}

// Takes the loops, the buffers of v1 to v4, and the bytes, first loop and last loop of each buffer.
fn keeps(loops: [List<Int>], buffer_of: [Size?], buffers: [(Int, Int, Int)]) -> Bool {
  var placement = Placement {
    buffers: buffers.map(((bytes, first_loop, last_loop)) => Buffer {
      bytes,
      first_loop,
      last_loop,
    }),
    buffer_of: SideTable<Value, Size?>.with_size(6, none),
  }

  for at, buffer in buffer_of { placement.buffer_of[Value(at + 1)] = buffer }
  check_buffers(sample(), schedule_of(loops), placement)
}

test "a result may be replaced by the last loop that reads it, unless that reads its neighbors" {
  buffers = [(48, 0, 1), (4, 0, 1)]
  expect keeps([[1, 2], [4]], [0, 1, none, 0], buffers)
  expect not keeps([[1, 2], [3, 4]], [0, 1, none, 0], buffers)
}

test "a result can't be replaced before its last reader, or an output at all" {
  buffers = [(48, 0, 2), (4, 0, 2), (48, 1, 2)]
  expect keeps([[1, 2], [3], [4]], [0, 1, 2, 0], buffers)
  expect not keeps([[1, 2], [4], [3]], [0, 1, 2, 0], buffers)
  expect not keeps([[1, 2], [4], [3]], [0, 1, 2, 2], buffers)
  expect not keeps([[1, 2], [3, 4]], [0, 1, 2, 2], buffers)
}

test "a buffer can't be missing, too small, allocated late or freed early" {
  loops: List<List<Int>> = [[1, 2], [4]]
  expect not keeps(loops, [0, none, none, 0], [(48, 0, 1)])
  expect not keeps(loops, [0, 1, none, 0], [(44, 0, 1), (4, 0, 1)])
  expect not keeps(loops, [0, 1, none, 0], [(48, 0, 1), (4, 1, 1)])
  expect not keeps(loops, [0, 1, none, 0], [(48, 0, 1), (4, 0, 0)])
}
