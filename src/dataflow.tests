// These show where the check draws the line, by spoiling good loop code.

import fusion

const image = Shape { rows: 3, columns: 4 }

// v2 = v0 - 2, v3 = sum of v2, v4 = v2 shifted, v5 = v4 / v3
fn sample() -> Program {
  var program = Program()
  light = program.subtract(program.input(3, 4), program.constant(2.0))
  total = program.sum(light)
  program.output(program.divide(program.shift(light, 0, 1), total))
  program
}

fn in_buffer(buffer: Size, shape: Shape = image) -> Array {
  Array { place: :buffer(buffer), shape }
}

fn shift(buffer: Size, right: i32) -> Statement {
  :set(0, :filter(in_buffer(buffer), [Tap { down: 0, right, weight: 1.0 }]))
}

fn load_number(number: F32) -> Statement {
  :set(1, :load(Array { place: :constant(number), shape: scalar }))
}

fn good_loops() -> List<Loop> {
  first: List<Statement> = [
    :set(0, :load(Array { place: :input(0), shape: image })),
    load_number(2.0),
    :set(2, :binary(:subtract, 0, 1)),
    :total(1, :sum, :whole_image, 2),
    :store(0, 2),
  ]

  second: List<Statement> = [
    shift(0, 1),
    :set(1, :load(in_buffer(1, scalar))),
    :set(2, :binary(:divide, 0, 1)),
    :store(2, 2),
  ]
  [
    Loop { shape: image, steps: [Value(2), Value(3)], register_count: 3, body: first },
    Loop { shape: image, steps: [Value(4), Value(5)], register_count: 3, body: second },
  ]
}

fn is_accepted(loops: [Loop]) -> Bool {
  final_contents(sample(), loops, fusion.fuse(sample()).buffers) is not none
}

fn accepts_line(index: Size, line: Size, statement: Statement) -> Bool {
  var loops = good_loops()
  loops[index].body[line] = statement
  is_accepted(loops)
}

test "good code leaves each result that it stores in its buffer" {
  plan = fusion.fuse(sample())
  expect plan.loops == good_loops()
  expect final_contents(sample(), plan.loops, plan.buffers)
    == [2, 3, 5].map(at => some(Content.value(Value(at))))
}

test accepts_line {
  0, 1, load_number(2.0)                  => true
  0, 1, load_number(3.0)                  => false
  0, 2, :set(2, :binary(:add, 0, 1))      => false
  0, 2, :set(2, :binary(:subtract, 1, 0)) => false
  0, 3, :total(1, :max, :whole_image, 2)  => false
  0, 3, :total(1, :sum, :each_row, 2)     => false
  0, 4, :store(0, 0)                      => false
  0, 4, :store(1, 2)                      => false  // The total goes there.
  1, 0, shift(0, -1)                      => false
  1, 0, shift(2, 1)                       => false  // Nothing has been stored there.
  1, 1, :set(1, :load(in_buffer(1)))      => false  // A total isn't an image.
  1, 3, :store(0, 2)                      => false  // The next pixel's neighbor is there.
  1, 3, :store(1, 2)                      => false  // Every pixel needs the total.
}

test "a register doesn't outlast its loop" {
  var loops = good_loops()
  loops[1].body.insert(0, :store(2, 2))
  _ = loops[1].body.pop()
  expect not is_accepted(loops)
}

test "loops can't be swapped or joined, or misstate their shapes or their steps" {
  [first, second] = good_loops() else panic("there are two")
  expect not is_accepted([second, first])
  expect not is_accepted([
    Loop { ..first, steps: first.steps + second.steps, body: first.body + second.body },
  ])
  expect not is_accepted([first, Loop { ..second, shape: Shape { rows: 4, columns: 3 } }])
  expect not is_accepted([first, Loop { ..second, steps: second.steps + first.steps }])
}

test "a constant or a weight may be NaN, and a constant may be filtered or totaled" {
  var program = Program()
  nan = program.constant(F32.nan())
  program.output(program.emit(:filter(nan, [Tap { down: 1, right: 1, weight: -F32.nan() }])))
  program.output(program.sum(nan))
  plan = fusion.fuse(program)
  expect final_contents(program, plan.loops, plan.buffers) is not none
}
