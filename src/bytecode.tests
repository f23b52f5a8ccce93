fn shape(rows: Extent, columns: Extent) -> Shape { Shape { rows, columns } }

fn combined(a: Shape, b: Shape) -> Text {
  var program = Program()
  left = program.emit(:input(a))
  right = program.emit(:input(b))
  sum = program.add(left, right) catch e { return "{e}" }
  "{program.shape(sum)}"
}

test combined {
  shape(3, 4), shape(3, 4) => "3x4"
  shape(3, 4), shape(1, 1) => "3x4"
  shape(3, 1), shape(3, 4) => "3x4"
  shape(3, 1), shape(1, 4) => "3x4"
  shape(3, 4), shape(4, 3) => "a 3x4 array can't be combined with a 4x3 one"
  shape(3, 4), shape(3, 2) => "a 3x4 array can't be combined with a 3x2 one"
  shape(2, 1), shape(3, 4) => "a 2x1 array can't be combined with a 3x4 one"
}

test "all three operands of a select have to fit" {
  var program = Program()
  (mask, row, wider) = (program.input(3, 1), program.input(1, 4), program.input(3, 5))
  chosen = program.emit(:select(mask, mask, row))
  expect program.shape(chosen) == shape(3, 4)
  expect program.emit(:select(mask, row, wider)) fails :shapes_differ(_, _)
}

test "a total has one pixel for the image, or one for each row" {
  var program = Program()
  image = program.input(3, 4)
  (whole, by_row) = (program.sum(image), program.sum(image, :each_row))
  expect program.shape(whole) == scalar and program.shape(by_row) == shape(3, 1)
}

test "a window has to be inside its image" {
  var program = Program()
  image = program.input(3, 4)
  (top, left) = (each(0..4), each(0..4))
  crop = Instruction.crop(image, Window { top, left, shape: shape(2, 2) })
  if top <= 1 and left <= 2 {
    expect program.emit(crop) succeeds
  } else {
    expect program.emit(crop) fails :window_outside(_, _)
  }
}

test "a refused instruction leaves the program as it was" {
  var program = Program(), other = Program()
  image = program.input(1 << 30, 1 << 30)
  _ = other.input(1, 1)
  foreign = other.input(1, 1)
  before = copy program

  expect program.add(image, foreign) fails :unknown_value(1)
  expect program.output(foreign) fails :unknown_value(1)
  expect program.mean(foreign) fails :unknown_value(1)
  expect program.emit(:filter(image, [])) fails :no_taps
  expect program.add(image, image) fails :too_many_bytes
  expect program == before
}

test "so does a mean that has room for its sum, but not for its division" {
  var program = Program()
  image = program.input(1 << 30, (1 << 30) - 1)
  before = copy program

  expect program.mean(image, :each_row) fails :too_many_bytes
  expect program == before
}

test "but a mean is accepted whenever its three instructions would be" {
  var program = Program()
  (image, span) = (program.input(2, 3), each(Span.all))
  _ = program.input(1 << 30, 1 << 30)
  _ = program.input(1 << 30, (1 << 30) - 1)
  _ = program.input(1, (1 << 30) - each(7..30))

  var by_hand = copy program
  _ = by_hand.divide(by_hand.sum(image, span), by_hand.constant(1.0)) catch :too_many_bytes {
    expect program.mean(image, span) fails :too_many_bytes
    return
  }

  expect program.mean(image, span) succeeds
}

test "an output is copied if it's an input, a constant or already an output" {
  var program = Program()
  (image, two) = (program.input(3, 4), program.constant(2.0))
  doubled = program.multiply(image, two)
  for value in [doubled, image, two, doubled] { program.output(value) }

  expect program.outputs.map(value => Int(value)) == [2, 3, 4, 5]
  expect program.instructions[3..]
    == [image, two, doubled].map(value => { Instruction.unary(:identity, value) })
}

fn refusal(reason: BadInstruction) -> Text { "{reason}" }

test refusal {
  :unknown_value(7) => "this program has no value v7"
  :window_outside(Window { top: 2, left: 1, shape: shape(2, 2) }, shape(3, 4)) =>
    "a 2x2 window at (2, 1) isn't inside a 3x4 array"
  :no_taps          => "a filter needs at least one tap"
  :too_many_bytes   => "the program would move more bytes than an Int can count"
}
