// The array bytecode. Each instruction computes one whole array of F32 pixels from earlier ones,
// and no array changes once it has been computed.

pub const bytes_per_pixel = 4

// The upper limit keeps an array's size in bytes within an Int.
pub type Extent = Int where 1 <= it <= 1 << 30

// Pixels are laid out a row at a time.
pub data Shape { rows: Extent, columns: Extent }

pub const scalar = Shape { rows: 1, columns: 1 }

pub fn Shape.pixels(self) -> Int { @rows * @columns }

pub fn Shape.bytes(self) -> Int { @pixels() * bytes_per_pixel }

pub Shape is Shown {
  fn text(self) -> Text { "{@rows}x{@columns}" }
}

// The result of an instruction. Use it only with the program that it came from.
pub type Value = index of Program.instructions

pub type Unary = identity | negate | abs | sqrt

// `less` and `equal` make a mask of 1s and 0s. Here and in a Total, `min` and `max` give NaN if any
// pixel is NaN, and count -0 as less than 0.
pub type Binary = add | subtract | multiply | divide | min | max | less | equal

pub type Total = sum | min | max
pub type Span = whole_image | each_row

// One neighbor of a pixel. Beyond the image's edge, it reads the nearest pixel inside.
pub data Tap { down: i32, right: i32, weight: F32 }

pub data Window { top: Size, left: Size, shape: Shape }

// An operand of `binary` or `select` that has one row or one column is repeated to fit the others.
pub type Instruction =
  | input(Shape)
  | constant(F32)
  | unary(Unary, Value)
  | binary(Binary, Value, Value)
  | select(Value, Value, Value)  // The second where the first isn't 0, and otherwise the third.
  | total(Total, Span, Value)
  | filter(Value, List<Tap>)  // The weighted sum of each pixel's neighbors.
  | crop(Value, Window)

pub type BadInstruction =
  | unknown_value(Int)
  | shapes_differ(Shape, Shape)
  | window_outside(Window, Shape)
  | no_taps
  | too_many_bytes

pub BadInstruction is Shown {
  fn text(self) -> Text {
    match self {
      :unknown_value(number) => "this program has no value v{number}"
      :shapes_differ(a, b) => "a {a} array can't be combined with a {b} one"
      :window_outside(window, shape) =>
        "a {window.shape} window at ({window.top}, {window.left}) isn't inside a {shape} array"
      :no_taps => "a filter needs at least one tap"
      :too_many_bytes => "the program would move more bytes than an Int can count"
    }
  }
}

// Visits the operands in order. One that's used twice is visited twice.
pub fn Instruction.each_operand<E>(self, visit: fn(Value) fails E) fails E {
  match self {
    :input(_) | :constant(_) => {}
    :unary(_, a) | :total(_, _, a) | :filter(a, _) | :crop(a, _) => visit(a)
    :binary(_, a, b) => {
      visit(a)
      visit(b)
    }
    :select(mask, a, b) => {
      visit(mask)
      visit(a)
      visit(b)
    }
  }
}

// Returns the same operation on other operands.
pub fn Instruction.with_operands(self, replacement: fn(Value) -> Value) -> Instruction {
  match self {
    :input(_) | :constant(_) => self
    :unary(operator, a) => :unary(operator, replacement(a))
    :binary(operator, a, b) => :binary(operator, replacement(a), replacement(b))
    :select(mask, a, b) => :select(replacement(mask), replacement(a), replacement(b))
    :total(total, span, a) => :total(total, span, replacement(a))
    :filter(a, taps) => :filter(replacement(a), taps)
    :crop(a, window) => :crop(replacement(a), window)
  }
}

pub spec fn Instruction.reads(self, operand: Value) -> Bool {
  match self {
    :input(_) | :constant(_) => false
    :unary(_, a) | :total(_, _, a) | :filter(a, _) | :crop(a, _) => operand == a
    :binary(_, a, b) => operand == a or operand == b
    :select(a, b, c) => operand == a or operand == b or operand == c
  }
}

// Whether the instruction can give a result of this shape, from arrays of those shapes.
spec fn Instruction.gives(self, shape: Shape, shapes: [Shape]) -> Bool {
  match self {
    :input(declared) => shape == declared
    :constant(_) => shape.rows == 1 and shape.columns == 1
    :unary(_, a) => shapes.get(Int(a)) == shape
    :filter(a, taps) => shapes.get(Int(a)) == shape and taps.size > 0
    :binary(_, a, b) => fill(shape, [a, b, b], shapes)
    :select(a, b, c) => fill(shape, [a, b, c], shapes)
    :total(_, span, a) => shapes.get(Int(a)) is some(image)
      and shape.columns == 1
      and shape.rows == if span is :each_row { image.rows } else { 1 }
    :crop(a, window) => shapes.get(Int(a)) is some(image)
      and shape == window.shape
      and window.top + shape.rows <= image.rows
      and window.left + shape.columns <= image.columns
  }
}

// Whether the operands make this shape, once their single rows and columns are repeated.
spec fn fill(shape: Shape, operands: [Value; 3], shapes: [Shape]) -> Bool {
  shapes.get(Int(operands[0])) is some(a)
    and shapes.get(Int(operands[1])) is some(b)
    and shapes.get(Int(operands[2])) is some(c)
    and fill_extent(shape.rows, [a.rows, b.rows, c.rows])
    and fill_extent(shape.columns, [a.columns, b.columns, c.columns])
}

spec fn fill_extent(extent: Extent, operands: [Extent; 3]) -> Bool {
  operands.has(extent) and operands.all(operand => operand == extent or operand == 1)
}

// Each instruction is checked as it's added, so every Program can be planned.
pub type Program {
  pub readonly instructions: List<Instruction> = [],
  pub readonly shapes: SideTable<Value, Shape> = SideTable(),
  pub readonly inputs: List<Value> = [],
  pub readonly outputs: List<Value> = [],
  output_set: Set<Value> = Set(),

  // The bytes of every operand and result. No count of bytes in a plan can be larger.
  bytes_touched: Int = 0,
}
  claim @shapes.items.size == @instructions.size

  // No instruction depends on itself, or on a later one.
  claim every at, instruction in @instructions {
    every operand: Value {
      if instruction.reads(operand) { Int(operand) < at }
    }
  }

  // Each result has the right shape, and its operands and its window fit.
  claim every at, instruction in @instructions {
    instruction.gives(@shapes.items[at], @shapes.items)
  }

  // The inputs are listed in the order that they were declared.
  claim @inputs.size == input_count(@instructions)
  claim every at, instruction in @instructions {
    if instruction is :input(_) {
      @inputs.get(input_count(@instructions[..at])) is some(input) and Int(input) == at
    }
  }
  claim every index, input in @inputs {
    @instructions.get(Int(input)) is some(:input(_))
      and input_count(@instructions[..Int(input)]) == index
  }

  // No result is an output twice.
  claim every at, output in @outputs {
    Int(output) < @instructions.size
      and @output_set.has(output)
      and every earlier in 0..at { @outputs[earlier] != output }
  }

  // Whatever is refused leaves the program as it was.
  claim every method {
    if fails { identical(self, old self) }
  }

pub spec fn input_count(instructions: [Instruction]) -> Int {
  instructions.count(instruction => instruction is :input(_))
}

pub fn Program.new() -> Program { Program {} }

pub fn Program.shape(self, value: Value) -> Shape { @shapes[value] }

// A step is an instruction that needs a loop.
pub fn Program.is_step(self, value: Value) -> Bool {
  @instructions[value] is not :input(_) | :constant(_)
}

pub fn Program.is_total(self, value: Value) -> Bool { @instructions[value] is :total(_, _, _) }

// Whether `emit` would accept the inputs, the constants and these steps, with any repeats.
internal fn Program.has_room_for(self, loops: [List<Value>]) -> Bool {
  var bytes = i128(0)
  for at, shape in @shapes.items {
    if not @is_step(Value(at)) { bytes += shape.bytes() }
  }

  for steps in loops {
    for step in steps {
      bytes += @shape(step).bytes()
      @instructions[step].each_operand(operand => { bytes += @shape(operand).bytes() })
    }
  }

  Int.of(bytes) is not none
}

// Adds an instruction, and returns its result.
pub fn Program.emit(edit self, take instruction: Instruction) -> Value fails BadInstruction {
  claim if succeeds {
    Int(result) == old @instructions.size
      and identical(@instructions, old @instructions + [instruction])
  }

  // One that makes sense is only refused for its size.
  claim every shape: Shape {
    if instruction.gives(shape, old @shapes.items) { succeeds or fails :too_many_bytes }
  }

  var bytes = i128(@bytes_touched)
  instruction.each_operand(operand => {
    @check_known(operand)
    bytes += @shape(operand).bytes()
  })

  shape = @result_shape(instruction)
  @bytes_touched = Int.of(bytes + shape.bytes()) else fail :too_many_bytes
  @instructions.push(instruction)
  @shapes.push(shape)
  value = Value.at(@instructions, @instructions.size - 1)
  if @instructions[value] is :input(_) { @inputs.push(value) }
  value
}

// Makes a value the program's next output.
pub fn Program.output(edit self, value: Value) fails BadInstruction {
  // The new output is that value or a copy of it, and the earlier ones stay as they are.
  claim if succeeds {
    @outputs.last() is some(added)
      and @outputs == old @outputs + [added]
      and if added == value {
        identical(@instructions, old @instructions)
      } else {
        Int(added) == old @instructions.size
          and identical(@instructions, old @instructions + [:unary(:identity, value)])
      }
  }

  claim if Int(value) < old @instructions.size { succeeds or fails :too_many_bytes }

  @check_known(value)

  // Each output gets a buffer of its own, so anything that wouldn't have one is copied.
  needs_copy = not @is_step(value) or @output_set.has(value)
  output = if needs_copy { @emit(:unary(:identity, value)) } else { value }
  @outputs.push(output)
  @output_set.add(output)
}

fn Program.check_known(self, value: Value) fails BadInstruction {
  if Int(value) >= @instructions.size { fail :unknown_value(Int(value)) }
}

fn Program.result_shape(self, instruction: Instruction) -> Shape fails BadInstruction {
  match instruction {
    :input(shape) => shape
    :constant(_) | :total(_, :whole_image, _) => scalar
    :total(_, :each_row, a) => Shape { rows: @shape(a).rows, columns: 1 }
    :unary(_, a) => @shape(a)
    :binary(_, a, b) => common_shape(@shape(a), @shape(b))
    :select(mask, a, b) => common_shape(common_shape(@shape(mask), @shape(a)), @shape(b))
    :filter(a, taps) => if taps.is_empty() { fail :no_taps } else { @shape(a) }
    :crop(a, window) => {
      if not window.is_inside(@shape(a)) { fail :window_outside(window, @shape(a)) }
      window.shape
    }
  }
}

fn Window.is_inside(self, image: Shape) -> Bool {
  @top + @shape.rows <= image.rows and @left + @shape.columns <= image.columns
}

fn common_shape(a: Shape, b: Shape) -> Shape fails BadInstruction {
  if not extents_fit(a.rows, b.rows) or not extents_fit(a.columns, b.columns) {
    fail :shapes_differ(a, b)
  }

  Shape { rows: max(a.rows, b.rows), columns: max(a.columns, b.columns) }
}

fn extents_fit(a: Extent, b: Extent) -> Bool { a == b or a == 1 or b == 1 }

// The rest are shorthands for `emit`.

pub fn Program.input(edit self, rows: Extent, columns: Extent) -> Value fails BadInstruction {
  @emit(:input(Shape { rows, columns }))
}

pub fn Program.constant(edit self, number: F32) -> Value fails BadInstruction {
  @emit(:constant(number))
}

pub fn Program.add(edit self, a: Value, b: Value) -> Value fails BadInstruction {
  @emit(:binary(:add, a, b))
}

pub fn Program.subtract(edit self, a: Value, b: Value) -> Value fails BadInstruction {
  @emit(:binary(:subtract, a, b))
}

pub fn Program.multiply(edit self, a: Value, b: Value) -> Value fails BadInstruction {
  @emit(:binary(:multiply, a, b))
}

pub fn Program.divide(edit self, a: Value, b: Value) -> Value fails BadInstruction {
  @emit(:binary(:divide, a, b))
}

pub fn Program.sum(edit self, image: Value, span: Span = :whole_image) -> Value
    fails BadInstruction {
  @emit(:total(:sum, span, image))
}

// Adds a sum, and its division by the number of pixels summed.
pub fn Program.mean(edit self, image: Value, span: Span = :whole_image) -> Value
    fails BadInstruction {
  // Nothing is added unless all three fit. They write and read the sum and the count, and write the
  // mean.
  @check_known(image)
  shape = @result_shape(:total(:sum, span, image))
  bytes = i128(@shape(image).bytes()) + 3 * i128(shape.bytes()) + 2 * scalar.bytes()
  if Int.of(bytes + @bytes_touched) is none { fail :too_many_bytes }

  total = @sum(image, span)
  count = @constant(F32(@shape(image).pixels() / shape.pixels()))
  @divide(total, count)
}

// Adds a filter in which each pixel takes the value of one neighbor.
pub fn Program.shift(edit self, image: Value, down: i32, right: i32) -> Value fails BadInstruction {
  @emit(:filter(image, [Tap { down, right, weight: 1.0 }]))
}
