// What bytecode and loop code compute, for claims to use. None of this is built.
//
// The two share their arithmetic, which tests/meaning.tests compares with `run`.

import ./buffers { Buffer }
import ./bytecode {
  Binary, Program, Shape, Span, Tap, Total, Unary, Value, Window, input_count, scalar,
}
import ./loop_code { Array, Expression, Loop }

// An array's pixels, a row at a time.
pub spec data Image { shape: Shape, pixels: List<F32> }

// Bytecode computes a whole array at a time, and keeps them all.

pub spec fn are_inputs(program: Program, inputs: [List<F32>]) -> Bool {
  inputs.size == program.inputs.size and every index, input in program.inputs {
    inputs[index].size == shape_of(program, Int(input)).pixels()
  }
}

// The results of the first `count` instructions.
pub spec fn results(program: Program, inputs: [List<F32>], count: Int) -> [Image] {
  opaque

  claim result.size == max(count, 0)

  if count <= 0 { return [] }
  earlier = results(program, inputs, count - 1)
  shape = shape_of(program, count - 1)
  pixels = if program.instructions.get(count - 1) is some(:input(_)) {
    list_at(inputs, input_count(program.instructions[..count - 1]))
  } else {
    range_list(0, shape.pixels()).map(at => result_pixel(program, earlier, count - 1, at))
  }

  earlier + [Image { shape, pixels }]
}

pub spec fn result_pixel(program: Program, images: [Image], value: Int, at: Int) -> F32 {
  shape = shape_of(program, value)
  instruction = program.instructions.get(value) else return missing
  match instruction {
    :input(_) => missing
    :constant(number) => number
    :unary(operator, a) => unary(operator, image_of(images, a).repeated(shape, at))
    :binary(operator, a, b) => binary(
      operator,
      image_of(images, a).repeated(shape, at),
      image_of(images, b).repeated(shape, at),
    )
    :select(mask, a, b) => select(
      image_of(images, mask).repeated(shape, at),
      image_of(images, a).repeated(shape, at),
      image_of(images, b).repeated(shape, at),
    )
    :filter(a, taps) => image_of(images, a).filtered(taps, shape, at)
    :crop(a, window) => image_of(images, a).cropped(window, shape, at)
    :total(total, span, a) => {
      image = image_of(images, a)
      total_of(total, run_at(image.pixels, run_size(span, image.shape), at))
    }
  }
}

// Loop code computes a pixel at a time, in registers and buffers that it overwrites.

pub spec data Machine {
  buffers: List<List<F32>>,
  registers: List<F32>,
  gathered: List<List<F32>>,  // For each statement that's a total, its pixels so far.
}

// Whether these have the planned sizes. They may hold anything.
pub spec fn are_buffers(planned: [Buffer], held: [List<F32>]) -> Bool {
  held.size == planned.size
    and every index in 0..held.size { planned[index].bytes == 4 * held[index].size }
}

// What the buffers hold after the first `count` loops.
pub spec fn after_loops(
  loops: [Loop],
  inputs: [List<F32>],
  buffers: [List<F32>],
  count: Int,
) -> [List<F32>] {
  code = loops.get(count - 1) else return buffers
  after_loop(code, inputs, after_loops(loops, inputs, buffers, count - 1))
}

pub spec fn after_loop(code: Loop, inputs: [List<F32>], buffers: [List<F32>]) -> [List<F32>] {
  opaque

  after_pixels(code, inputs, starting(code, buffers), code.shape.pixels()).buffers
}

pub spec fn starting(code: Loop, buffers: [List<F32>]) -> Machine {
  Machine {
    buffers,
    registers: range_list(0, code.register_count).map(_ => missing),
    gathered: code.body.map(_ => List<F32>()),
  }
}

pub spec fn after_pixels(code: Loop, inputs: [List<F32>], start: Machine, count: Int) -> Machine {
  if count <= 0 { return start }
  after_statements(
    code,
    inputs,
    after_pixels(code, inputs, start, count - 1),
    count - 1,
    code.body.size,
  )
}

// Runs the first `count` statements for pixel `at`.
pub spec fn after_statements(
  code: Loop,
  inputs: [List<F32>],
  start: Machine,
  at: Int,
  count: Int,
) -> Machine {
  if count <= 0 { return start }
  execute(code, inputs, after_statements(code, inputs, start, at, count - 1), at, count - 1)
}

pub spec fn execute(
  code: Loop,
  inputs: [List<F32>],
  machine: Machine,
  at: Int,
  line: Int,
) -> Machine {
  opaque

  statement = code.body.get(line) else return machine
  match statement {
    :set(register, expression) => {
      pixel = evaluate(expression, inputs, machine, code.shape, at)
      Machine { ..machine, registers: replaced(machine.registers, register, pixel) }
    }
    :store(buffer, register) => Machine {
      ..machine,
      buffers: written(machine.buffers, buffer, at, pixel_at(machine.registers, register)),
    }
    :total(buffer, total, span, register) => {
      pixels = list_at(machine.gathered, line) + [pixel_at(machine.registers, register)]
      size = run_size(span, code.shape)
      buffers = if (at + 1) % size == 0 {
        written(
          machine.buffers,
          buffer,
          at / size,
          total_of(total, run_at(pixels, size, at / size)),
        )
      } else {
        machine.buffers
      }

      Machine { ..machine, buffers, gathered: replaced(machine.gathered, line, pixels) }
    }
  }
}

pub spec fn evaluate(
  expression: Expression,
  inputs: [List<F32>],
  machine: Machine,
  shape: Shape,
  at: Int,
) -> F32 {
  registers = machine.registers
  match expression {
    :load(array) => image_in(array, inputs, machine.buffers).repeated(shape, at)
    :crop(array, window) => image_in(array, inputs, machine.buffers).cropped(window, shape, at)
    :filter(array, taps) => image_in(array, inputs, machine.buffers).filtered(taps, shape, at)
    :unary(operator, a) => unary(operator, pixel_at(registers, a))
    :binary(operator, a, b) => binary(operator, pixel_at(registers, a), pixel_at(registers, b))
    :select(mask, a, b) =>
      select(pixel_at(registers, mask), pixel_at(registers, a), pixel_at(registers, b))
  }
}

pub spec fn image_in(array: Array, inputs: [List<F32>], buffers: [List<F32>]) -> Image {
  pixels: List<F32> = match array.place {
    :input(index) => list_at(inputs, index)
    :buffer(index) => list_at(buffers, index)
    :constant(number) => [number]
  }

  Image { shape: array.shape, pixels }
}

spec fn written(buffers: [List<F32>], buffer: Int, at: Int, pixel: F32) -> [List<F32>] {
  replaced(buffers, buffer, replaced(list_at(buffers, buffer), at, pixel))
}

// The arithmetic. Each of these methods gives pixel `at` of a result with this shape.

pub spec fn Image.repeated(self, shape: Shape, at: Int) -> F32 {
  opaque

  claim if shape == @shape { identical(result, pixel_at(@pixels, at)) }

  if shape == @shape { return pixel_at(@pixels, at) }
  @nearest(at / shape.columns, at % shape.columns)
}

pub spec fn Image.cropped(self, window: Window, shape: Shape, at: Int) -> F32 {
  opaque

  @nearest(window.top + at / shape.columns, window.left + at % shape.columns)
}

pub spec fn Image.filtered(self, taps: [Tap], shape: Shape, at: Int) -> F32 {
  opaque

  tap = taps.last() else return -0.0  // Adding to -0 changes no number.
  neighbor = @nearest(at / shape.columns + tap.down, at % shape.columns + tap.right)
  @filtered(taps[..taps.size - 1], shape, at) + tap.weight * neighbor
}

spec fn Image.nearest(self, row: Int, column: Int) -> F32 {
  (y, x) = (max(0, min(row, @shape.rows - 1)), max(0, min(column, @shape.columns - 1)))
  pixel_at(@pixels, y * @shape.columns + x)
}

spec fn unary(operator: Unary, a: F32) -> F32 {
  opaque

  match operator {
    :identity => a
    :negate => -a
    :abs => a.abs()
    :sqrt => a.sqrt()
  }
}

spec fn binary(operator: Binary, a: F32, b: F32) -> F32 {
  opaque

  match operator {
    :add => a + b
    :subtract => a - b
    :multiply => a * b
    :divide => a / b
    :min => min(a, b)
    :max => max(a, b)
    :less => if a < b { 1.0 } else { 0.0 }
    :equal => if a == b { 1.0 } else { 0.0 }
  }
}

spec fn select(mask: F32, chosen: F32, other: F32) -> F32 {
  opaque

  if mask == 0.0 { other } else { chosen }
}

pub spec fn total_of(total: Total, pixels: [F32]) -> F32 {
  opaque

  var sum = 0.0, least = F32.infinity(), greatest = -F32.infinity()
  for pixel in pixels {
    (sum, least, greatest) = (sum + F64(pixel), min(least, pixel), max(greatest, pixel))
  }

  match total {
    :sum => F32(sum)
    :min => least
    :max => greatest
  }
}

// A total gives one number for each run of this many pixels.
pub spec fn run_size(span: Span, shape: Shape) -> Int {
  claim result > 0

  if span is :each_row { shape.columns } else { shape.pixels() }
}

pub spec fn run_at(pixels: [F32], size: Int, index: Int) -> [F32] {
  opaque

  start = index * size
  if 0 <= start <= start + size <= pixels.size { pixels[start..start + size] } else { [] }
}

// A spec needs a value everywhere, so these also cover an index that's out of range.

const missing = F32.nan()

pub spec fn pixel_at(pixels: [F32], at: Int) -> F32 { pixels.get(at) else missing }

pub spec fn list_at(lists: [List<F32>], at: Int) -> [F32] { lists.get(at) else [] }

pub spec fn shape_of(program: Program, value: Int) -> Shape {
  program.shapes.items.get(value) else scalar
}

pub spec fn image_of(images: [Image], value: Value) -> Image {
  images.get(Int(value)) else Image { shape: scalar, pixels: [] }
}

spec fn replaced<T: Exact>(items: [T], at: Int, item: T) -> [T] {
  if 0 <= at < items.size { items.with_item_at(at, item) } else { items }
}
