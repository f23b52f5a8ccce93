// The plain version of src/runner.stet, which has to give exactly the same pixels. It runs each
// statement on a strip of one row, on one core, and adds up every sum in order.

import fusion { Binary, Expression, Loop, Place, Plan, Shape, Span, Total, Unary }

const strip_width = 512

pub fn run(plan: Plan, inputs: [List<F32>]) -> List<List<F32>> {
  (allocations, releases) = (plan.allocations(), plan.releases())
  var memory = Memory { inputs, buffers: List.filled(plan.buffers.size, List<F32>()) }
  for index, code in plan.loops {
    for buffer in allocations[index] {
      memory.buffers[buffer] = List.filled(plan.buffers[buffer].bytes / 4, F32(0))
    }

    run_loop(code, edit memory)
    for buffer in releases[index] { memory.buffers[buffer] = [] }
  }

  plan.outputs.map(output => replace(edit memory.buffers[output.buffer], []))
}

type Memory { inputs: [List<F32>], buffers: List<List<F32>> }

fn Memory.with_pixels(self, place: Place, use: fn([F32])) {
  match place {
    :input(index) => use(@inputs[index])
    :buffer(index) => use(@buffers[index])
    :constant(number) => use([number])
  }
}

// The pixels of one row that the registers hold.
data Strip { row: Int, column: Int, width: Size }

fn run_loop(code: Loop, edit memory: Memory) {
  shape = code.shape
  blank = List.filled(min(shape.columns, strip_width), F32(0))
  var registers = List.filled(code.register_count, blank)
  var running_totals = List.filled(code.body.size, 0.0)
  for row in 0..shape.rows {
    for column in 0..shape.columns by strip_width {
      strip = Strip { row, column, width: min(strip_width, shape.columns - column) }
      for at, statement in code.body {
        match statement {
          :set(register, expression) => {
            var result = replace(edit registers[register], [])
            evaluate(expression, strip, memory, registers, edit result[..strip.width])
            registers[register] = result
          }
          :store(buffer, register) => {
            start = row * shape.columns + column
            pixels = registers[register][..strip.width]
            memory.buffers[buffer][start..start + strip.width].copy_from(pixels)
          }
          :total(buffer, total, span, register) => {
            so_far = if strip.starts(span) { start_of(total) } else { running_totals[at] }
            running_totals[at] = accumulate(total, so_far, registers[register][..strip.width])
            if strip.ends(span, shape) {
              memory.buffers[buffer][if span is :each_row { row } else { 0 }] =
                F32(running_totals[at])
            }
          }
        }
      }
    }
  }
}

fn Strip.starts(self, span: Span) -> Bool { @column == 0 and (span is :each_row or @row == 0) }

fn Strip.ends(self, span: Span, shape: Shape) -> Bool {
  @column + @width == shape.columns and (span is :each_row or @row == shape.rows - 1)
}

fn start_of(total: Total) -> F64 {
  match total {
    :sum => 0.0
    :min => F64.infinity()
    :max => -F64.infinity()
  }
}

// An F32 would stop growing after some millions of pixels, so a total is kept as an F64.
fn accumulate(total: Total, so_far: F64, pixels: [F32]) -> F64 {
  var result = so_far
  match total {
    :sum => for pixel in pixels { result += F64(pixel) }
    :min => for pixel in pixels { result = min(result, F64(pixel)) }
    :max => for pixel in pixels { result = max(result, F64(pixel)) }
  }

  result
}

fn evaluate(
  expression: Expression,
  strip: Strip,
  memory: Memory,
  registers: [List<F32>],
  edit out: [F32],
) {
  width = out.size
  match expression {
    :load(array) => memory.with_pixels(array.place, pixels => {
      row = row_of(pixels, array.shape, if array.shape.rows == 1 { 0 } else { strip.row })
      if row.size == 1 { out.fill(row[0]) } else { out.copy_from(row[strip.column..][..width]) }
    })
    :crop(array, window) => memory.with_pixels(array.place, pixels => {
      row = row_of(pixels, array.shape, window.top + strip.row)
      out.copy_from(row[window.left + strip.column..][..width])
    })
    :filter(array, taps) => memory.with_pixels(array.place, pixels => {
      out.fill(-0.0)
      for tap in taps {
        row = row_of(pixels, array.shape, (strip.row + tap.down).clamp(0, array.shape.rows - 1))
        add_tap(row, strip.column + tap.right, tap.weight, edit out)
      }
    })
    :unary(operator, a) => unary(operator, registers[a][..width], edit out)
    :binary(operator, a, b) =>
      binary(operator, registers[a][..width], registers[b][..width], edit out)
    :select(mask, a, b) =>
      select(registers[mask][..width], registers[a][..width], registers[b][..width], edit out)
  }
}

fn row_of(pixels: [F32], shape: Shape, row: Int) -> [F32] {
  pixels[row * shape.columns..][..shape.columns]
}

// Adds the weighted pixels of a row from `start` on, where the row's ends repeat without limit.
simd fn add_tap(row: [F32], start: Int, weight: F32, edit out: [F32]) {
  inside = (-start).clamp(0, out.size)
  beyond = (row.size - start).clamp(0, out.size)
  for i in 0..inside { out[i] += weight * row[0] }
  for i in beyond..out.size { out[i] += weight * row[row.size - 1] }
  if inside < beyond {
    edit sums = out[inside..beyond]
    pixels = row[start + inside..][..sums.size]
    for i in 0..sums.size { sums[i] += weight * pixels[i] }
  }
}

simd fn unary(operator: Unary, a: [F32], edit out: [F32]) {
  require a.size == out.size

  match operator {
    :identity => out.copy_from(a)
    :negate => for i in 0..out.size { out[i] = -a[i] }
    :abs => for i in 0..out.size { out[i] = a[i].abs() }
    :sqrt => for i in 0..out.size { out[i] = a[i].sqrt() }
  }
}

simd fn binary(operator: Binary, a: [F32], b: [F32], edit out: [F32]) {
  require a.size == out.size, b.size == out.size

  match operator {
    :add => for i in 0..out.size { out[i] = a[i] + b[i] }
    :subtract => for i in 0..out.size { out[i] = a[i] - b[i] }
    :multiply => for i in 0..out.size { out[i] = a[i] * b[i] }
    :divide => for i in 0..out.size { out[i] = a[i] / b[i] }
    :min => for i in 0..out.size { out[i] = min(a[i], b[i]) }
    :max => for i in 0..out.size { out[i] = max(a[i], b[i]) }
    :less => for i in 0..out.size {
      out[i] = if a[i] < b[i] { 1.0 } else { 0.0 }
    }
    :equal => for i in 0..out.size {
      out[i] = if a[i] == b[i] { 1.0 } else { 0.0 }
    }
  }
}

simd fn select(mask: [F32], a: [F32], b: [F32], edit out: [F32]) {
  require mask.size == out.size, a.size == out.size, b.size == out.size

  for i in 0..out.size {
    (chosen, other) = (a[i], b[i])
    out[i] = if mask[i] != 0.0 { chosen } else { other }
  }
}
