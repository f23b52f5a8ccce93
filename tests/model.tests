// What the bytecode means, worked out a whole array at a time. It knows nothing of loops or
// buffers.

import fusion { Binary, Instruction, Program, Shape, Total, Unary, Value }

type Image = List<List<F32>>

pub fn outputs(program: Program, inputs: [List<F32>]) -> List<List<F32>> {
  var images = List<Image>(), inputs_used = 0
  for instruction in program.instructions {
    image: Image = match instruction {
      :input(shape) => {
        inputs_used += 1
        draw(shape.rows, shape.columns, (y, x) => inputs[inputs_used - 1][y * shape.columns + x])
      }
      :constant(number) => [[number]]
      :unary(operator, a) => images[Int(a)].map(row => row.map(pixel => unary(operator, pixel)))
      :binary(operator, a, b) =>
        combine([images[Int(a)], images[Int(b)]], p => binary(operator, p[0], p[1]))
      :select(mask, a, b) => combine([images[Int(mask)], images[Int(a)], images[Int(b)]], p => {
        if p[0] == 0.0 { p[2] } else { p[1] }
      })
      :total(kind, :whole_image, a) => [[total(kind, flatten(images[Int(a)]))]]
      :total(kind, :each_row, a) => images[Int(a)].map(row => List.filled(1, total(kind, row)))
      :filter(a, taps) => draw(images[Int(a)].size, images[Int(a)][0].size, (y, x) => {
        products =
          taps.map(tap => tap.weight * nearest(images[Int(a)], y + tap.down, x + tap.right))
        var sum = products[0]
        for product in products[1..] { sum += product }
        sum
      })
      :crop(a, window) => draw(window.shape.rows, window.shape.columns, (y, x) => {
        images[Int(a)][window.top + y][window.left + x]
      })
    }

    images.push(image)
  }

  program.outputs.map(output => flatten(images[Int(output)]))
}

// Takes the steps that an output needs, and compares every pair. Drawn programs have no constant or
// weight that's NaN or -0, so `==` compares their bits.
pub fn earliest_twins(program: Program, steps: [Value]) -> List<Value> {
  var firsts = List<Value>(), forms = List<Instruction?>()
  for at, instruction in program.instructions {
    form = instruction.with_operands(operand => firsts[Int(operand)])
    may_have_twins = instruction is :constant(_) or steps.has(Value(at))
    firsts.push(Value(if may_have_twins { forms.find(form) else at } else { at }))
    forms.push(if may_have_twins { form } else { none })
  }

  firsts
}

// Lets results be compared exactly, with every NaN alike.
pub fn bits(images: [List<F32>]) -> List<List<u32?>> {
  images.map(image => image.map(pixel => if pixel.is_nan() { none } else { some(pixel.bits()) }))
}

fn draw(rows: Size, columns: Size, pixel: fn(Int, Int) -> F32) -> Image {
  List.filled_by(rows, y => List.filled_by(columns, x => pixel(y, x)))
}

fn flatten(image: Image) -> List<F32> { image.flat_map(row => copy row) }

fn nearest(image: Image, y: Int, x: Int) -> F32 {
  image[y.clamp(0, image.size - 1)][x.clamp(0, image[0].size - 1)]
}

fn combine(images: [Image], pixel: fn([F32]) -> F32) -> Image {
  var rows = 1, columns = 1
  for image in images {
    (rows, columns) = (max(rows, image.size), max(columns, image[0].size))
  }

  draw(rows, columns, (y, x) => pixel(images.map(image => nearest(image, y, x))))
}

fn unary(operator: Unary, a: F32) -> F32 {
  match operator {
    :identity => a
    :negate => -a
    :abs => a.abs()
    :sqrt => a.sqrt()
  }
}

fn binary(operator: Binary, a: F32, b: F32) -> F32 {
  match operator {
    :add => a + b
    :subtract => a - b
    :multiply => a * b
    :divide => a / b
    :min => min(a, b)
    :max => max(a, b)
    :less => F32(Int(a < b))
    :equal => F32(Int(a == b))
  }
}

fn total(kind: Total, pixels: [F32]) -> F32 {
  match kind {
    :min | :max => {
      var best = pixels[0]
      for pixel in pixels {
        best = binary(if kind is :min { :min } else { :max }, best, pixel)
      }

      best
    }
    :sum => {
      var sum = 0.0
      for pixel in pixels { sum += F64(pixel) }
      F32(sum)
    }
  }
}
