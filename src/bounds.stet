// Checks that loop code only uses a buffer while it's allocated, and as an array of its size.

import ./buffers { Buffer }
import ./bytecode { Shape }
import ./loop_code { Array, Loop, Statement }

// The buffer that a statement uses in a loop of this shape, and how many pixels it expects there.
spec fn use_of(statement: Statement, shape: Shape) -> (Int, Int)? {
  match statement {
    :store(buffer, _) => (buffer, shape.rows * shape.columns)
    :total(buffer, _, :each_row, _) => (buffer, shape.rows)
    :total(buffer, _, :whole_image, _) => (buffer, 1)
    :set(_, :load(array) | :crop(array, _) | :filter(array, _)) => if array.place
        is :buffer(buffer) {
      (buffer, array.shape.rows * array.shape.columns)
    } else {
      none
    }
    :set(_, :unary(_, _) | :binary(_, _, _) | :select(_, _, _)) => none
  }
}

pub fn stays_in_buffers(loops: [Loop], buffers: [Buffer]) -> Bool {
  claim if result {
    every buffer in buffers { buffer.bytes > 0 }
  }

  claim every index, code in loops {
    every statement in code.body {
      if result and use_of(statement, code.shape) is some((number, pixels)) {
        buffers.get(number) is some(buffer)
          and buffer.bytes == 4 * pixels
          and buffer.first_loop <= index <= buffer.last_loop
      }
    }
  }

  buffers.all(buffer => buffer.bytes > 0) and every index, code in loops {
    every at in 0..code.body.size {
      is_in_memory(buffers, code.body[at].source(), index)
        and is_in_memory(buffers, code.body[at].target(code.shape), index)
    }
  }
}

fn is_in_memory(buffers: [Buffer], array: Array?, index: Int) -> Bool {
  some(Array { place: :buffer(buffer), shape }) = array else return true
  can_hold(buffers, buffer, shape, index)
}

// Whether a buffer has the size of this shape, and is allocated during loop `index`.
pub fn can_hold(buffers: [Buffer], number: Size, shape: Shape, index: Int) -> Bool {
  buffers.get(number) is some(buffer)
    and buffer.bytes == shape.bytes()
    and buffer.first_loop <= index <= buffer.last_loop
}
