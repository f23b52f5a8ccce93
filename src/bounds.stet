// Checks that loop code only uses a buffer while it's allocated, and as an array of its size.

import ./buffers { Buffer }
import ./bytecode { Shape }
import ./loop_code { Array, Loop }

pub fn stays_in_buffers(loops: [Loop], buffers: [Buffer]) -> Bool {
  buffers.all(buffer => buffer.bytes > 0) and every index, code in loops {
    every at in 0..code.body.size {
      is_in_memory(buffers, code.body[at].source(), index)
        and is_in_memory(buffers, code.body[at].target(code.shape), index)
    }
  }
}

fn is_in_memory(buffers: [Buffer], array: Array?, index: Int) -> Bool {
  some(Array { place: :buffer(buffer), shape }) = array else return true
  can_hold(buffers, buffer, shape, index)
}

// Whether a buffer has the size of this shape, and is allocated during loop `index`.
pub fn can_hold(buffers: [Buffer], number: Size, shape: Shape, index: Int) -> Bool {
  buffers.get(number) is some(buffer)
    and buffer.bytes == shape.bytes()
    and buffer.first_loop <= index <= buffer.last_loop
}
