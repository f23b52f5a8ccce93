// Decides which results are stored, and in which buffers.

import ./bytecode { Program, Value }
import ./schedule { Schedule, no_loop }

// A buffer is allocated before its first loop, and freed after its last. An output's buffer lasts
// to the final loop, and is then the caller's.
pub data Buffer { bytes: Int, first_loop: Int, last_loop: Int }

// A result that's only used within its own loop has no buffer.
pub data Placement { buffers: List<Buffer>, buffer_of: SideTable<Value, Size?> }

// Gives each stored result a new buffer, which is freed after its last use.
pub fn without_reuse(program: Program, schedule: Schedule) -> Placement {
  needed_until = last_loops(program, schedule)
  var buffers = List<Buffer>()
  var buffer_of = SideTable<Value, Size?>.filled(program.instructions, none)
  for index, steps in schedule.loops {
    for step in steps {
      if needed_until[step] == no_loop { continue }
      buffer_of[step] = buffers.size
      bytes = program.shape(step).bytes()
      buffers.push(Buffer { bytes, first_loop: index, last_loop: needed_until[step] })
    }
  }

  Placement { buffers, buffer_of }
}

// Returns the last loop during which each value has to be in memory, or `no_loop` if it never does.
fn last_loops(program: Program, schedule: Schedule) -> SideTable<Value, Int> {
  var last = SideTable<Value, Int>.filled(program.instructions, no_loop)
  for index in 0..schedule.loops.size {
    schedule.each_read(program, index, (_, operand) => { last[operand] = index })
  }

  for output in program.outputs { last[output] = schedule.loops.size - 1 }
  last
}

// The most bytes that the buffers hold during any one loop.
pub fn peak_bytes(buffers: [Buffer], loop_count: Size) -> Int {
  require every buffer in buffers { 0 <= buffer.first_loop <= buffer.last_loop < loop_count }

  var changes = List.filled(loop_count + 1, 0)
  for buffer in buffers {
    changes[buffer.first_loop] += buffer.bytes
    changes[buffer.last_loop + 1] -= buffer.bytes
  }

  var held = 0, peak = 0
  for index in 0..loop_count {
    held += changes[index]
    peak = max(peak, held)
  }

  peak
}
