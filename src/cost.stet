// What a plan costs to run.

import ./buffers { Placement, peak_bytes }
import ./bytecode { Program, Value }
import ./schedule { Schedule, no_loop }

pub data Cost {
  loops: Size,

  // Each loop reads an array once, however many of its steps use it, and writes each result that it
  // stores once. A crop reads just its window.
  traffic_bytes: Int,

  // The most that the plan's buffers hold at once. That includes the outputs, and not the inputs.
  peak_bytes: Int,
}

pub fn measure(program: Program, schedule: Schedule, placement: Placement) -> Cost {
  Cost {
    loops: schedule.loops.size,
    traffic_bytes: traffic_bytes(program, schedule, placement),
    peak_bytes: peak_bytes(placement.buffers, schedule.loops.size),
  }
}

fn traffic_bytes(program: Program, schedule: Schedule, placement: Placement) -> Int {
  var bytes = 0, counted_in = SideTable<Value, Int>.filled(program.instructions, no_loop)
  for index, steps in schedule.loops {
    schedule.each_read(program, index, (step, operand) => {
      if program.instructions[step] is :crop(_, window) {
        bytes += window.shape.bytes()
      } else if counted_in[operand] != index {
        counted_in[operand] = index
        bytes += program.shape(operand).bytes()
      }
    })

    for step in steps {
      if placement.buffer_of[step] is not none { bytes += program.shape(step).bytes() }
    }
  }

  bytes
}
