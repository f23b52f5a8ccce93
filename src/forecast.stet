// Works out exactly what loops would cost, which is much quicker than making a plan of them.
//
// Time is counted in ticks, of which each loop has two. An array that's read a pixel at a time is
// done with after the first, and a stored result only needs room from the second. So one can
// replace the other, as src/buffers.stet has it do.

import ./buffers { Buffer }
import ./bytecode { Program, Value }
import ./cost { Cost }
import ./schedule { no_loop, reads_same_pixel }

// The first tick in which a step of this loop needs room for its result.
pub fn start_tick(program: Program, step: Value, index: Int) -> Int {
  2 * index + Int(not program.is_total(step))
}

// The first tick in which this loop no longer needs an array that it reads.
pub fn end_tick(index: Int, is_same_pixel: Bool) -> Int { 2 * index + 2 - Int(is_same_pixel) }

// The latest copy of a value.
data Latest { computed_in: Int = no_loop, read_in: Int = no_loop, stored_as: Size? = none }

type Tally {
  program: read Program,
  latest: SideTable<Value, Latest>,
  stored: List<Buffer> = [],  // Each with its first and last ticks, in place of loops.
  traffic_bytes: Int = 0,
}

// Takes each loop's steps, after those that they use. Returns none if the bytes can't be counted.
pub fn cost_of(program: Program, loops: [List<Value>]) -> Cost? {
  if not program.has_room_for(loops) { return none }

  var tally = Tally { program, latest: SideTable.filled(program.instructions, Latest {}) }
  for index, steps in loops {
    for step in steps {
      program.instructions[step].each_operand(operand => tally.read_operand(step, operand, index))
      tally.latest[step] = Latest { computed_in: index }
    }
  }

  for output in program.outputs { tally.hold(output, 2 * loops.size) }
  Cost {
    loops: loops.size,
    traffic_bytes: tally.traffic_bytes,
    peak_bytes: buffers.peak_bytes(tally.stored, 2 * loops.size),
  }
}

fn Tally.read_operand(edit self, step: Value, operand: Value, index: Int) {
  is_constant = @program.instructions[operand] is :constant(_)
  if is_constant or @latest[operand].computed_in == index { return }
  if @program.instructions[step] is :crop(_, window) {
    @traffic_bytes += window.shape.bytes()
  } else if replace(edit @latest[operand].read_in, index) != index {
    @traffic_bytes += @program.shape(operand).bytes()
  }

  if @program.is_step(operand) {
    @hold(operand, end_tick(index, reads_same_pixel(@program, step, operand)))
  }
}

fn Tally.hold(edit self, step: Value, end: Int) {
  if @latest[step].stored_as is some(at) {
    @stored[at].last_loop = max(@stored[at].last_loop, end - 1)
    return
  }

  (bytes, start) =
    (@program.shape(step).bytes(), start_tick(@program, step, @latest[step].computed_in))
  @latest[step].stored_as = @stored.size
  @stored.push(Buffer { bytes, first_loop: start, last_loop: end - 1 })
  @traffic_bytes += bytes
}
