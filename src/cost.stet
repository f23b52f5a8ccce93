// What a plan costs to run.

import ./buffers { Buffer, peak_bytes }
import ./loop_code { Loop, Place, Statement }

pub data Cost {
  loops: Size,

  // Each loop reads an array once, however many of its steps use it, and writes each result that it
  // stores once. Crops are counted apart from that, each as its window.
  traffic_bytes: Int,

  // The most that the plan's buffers hold at once. That includes the outputs, and not the inputs.
  peak_bytes: Int,
}

pub spec fn is_cost_of(loops: [Loop], planned: [Buffer], cost: Cost) -> Bool {
  cost.loops == loops.size
    and cost.traffic_bytes == traffic_of(loops)
    and buffers.is_peak(planned, loops.size, cost.peak_bytes)
}

spec fn traffic_of(loops: [Loop]) -> Int {
  loops.sum(code => traffic_of_lines(code, code.body.size))
}

spec fn traffic_of_lines(code: Loop, count: Int) -> Int {
  range_list(0, count).sum(line => traffic_of_line(code, line))
}

spec fn traffic_of_line(code: Loop, line: Int) -> Int {
  statement = code.body.get(line) else return 0
  pixels = match statement {
    :store(_, _) => code.shape.pixels()
    :total(_, _, :each_row, _) => Int(code.shape.rows)
    :total(_, _, :whole_image, _) => 1
    :set(_, :crop(array, window)) => if array.place is :constant(_) {
      0
    } else {
      window.shape.pixels()
    }
    :set(_, :load(array) | :filter(array, _)) => if array.place is :constant(_)
        or is_read_before(code, line, array.place) {
      0
    } else {
      array.shape.pixels()
    }
    :set(_, :unary(_, _) | :binary(_, _, _) | :select(_, _, _)) => 0
  }

  4 * pixels
}

spec fn is_read_before(code: Loop, line: Int, place: Place) -> Bool {
  any earlier in 0..line {
    code.body.get(earlier) is some(:set(_, :load(array) | :filter(array, _)))
      and array.place == place
  }
}

pub fn measure(loops: [Loop], planned: [Buffer], input_count: Size) -> Cost {
  claim is_cost_of(loops, planned, result)

  Cost {
    loops: loops.size,
    traffic_bytes: traffic_bytes(loops, input_count, planned.size),
    peak_bytes: peak_bytes(planned, loops.size),
  }
}

fn traffic_bytes(loops: [Loop], input_count: Size, buffer_count: Size) -> Int {
  claim result == traffic_of(loops)

  var bytes = 0
  var reads = LastReads {
    inputs: List.filled(input_count, -1),
    buffers: List.filled(buffer_count, -1),
  }

  for index, code in loops {
    invariant bytes == traffic_of(loops[..index]) and reads.are_before(index)

    for line, statement in code.body {
      invariant bytes == traffic_of(loops[..index]) + traffic_of_lines(code, line)
      invariant reads.are_before(index + 1) and reads.are_noted(code, line, index)

      moved = reads.bytes_moved(statement, code, index)
      prove moved == traffic_of_line(code, line)
      bytes += moved
    }
  }

  bytes
}

// The latest loop to have read all of each array.
type LastReads { inputs: List<Int>, buffers: List<Int> }

spec fn LastReads.are_before(self, index: Int) -> Bool {
  (every last in @inputs { last < index }) and every last in @buffers { last < index }
}

spec fn LastReads.are_noted(self, code: Loop, line: Int, index: Int) -> Bool {
  (every at: Size {
    if at < @inputs.size {
      (@inputs[at] == index) == is_read_before(code, line, :input(at))
    }
  })
    and every at: Size {
      if at < @buffers.size {
        (@buffers[at] == index) == is_read_before(code, line, :buffer(at))
      }
    }
}

fn LastReads.bytes_moved(edit self, statement: Statement, code: Loop, index: Int) -> Int {
  if statement.target(code.shape) is some(array) { return array.shape.bytes() }
  array = statement.source() else return 0
  if array.place is not :constant(_) and statement is :set(_, :crop(_, window)) {
    return window.shape.bytes()
  }

  last = match array.place {
    :input(at) => replace(edit @inputs[at], index)
    :buffer(at) => replace(edit @buffers[at], index)
    :constant(_) => return 0
  }

  if last == index { 0 } else { array.shape.bytes() }
}
