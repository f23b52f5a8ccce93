// Decides which results are stored, and in which buffers.

import ./bytecode { Program, Value }
import ./schedule { Schedule, no_loop, output_table, reads_same_pixel }

// A buffer is allocated before its first loop, and freed after its last. An output's buffer lasts
// to the final loop, and is then the caller's.
pub data Buffer { bytes: Int, first_loop: Int, last_loop: Int }

// A result that's only used within its own loop has no buffer.
pub data Placement { buffers: List<Buffer>, buffer_of: SideTable<Value, Size?> }

// Gives each stored result a new buffer, which is freed after its last use.
pub fn without_reuse(program: Program, schedule: Schedule) -> Placement {
  place(program, schedule, may_overwrite: false)
}

// Has the lowest peak that the schedule allows, and reuses buffers as far as that peak permits.
pub fn with_reuse(program: Program, schedule: Schedule) -> Placement {
  Placement { buffers, buffer_of } = place(program, schedule, may_overwrite: true)
  (recycled, renumbered) = recycle(buffers, schedule.loops.size)
  Placement {
    buffers: recycled,
    buffer_of: SideTable<Value, Size?>.filled_by(
      buffer_of.items,
      buffer => buffer.map(b => renumbered[b]),
    ),
  }
}

// With `may_overwrite`, a result can replace an array that its own loop reads for the last time.
fn place(program: Program, schedule: Schedule, may_overwrite: Bool) -> Placement {
  needed_until = last_loops(program, schedule)
  var buffers = List<Buffer>(), spent = List<Size>()
  var buffer_of = SideTable<Value, Size?>.filled(program.instructions, none)
  var is_off_limits = output_table(program)
  for index, steps in schedule.loops {
    spent.clear()
    if may_overwrite {
      // A pixel that's been replaced is no longer there for its neighbors to read.
      schedule.each_read(program, index, (step, operand) => {
        if needed_until[operand] == index and not reads_same_pixel(program, step, operand) {
          is_off_limits[operand] = true
        }
      })

      schedule.each_read(program, index, (_, operand) => {
        if needed_until[operand] != index or is_off_limits[operand] { return }
        is_off_limits[operand] = true
        if buffer_of[operand] is some(buffer) { spent.push(buffer) }
      })
    }

    for step in steps {
      last_loop = needed_until[step]
      if last_loop == no_loop { continue }
      if not program.is_total(step) and spent.pop() is some(buffer) {
        buffer_of[step] = buffer
        buffers[buffer].last_loop = last_loop
      } else {
        buffer_of[step] = buffers.size
        buffers.push(Buffer { bytes: program.shape(step).bytes(), first_loop: index, last_loop })
      }
    }
  }

  Placement { buffers, buffer_of }
}

// Serves each request with an idle buffer of its size if there is one, and otherwise with a new
// one. Returns the buffers, and which of them serves each request. Requests come in order of first
// loop.
fn recycle(requests: [Buffer], loop_count: Size) -> (List<Buffer>, List<Size>) {
  peak = peak_bytes(requests, loop_count)
  var by_last_loop = List.filled_by(requests.size, request => request)
  by_last_loop.sort_by_int(request => requests[request].last_loop)

  var pool = Pool {}, served_by = List<Size>(), ended = 0
  for at, request in requests {
    while requests[by_last_loop[ended]].last_loop < request.first_loop {
      pool.give_back(served_by[by_last_loop[ended]])
      ended += 1
    }

    served_by.push(pool.serve(request))
    is_last_of_its_loop =
      at + 1 == requests.size or requests[at + 1].first_loop > request.first_loop
    if is_last_of_its_loop { pool.shrink_to(peak) }
  }

  (pool.buffers, served_by)
}

type Pool {
  buffers: List<Buffer> = [],
  held_bytes: Int = 0,  // Both in use and idle.
  idle_by_size: Map<Int, Deque<Size>> = Map(),

  // Each buffer that was given back, oldest first, with its last loop at that time.
  given_back: Deque<(Size, Int)> = Deque(),
}

fn Pool.give_back(edit self, buffer: Size) {
  @idle_by_size.get_or_insert(@buffers[buffer].bytes, Deque()).push_back(buffer)
  @given_back.push_back((buffer, @buffers[buffer].last_loop))
}

fn Pool.serve(edit self, request: Buffer) -> Size {
  if edit @idle_by_size.get(request.bytes) is some(idle) and idle.pop_back() is some(buffer) {
    @buffers[buffer].last_loop = request.last_loop
    return buffer
  }

  @held_bytes += request.bytes
  @buffers.push(request)
  @buffers.size - 1
}

// Gives up the buffers that have been idle longest, since keeping them would raise the peak.
fn Pool.shrink_to(edit self, limit: Int) {
  while @held_bytes > limit {
    (index, idle_since) = @given_back.pop_front() else panic("the buffers in use fit the peak")
    buffer = @buffers[index]
    if buffer.last_loop == idle_since {
      _ = @idle_by_size[buffer.bytes].pop_front()
      @held_bytes -= buffer.bytes
    }
  }
}

// Returns the last loop during which each value has to be in memory, or `no_loop` if it never does.
fn last_loops(program: Program, schedule: Schedule) -> SideTable<Value, Int> {
  var last = SideTable<Value, Int>.filled(program.instructions, no_loop)
  for index in 0..schedule.loops.size {
    schedule.each_read(program, index, (_, operand) => { last[operand] = index })
  }

  for output in program.outputs { last[output] = schedule.loops.size - 1 }
  last
}

// The bytes that the buffers hold during one loop.
pub spec fn held_during(buffers: [Buffer], index: Int) -> Int {
  buffers.sum(buffer => if buffer.first_loop <= index <= buffer.last_loop {
    buffer.bytes
  } else {
    0
  })
}

// Whether no loop holds more than `peak`, and some loop holds exactly that, unless it's 0.
pub spec fn is_peak(buffers: [Buffer], loop_count: Int, peak: Int) -> Bool {
  (every index in 0..loop_count { held_during(buffers, index) <= peak })
    and (peak == 0 or any index in 0..loop_count { held_during(buffers, index) == peak })
}

pub fn peak_bytes(buffers: [Buffer], loop_count: Size) -> Int {
  require every buffer in buffers { 0 <= buffer.first_loop <= buffer.last_loop < loop_count }
  claim is_peak(buffers, loop_count, result)

  var changes = List.filled(loop_count + 1, 0)
  for at, buffer in buffers {
    invariant every index in 0..loop_count {
      changes[index] == held_during(buffers[..at], index) - held_during(buffers[..at], index - 1)
    }

    changes[buffer.first_loop] += buffer.bytes
    changes[buffer.last_loop + 1] -= buffer.bytes
  }

  var held = 0, peak = 0
  for index in 0..loop_count {
    invariant held == held_during(buffers, index - 1) and is_peak(buffers, index, peak)

    held += changes[index]
    peak = max(peak, held)
  }

  peak
}
