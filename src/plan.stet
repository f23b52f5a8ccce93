// A finished plan: the loops, their buffers and their cost.

import parallel
import ./bounds
import ./buffers { Buffer, Placement }
import ./bytecode { Program, Shape, Value }
import ./checks
import ./cost { Cost }
import ./dataflow
import ./equivalence
import ./loop_code { Loop }
import ./meaning
import ./repeats { Expanded }
import ./schedule { Schedule, fewest_steps_for_threads }

pub data Output { buffer: Size, shape: Shape }

pub type Plan {
  pub readonly inputs: List<Shape>,
  pub readonly loops: List<Loop>,

  // In the order that they're allocated.
  pub readonly buffers: List<Buffer>,
  pub readonly outputs: List<Output>,

  // The cost of the program as it was written, and of this plan.
  pub readonly before: Cost,
  pub readonly after: Cost,

  // How many steps aren't computed, because an earlier twin's result is used instead.
  pub readonly left_out: Size,

  // How many times a step is computed again. One that's computed three times counts as two.
  pub readonly repeats: Size,
}
  claim @before.loops - @left_out + @repeats == @loops.sum(code => Int(code.steps.size))
  claim @before.loops - @left_out == different_steps(@loops)
  claim cost.is_cost_of(@loops, @buffers, @after)
  claim @after.peak_bytes <= @before.peak_bytes and @after.traffic_bytes <= @before.traffic_bytes

  // The code only uses a buffer while it's allocated, and each output's lasts to the end.
  claim bounds.stays_in_buffers(@loops, @buffers)
  claim every output in @outputs {
    bounds.can_hold(@buffers, output.buffer, output.shape, @loops.size - 1)
  }
  claim every buffer in @buffers {
    buffer.bytes > 0 and 0 <= buffer.first_loop <= buffer.last_loop < @loops.size
  }

  // No two outputs share a buffer.
  claim every at, output in @outputs {
    every earlier in 0..at { @outputs[earlier].buffer != output.buffer }
  }

// How many steps the loops list, if each is only counted the first time.
spec fn different_steps(loops: [Loop]) -> Int { count_once(loops.flat_map(code => code.steps)) }

spec fn count_once(steps: [Value]) -> Int {
  last = steps.last() else return 0
  earlier = steps[..steps.size - 1]
  count_once(earlier) + Int(not earlier.has(last))
}

// Whether running the loops leaves each of the program's outputs in its buffer, bit for bit,
// whatever the inputs are, and whatever the buffers held when they were allocated.
pub spec fn computes(
  program: Program,
  loops: [Loop],
  planned: [Buffer],
  outputs: [Output],
) -> Bool {
  outputs.size == program.outputs.size and every inputs: List<List<F32>>, start: List<List<F32>> {
    if meaning.are_inputs(program, inputs) and meaning.are_buffers(planned, start) {
      images = meaning.results(program, inputs, program.instructions.size)
      end = meaning.after_loops(loops, inputs, start, loops.size)
      every at, output in outputs {
        identical(
          meaning.list_at(end, output.buffer),
          meaning.image_of(images, program.outputs[at]).pixels,
        )
      }
    }
  }
}

// Loops that were checked against a version without some twins are right for the caller's program.
pub proof fn computes_original(program: Program, version: Program, plan: Plan) {
  require equivalence.has_same_results(program, version)
  require computes(version, plan.loops, plan.buffers, plan.outputs)
  claim computes(program, plan.loops, plan.buffers, plan.outputs)
}

// Makes a plan with no repeats. It panics if the pass has proposed one that breaks a rule.
pub fn assemble(program: Program, schedule: Schedule, placement: Placement, before: Cost) -> Plan {
  claim computes(program, result.loops, result.buffers, result.outputs)
  claim result.before == before
  claim result.inputs == program.inputs.map(input => meaning.shape_of(program, Int(input)))
  claim every at, output in result.outputs {
    output.shape == meaning.shape_of(program, Int(program.outputs[at]))
  }

  claim checks.shapes_match(program, schedule) and checks.is_ordered(program, schedule)
  claim checks.lists_in_order(program, schedule)
  claim checks.keeps_contents(program, schedule, placement)

  // The plan has the steps and the buffers that were checked.
  claim result.loops.map(code => code.steps) == schedule.loops
    and result.buffers == placement.buffers

  loops = loop_code.write_loops(program, schedule, placement)
  (outputs, planned) = (outputs_in(program, placement), placement.buffers)
  if program.instructions.size < fewest_steps_for_threads {
    check_proposal(program, schedule, placement)
    check_code(program, loops, planned, outputs)
  } else {
    _ = parallel.both_complete(
      () => check_proposal(program, schedule, placement),
      () => check_code(program, loops, planned, outputs),
    )
  }

  measured(program, loops, planned, outputs, before)
}

// Takes each loop's steps, which read the latest copy of each operand. It panics as `assemble`
// does.
pub fn with_repeats(program: Program, steps: [List<Value>], before: Cost) -> Plan {
  claim computes(program, result.loops, result.buffers, result.outputs)
  claim result.before == before
  claim repeats.has_single_totals(program, result.loops)

  expanded = Expanded(program, steps)
  placement = buffers.with_reuse(expanded.program, expanded.schedule)
  check_proposal(expanded.program, expanded.schedule, placement)

  // The code is checked against the program that was given, so the expansion isn't taken on trust.
  loops = expanded.write_loops(placement)
  outputs = outputs_in(expanded.program, placement)
  if outputs.size != program.outputs.size { panic("an output is missing") }
  check_code(program, loops, placement.buffers, outputs)
  if not repeats.check_totals(program, loops) { panic("a whole image is totaled twice") }
  measured(program, loops, placement.buffers, outputs, before)
}

fn outputs_in(program: Program, placement: Placement) -> List<Output> {
  program.outputs.map(output => Output {
    buffer: placement.buffer_of[output] else panic("every output is stored"),
    shape: program.shape(output),
  })
}

// This is the only way to make a Plan.
fn measured(
  program: Program,
  take loops: List<Loop>,
  take planned: List<Buffer>,
  take outputs: List<Output>,
  before: Cost,
) -> Plan {
  proved require bounds.stays_in_buffers(loops, planned)
  proved require every at, output in outputs {
    bounds.can_hold(planned, output.buffer, output.shape, loops.size - 1)
      and every earlier in 0..at { outputs[earlier].buffer != output.buffer }
  }

  after = cost.measure(loops, planned, program.inputs.size)
  if after.peak_bytes > before.peak_bytes or after.traffic_bytes > before.traffic_bytes {
    panic("the plan costs more than the program did")
  }

  inputs = program.inputs.map(input => program.shape(input))
  listed = loops.sum(code => Int(code.steps.size))
  different = count_different_steps(program, loops)
  Plan {
    inputs,
    loops,
    buffers: planned,
    outputs,
    before,
    after,
    left_out: before.loops - different,
    repeats: listed - different,
  }
}

fn count_different_steps(program: Program, loops: [Loop]) -> Size {
  claim result == different_steps(loops)

  steps = loops.flat_map(code => copy code.steps)
  var is_seen = SideTable<Value, Bool>.filled(program.instructions, false), count = 0
  for at, step in steps {
    invariant every value: Value {
      if is_seen.get(value) is some(is_marked) { is_marked == steps[..at].has(value) }
    }

    if not replace(edit is_seen[step], true) { count += 1 }
  }

  count
}

fn check_proposal(program: Program, schedule: Schedule, placement: Placement) {
  if not checks.check_shapes(program, schedule) { panic("a loop's steps differ in shape") }
  if not checks.check_order(program, schedule) { panic("a result is read before it's complete") }
  if not checks.check_lists(program, schedule) { panic("a loop's steps are out of order") }
  if not checks.check_buffers(program, schedule, placement) { panic("a result is lost too soon") }
}

fn check_code(program: Program, loops: [Loop], planned: [Buffer], outputs: [Output]) {
  proved require outputs.size == program.outputs.size
  claim bounds.stays_in_buffers(loops, planned) and computes(program, loops, planned, outputs)

  if not bounds.stays_in_buffers(loops, planned) {
    panic("a loop uses memory that it doesn't have")
  }

  contents =
    dataflow.final_contents(program, loops, planned) else panic("a loop doesn't compute its steps")
  has_outputs = every at, output in outputs {
    contents[output.buffer] is some(:value(value)) and value == program.outputs[at]
  }

  if not has_outputs { panic("an output isn't in its buffer") }
}

// Returns, for each loop, the buffers to allocate before it.
pub fn Plan.allocations(self) -> List<List<Size>> {
  claim result.size == @loops.size
  claim every at in 0..@loops.size {
    every index: Size {
      result[at].count_of(index) == Int(@is_allocated_before(index, at))
    }
  }

  var by_loop = List.filled(@loops.size, List<Size>())
  for index, buffer in @buffers {
    invariant every at in 0..@loops.size {
      every other: Size {
        by_loop[at].count_of(other) == Int(other < index and @is_allocated_before(other, at))
      }
    }

    by_loop[buffer.first_loop].push(index)
  }

  by_loop
}

// Returns, for each loop, the buffers to free after it. The outputs aren't among them.
pub fn Plan.releases(self) -> List<List<Size>> {
  claim result.size == @loops.size
  claim every at in 0..@loops.size {
    every index: Size {
      result[at].count_of(index) == Int(@is_freed_after(index, at))
    }
  }

  outputs = Set.of(@outputs.map(output => output.buffer))
  var by_loop = List.filled(@loops.size, List<Size>())
  for index, buffer in @buffers {
    invariant every at in 0..@loops.size {
      every other: Size {
        by_loop[at].count_of(other) == Int(other < index and @is_freed_after(other, at))
      }
    }

    if not outputs.has(index) { by_loop[buffer.last_loop].push(index) }
  }

  by_loop
}

pub spec fn Plan.is_allocated_before(self, index: Int, at: Int) -> Bool {
  @buffers.get(index) is some(buffer) and buffer.first_loop == at
}

pub spec fn Plan.is_freed_after(self, index: Int, at: Int) -> Bool {
  @buffers.get(index) is some(buffer)
    and buffer.last_loop == at
    and every output in @outputs { output.buffer != index }
}
