// The plain version of src/merging.stet, which has to give exactly the same schedule.

import graph { Graph }
import ../src/bytecode { Program, Value }
import ./plain_groups { Budget, Groups }
import ../src/schedule { Schedule, loop_shape }

// How many of the loops that last used an array a step tries to join. Trying them all would take
// cubic time for a flat field that thousands of exposures read.
const lookback = 4

// Merges the steps, which are in the program's order, into loops that need at most `ceiling` bytes.
pub fn merge_steps(program: Program, steps: [Value], ceiling: Int, newest_first: Bool) -> Schedule {
  var groups = Groups(program, steps)
  frugal = Budget { ceiling, allowance: 0 }

  // In an order that was chosen for its peak, these merges disturb it least.
  if newest_first {
    for step in steps { absorb_newest(program, edit groups, step, frugal) }
  }

  // A merge that does away with a temporary saves a write, a read and a buffer. The second pass
  // finds the results whose readers the first has brought together.
  for step in steps { absorb_temporaries(program, edit groups, step, frugal) }
  for step in reverse steps { absorb_temporaries(program, edit groups, step, frugal) }

  // Any other merge over a shared array saves a read. Once the peak is as low as those make it,
  // the rest of the program may as well use that much.
  users = users_by_array(program, steps)
  arrays = shared_arrays(program, users)
  for array in arrays { share_passes(edit groups, users.successors(array), frugal) }
  generous = Budget { ceiling, allowance: groups.peak_bytes() }
  for array in arrays { share_passes(edit groups, users.successors(array), generous) }

  groups.into_schedule(steps)
}

// Merges a step with the operand that was worked out last, if that does away with it.
fn absorb_newest(program: Program, edit groups: Groups, step: Value, budget: Budget) {
  var newest: Value? = none
  program.instructions[step].each_operand(operand => {
    if program.is_step(operand) { newest = max(operand, newest else operand) }
  })

  if newest is some(operand) and groups.has_one_reader(operand) {
    _ = groups.try_merge(operand, step, budget)
  }
}

fn absorb_temporaries(program: Program, edit groups: Groups, step: Value, budget: Budget) {
  program.instructions[step].each_operand(operand => {
    if groups.has_one_reader(operand) { _ = groups.try_merge(operand, step, budget) }
  })
}

// Tries to merge each of an array's users with those that came shortly before it.
fn share_passes(edit groups: Groups, users: [u32], budget: Budget) {
  var recent = List<Value>()
  for user in users {
    step = Value(user)
    if recent.last() is some(other) and groups.are_together(other, step) { continue }
    for other in reverse recent { _ = groups.try_merge(other, step, budget) }
    recent.retain(other => not groups.are_together(other, step))
    if recent.size == lookback { _ = recent.remove(0) }
    recent.push(step)
  }
}

// Links each array to the steps that pass over all of it, in order, starting with its own.
fn users_by_array(program: Program, steps: [Value]) -> Graph {
  var edges = List<(Int, Int)>()
  for step in steps {
    instruction = program.instructions[step]
    if not program.is_total(step) { edges.push((Int(step), Int(step))) }
    instruction.each_operand(operand => {
      is_whole = program.shape(operand) == loop_shape(program, step)
      is_constant = program.instructions[operand] is :constant(_)
      if is_whole and not is_constant { edges.push((Int(operand), Int(step))) }
    })
  }

  Graph.from_edges(program.instructions.size, edges) else panic("a program's steps fit in a graph")
}

// The arrays with several users, largest first. Among equals, results come before inputs, since
// merging all of a result's users saves its write too.
fn shared_arrays(program: Program, users: Graph) -> List<Size> {
  var arrays = List<Size>()
  for array in 0..program.instructions.size {
    if users.successors(array).size > 1 { arrays.push(array) }
  }

  arrays.sort_by_int(
    array => Int(not program.is_step(Value(array))) - program.shape(Value(array)).bytes()
  )
  arrays
}
