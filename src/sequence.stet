// Orders that the steps could run in. A step is named here by its value's number.

import graph { Graph }
import ./bytecode { Program, Value }

// Links each step to the steps that it reads, and lists the outputs. Both are in the order that's
// best to work them out in.
pub data Needs { operands: Graph, outputs: List<Int> }

// Whatever takes the most memory, beyond its own result, goes first. Less is being held then.
pub fn Needs.new(program: Program, steps: [Value]) -> Needs {
  var scratch = List.filled(program.instructions.size, 0)  // That memory, for each step.
  var operands = Graph(), sources = List<Int>()
  for step in steps {
    sources.clear()
    program.instructions[step].each_operand(operand => {
      if program.is_step(operand) { sources.push_unique(Int(operand)) }
    })

    if sources.size > 1 { sources.sort_with((a, b) => scratch[a] > scratch[b]) }
    var held = 0, peak = 0
    for source in sources {
      held += bytes_of(program, source)
      peak = max(peak, held + scratch[source])
    }

    scratch[Int(step)] = max(held, peak - program.shape(step).bytes())
    while operands.node_count < Int(step) { operands.end_node() }
    operands.add_all(sources)
    operands.end_node()
  }

  outputs = program.outputs.map(output => Int(output)).sorted_by(output => -scratch[output])
  Needs { operands, outputs }
}

pub fn bytes_of(program: Program, step: Int) -> Int { program.shape(Value(step)).bytes() }

// Works out each goal in turn, and nothing before a goal needs it.
pub fn depth_first(operands: Graph, goals: [Int]) -> List<Int> {
  // allow(slow-guard): The search takes longer than checking its goals.
  operands.postorder(goals).map(step => Int(step))
}

// Moves up each total, and each step that frees as much as it stores, to when it first can run.
pub fn hastened(program: Program, needs: Needs, order: [Int]) -> List<Int> {
  (operands, readers) = (needs.operands, needs.operands.reversed())
  var awaited = List.filled_by(operands.node_count, step => u32(operands.successors(step).size))
  var uses_left = List.filled_by(operands.node_count, step => u32(readers.successors(step).size))
  for output in needs.outputs { uses_left[output] += 1 }

  var is_done = List.filled(operands.node_count, false)
  var result = List<Int>(), candidates = List<u32>()
  for due in order {
    candidates.push(u32(due))
    while candidates.pop() is some(step) {
      if is_done[step] or awaited[step] > 0 { continue }
      sources = operands.successors(step)
      if step != due and not program.is_total(Value(step)) {
        freed = sources.sum(source => Int(uses_left[source] == 1) * bytes_of(program, source))
        if freed < bytes_of(program, step) { continue }
      }

      is_done[step] = true
      result.push(step)
      for reader in reverse readers.successors(step) {
        awaited[reader] -= 1
        candidates.push(reader)
      }

      for source in sources {
        uses_left[source] -= 1
        if uses_left[source] == 1 { candidates.extend(readers.successors(source)) }
      }
    }
  }

  result
}

// Returns, for each step, the bytes that are held once it has ended, if nothing is merged.
pub fn held_after(program: Program, needs: Needs, order: [Int]) -> List<Int> {
  var result = List.filled(needs.operands.node_count, 0)
  var is_wanted = List.filled(needs.operands.node_count, false)
  for output in needs.outputs { is_wanted[output] = true }

  var held = needs.outputs.sum(output => bytes_of(program, output))
  for step in reverse order {
    result[step] = held
    held -= bytes_of(program, step)
    for source in needs.operands.successors(step) {
      if not replace(edit is_wanted[source], true) { held += bytes_of(program, source) }
    }
  }

  result
}
