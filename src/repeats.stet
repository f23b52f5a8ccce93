// Loops that compute some steps more than once.

import ./buffers { Placement }
import ./bytecode { Program, Value }
import ./loop_code { Loop }
import ./reordering { Reordered }
import ./schedule { Schedule }

// A program in which each repeat is a step of its own, so that it gets its buffers and its code
// like any other. `originals` gives each step's value in the caller's program.
pub data Expanded { program: Program, schedule: Schedule, originals: SideTable<Value, Value> }

pub fn Expanded.new(original: Program, loops: [List<Value>]) -> Expanded {
  // The inputs go first, so that they keep their numbers.
  order = original.inputs + loops.flat_map(steps => steps.sorted())
  Reordered { program, originals } = Reordered(original, order.map(value => Int(value)))

  var copies = List.filled_by(program.instructions.size, at => Value(at)), end = 0
  copies.retain(value => program.is_step(value))
  grouped = loops.map(steps => {
    end += steps.size
    copy copies[end - steps.size..end]
  })

  Expanded { schedule: Schedule(program, grouped), program, originals }
}

// Each loop lists its steps by their values in the caller's program.
pub fn Expanded.write_loops(self, placement: Placement) -> List<Loop> {
  var loops = loop_code.write_loops(@program, @schedule, placement)
  for edit code in loops {
    for edit step in code.steps { step = @originals[step] }
  }

  loops
}

// Whether no total of a whole image is in two loops.
pub spec fn has_single_totals(program: Program, loops: [Loop]) -> Bool {
  every index, code in loops {
    every step in code.steps {
      if program.instructions.get(Int(step)) is some(:total(_, :whole_image, _)) {
        every earlier in 0..index { not loops[earlier].steps.has(step) }
      }
    }
  }
}

pub fn check_totals(program: Program, loops: [Loop]) -> Bool {
  claim if result { has_single_totals(program, loops) }

  var is_done = SideTable<Value, Bool>.filled(program.instructions, false)
  for index, code in loops {
    invariant every earlier in 0..index {
      every step in loops[earlier].steps { is_done.get(step) == true }
    }

    for step in code.steps {
      if is_done[step] and program.instructions[step] is :total(_, :whole_image, _) { return false }
    }

    for step in code.steps { is_done[step] = true }
  }

  true
}
