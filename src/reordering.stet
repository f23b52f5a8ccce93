// Writes a program again, with its steps in an order that holds fewer results at once.

import ./bytecode { Program, Value }
import ./gathering { gathered }
import ./schedule { Schedule }
import ./sequence { Needs, depth_first, hastened, held_after }

// An order for the steps, with the most bytes that it and the program's own hold between two steps.
pub data Proposal { order: List<Int>, most_held: Int, most_held_as_written: Int }

// Takes the steps that an output needs. Returns none unless, after some step, the new order holds
// more than `margin` bytes less than the program's own.
pub fn propose(program: Program, steps: [Value], margin: Int) -> Proposal? {
  needs = Needs(program, steps)
  as_written = held_after(program, needs, steps.map(step => Int(step)))

  // Any order holds a step's own result.
  if steps.all(step => as_written[Int(step)] - program.shape(step).bytes() <= margin) {
    return none
  }

  first = depth_first(needs.operands, needs.outputs)
  once = gathered(program, needs, first, margin)
  var order = hastened(program, needs, once else first), held = held_after(program, needs, order)

  // Gathering goes by one stack's exposures, so a second round can mend what it left of another's.
  if once is some(so_far) and gathered(program, needs, so_far, margin) is some(twice) {
    other = hastened(program, needs, twice)
    other_held = held_after(program, needs, other)
    if most(other_held) < most(held) { (order, held) = (other, other_held) }
  }

  if order.all(step => as_written[step] - held[step] <= margin) { return none }
  Proposal { order, most_held: most(held), most_held_as_written: most(as_written) }
}

fn most(held: [Int]) -> Int { held.max() else 0 }

// The same steps with the same operands, and the value that each one has in the original.
pub data Reordered { program: Program, originals: SideTable<Value, Value> }

// A step that's listed again is computed again, and later steps read the new copy.
pub fn Reordered.new(program: Program, order: [Int]) -> Reordered {
  rewrite(program, order) catch _ {
    panic("a program's steps are valid in any order that they can run in")
  }
}

fn rewrite(program: Program, order: [Int]) -> Reordered {
  var result = Reordered { program: Program(), originals: SideTable() }
  var copies = SideTable<Value, Value?>.filled(program.instructions, none)
  for at in order {
    step = Value(at)
    program.instructions[step].each_operand(operand => {
      if not program.is_step(operand) and copies[operand] is none {
        result.add(program, operand, edit copies)
      }
    })

    result.add(program, step, edit copies)
  }

  for output in program.outputs { result.program.output(copy_of(output, copies)) }
  result
}

fn Reordered.add(
  edit self,
  original: Program,
  value: Value,
  edit copies: SideTable<Value, Value?>,
) {
  instruction = original.instructions[value].with_operands(operand => copy_of(operand, copies))
  copies[value] = @program.emit(instruction)
  @originals.push(value)
}

fn copy_of(value: Value, copies: SideTable<Value, Value?>) -> Value {
  copies[value] else panic("a step comes after its operands")
}

// Returns the same loops, with the original's steps.
pub fn Reordered.restore(self, original: Program, merged: Schedule) -> Schedule {
  Schedule(original, merged.loops.map(steps => steps.map(step => @originals[step]).sorted()))
}
