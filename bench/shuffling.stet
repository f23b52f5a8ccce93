// Writes the same instructions in another order.

import fusion { Program, Value }
import random { Rng }

// The inputs and the outputs keep their order, and the rest get any that their operands allow.
pub fn shuffled(edit rng: Rng, program: Program) -> Program {
  unevenness = rng.below(9)
  with_waits(program, () => rng.float().powi(unevenness))
}

// Each instruction waits a while after its operands. Even waits give a stage at a time, and uneven
// ones let some exposures get far ahead.
pub fn with_waits(program: Program, wait: fn() -> F64) -> Program {
  var times = List<F64>()
  for instruction in program.instructions {
    var time = 0.0
    instruction.each_operand(operand => { time = max(time, times[Int(operand)]) })
    times.push(if instruction is :input(_) { 0.0 } else { time + wait() })
  }

  var result = Program(), copies = List.filled(times.size, Value(0))
  for at in List.filled_by(times.size, at => at).sorted_by(at => times[at]) {
    copies[at] = result.emit(program.instructions[at].with_operands(value => copies[Int(value)]))
  }

  for output in program.outputs { result.output(copies[Int(output)]) }
  result
}
