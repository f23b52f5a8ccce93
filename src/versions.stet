// Writes a program again, so that the readers of its twins use the earliest one. Every value keeps
// its number, and the later twins are left out because nothing needs them, unless they're outputs.

import ./bytecode { Program, Value }
import ./equivalence
import ./schedule { needed_steps }
import ./twins

// A program without twins has no other versions.
pub fn of(program: Program) -> List<Program> {
  firsts = twins.find(program, needed_steps(program)) else return []
  [redirected(program, firsts)]
}

fn redirected(program: Program, sources: SideTable<Value, Value>) -> Program {
  version = rewrite(program, sources) catch _ { panic("twins have the same shape") }
  if not equivalence.check(program, version, sources) { panic("a step reads what isn't a twin") }
  version
}

fn rewrite(program: Program, sources: SideTable<Value, Value>) -> Program {
  var version = Program()
  for instruction in program.instructions {
    _ = version.emit(instruction.with_operands(operand => sources[operand]))
  }

  for output in program.outputs { version.output(output) }
  version
}
