// Writes a program again, so that the readers of some twins use the earliest one. Every value keeps
// its number, and those twins are left out because nothing needs them, unless they're outputs.

import ./bytecode { Program, Value, scalar }
import ./equivalence
import ./schedule { needed_steps }
import ./twins

// Holding one kind of result may cost too much, and that shouldn't keep the twins of the others.
type Kind =
  | number
  | common  // Such as a flat field that's smoothed for every exposure. It's held throughout.
  | rare    // Such as an exposure that's calibrated twice. These may pile up.

// The kinds of twin to leave out, in the order to try them.
const choices: List<List<Kind>> = [
  [:number, :common, :rare],
  [:number, :common],
  [:number, :rare],
  [:number],
]

// Returns the different versions that those give. A program without twins has none.
pub fn of(program: Program) -> List<Program> {
  steps = needed_steps(program)
  firsts = twins.find(program, steps) else return []
  later = steps.filter(step => firsts[step] != step)

  var copies = SideTable<Value, Int>.filled(program.instructions, 1)
  for twin in later { copies[firsts[twin]] += 1 }
  few = (copies.items.max() else 1).isqrt()

  var selections = List<List<Value>>()
  for kinds in choices {
    selected = later.filter(twin => {
      is_common = copies[firsts[twin]] > few
      kinds.has(kind_of(program.shape(twin) == scalar, is_common))
    })

    if not selected.is_empty() { selections.push_unique(selected) }
  }

  selections.map(selected => without(program, selected, firsts))
}

table kind_of(is_number: Bool, is_common: Bool) -> Kind {
  true  | _     => :number
  false | true  => :common
  false | false => :rare
}

fn without(program: Program, selected: [Value], firsts: SideTable<Value, Value>) -> Program {
  version = rewrite(program, selected, firsts) catch _ { panic("twins have the same shape") }
  if not equivalence.check(program, version, firsts) { panic("a step reads what isn't a twin") }
  version
}

fn rewrite(program: Program, selected: [Value], firsts: SideTable<Value, Value>) -> Program {
  var sources = SideTable<Value, Value?>.filled(program.instructions, none)
  for twin in selected { sources[twin] = firsts[twin] }

  var version = Program()
  for instruction in program.instructions {
    _ = version.emit(instruction.with_operands(operand => sources[operand] else operand))
  }

  for output in program.outputs { version.output(output) }
  version
}
