// Writes a program again, so that the readers of some twins use the earliest one. Every value keeps
// its number, and those twins are left out because nothing needs them, unless they're outputs.

import ./bytecode { Program, Value, scalar }
import ./equivalence
import ./schedule { needed_steps, output_table }
import ./twins

// Holding one kind of result may cost too much, and that shouldn't keep the twins of the others.
type Kind =
  | number
  | common  // Such as a flat field that's smoothed for every exposure. It's held throughout.
  | rare    // Such as an exposure that's calibrated twice. These may pile up.

// The kinds of twin to leave out, in the order to try them.
const choices: List<List<Kind>> = [
  [:number, :common, :rare],
  [:number, :common],
  [:number, :rare],
  [:number],
]

// Returns the different versions that those give. A program without twins has none.
pub fn of(program: Program) -> List<Program> {
  claim every version in result { equivalence.has_same_results(program, version) }

  steps = needed_steps(program)
  firsts = twins.find(program, steps) else return []
  families = families_of(program, steps, firsts)

  var selections = List<List<Value>>()
  for kinds in choices {
    selected = select(program, families, kinds)
    if not selected.is_empty() { selections.push_unique(selected) }
  }

  selections.map(selected => without(program, selected, firsts))
}

// A step and its later twins, if it has any.
data Family { first: Value, later: List<Value>, kind: Kind }

// Each family comes after those that it reads.
fn families_of(program: Program, steps: [Value], firsts: SideTable<Value, Value>) -> List<Family> {
  var later = SideTable<Value, List<Value>>.filled(program.instructions, []), largest = 1
  for step in steps {
    if firsts[step] == step { continue }
    later[firsts[step]].push(step)
    largest = max(largest, later[firsts[step]].size + 1)
  }

  // The largest family probably has a step for each exposure, and an exposure's own have a few.
  few = largest.isqrt()
  steps.filter(step => firsts[step] == step).map(first => {
    kind = kind_of(program.shape(first) == scalar, later[first].size + 1 > few)
    Family { first, later: later[first], kind }
  })
}

table kind_of(is_number: Bool, is_common: Bool) -> Kind {
  true  | _     => :number
  false | true  => :common
  false | false => :rare
}

// Returns the twins that nothing is to read: those of these kinds, and any that only they read.
fn select(program: Program, families: [Family], kinds: [Kind]) -> List<Value> {
  is_output = output_table(program)
  var is_needed = output_table(program), selected = List<Value>()
  for family in reverse families {
    // A family's first step is never the one to go, so if it has lost its readers it takes theirs.
    is_shared = kinds.has(family.kind) or not is_needed[family.first]
    program.instructions[family.first].each_operand(operand => { is_needed[operand] = true })
    for twin in family.later {
      is_replaced = is_shared or not is_needed[twin]
      if is_replaced { selected.push(twin) }
      if is_output[twin] or not is_replaced {
        program.instructions[twin].each_operand(operand => { is_needed[operand] = true })
      }
    }
  }

  selected
}

fn without(program: Program, selected: [Value], firsts: SideTable<Value, Value>) -> Program {
  claim equivalence.has_same_results(program, result)

  version = rewrite(program, selected, firsts) catch _ { panic("twins have the same shape") }
  if not equivalence.check(program, version, firsts) { panic("a step reads what isn't a twin") }
  version
}

fn rewrite(program: Program, selected: [Value], firsts: SideTable<Value, Value>) -> Program {
  var sources = SideTable<Value, Value?>.filled(program.instructions, none)
  for twin in selected { sources[twin] = firsts[twin] }

  var version = Program()
  for instruction in program.instructions {
    _ = version.emit(instruction.with_operands(operand => sources[operand] else operand))
  }

  for output in program.outputs { version.output(output) }
  version
}
