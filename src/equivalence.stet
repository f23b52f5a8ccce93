// Checks that a program whose steps read other twins still gives the same results. It takes nothing
// from src/twins.stet on trust.

import ./bytecode { Instruction, Program, Value }
import ./dataflow { are_same_taps }

// `firsts` gives each value one that's said to have the same pixels.
pub fn check(program: Program, version: Program, firsts: SideTable<Value, Value>) -> Bool {
  version.inputs == program.inputs
    and version.outputs == program.outputs
    and version.shapes.items == program.shapes.items
    and every at, instruction in program.instructions {
      is_like_first(program, firsts, Value(at))
        and are_alike(instruction, version.instructions[at], firsts)
    }
}

fn is_like_first(program: Program, firsts: SideTable<Value, Value>, value: Value) -> Bool {
  first = firsts[value]
  first == value
    or (first < value
      and program.instructions[value] is not :input(_)
      and program.shape(value) == program.shape(first)
      and are_alike(program.instructions[value], program.instructions[first], firsts))
}

fn are_alike(one: Instruction, other: Instruction, firsts: SideTable<Value, Value>) -> Bool {
  match one {
    :input(_) => other is :input(_)
    :constant(number) => other is :constant(used) and used.bits() == number.bits()
    :unary(operator, a) => other is :unary(used, x) and used == operator and firsts[x] == firsts[a]
    :binary(operator, a, b) => other is :binary(used, x, y)
      and used == operator
      and (firsts[x], firsts[y]) == (firsts[a], firsts[b])
    :select(a, b, c) => other is :select(x, y, z)
      and (firsts[x], firsts[y], firsts[z]) == (firsts[a], firsts[b], firsts[c])
    :total(total, span, a) => other is :total(used, used_span, x)
      and (used, used_span) == (total, span)
      and firsts[x] == firsts[a]
    :filter(a, taps) =>
      other is :filter(x, used) and are_same_taps(used, taps) and firsts[x] == firsts[a]
    :crop(a, window) => other is :crop(x, used) and used == window and firsts[x] == firsts[a]
  }
}
