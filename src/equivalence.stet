// Checks that a program whose steps read other twins still gives the same results. It takes nothing
// from src/twins.stet on trust.

part proofs/equivalence

import ./bytecode { Instruction, Program, Value, input_count }
import ./dataflow { are_same_taps }
import ./meaning { Image, image_of, result_pixel, results, shape_of }

// Whether the two have the same inputs and outputs, and every value has the same pixels in both.
pub spec fn has_same_results(program: Program, version: Program) -> Bool {
  opaque

  version.inputs == program.inputs
    and version.outputs == program.outputs
    and version.shapes.items == program.shapes.items
    and every inputs: List<List<F32>> { agree_on(program, version, inputs) }
}

spec fn agree_on(program: Program, version: Program, inputs: [List<F32>]) -> Bool {
  count = program.instructions.size
  not meaning.are_inputs(program, inputs)
    or identical(results(version, inputs, count), results(program, inputs, count))
}

// `firsts` gives each value one that's said to have the same pixels.
pub fn check(program: Program, version: Program, firsts: SideTable<Value, Value>) -> Bool {
  claim if result { has_same_results(program, version) }

  if version.inputs != program.inputs
      or version.outputs != program.outputs
      or version.shapes.items != program.shapes.items {
    return false
  }

  for at, instruction in program.instructions {
    if not is_like_first(program, firsts, Value(at)) { return false }
    if not are_alike(instruction, version.instructions[at], firsts) { return false }
  }

  prove every inputs: List<List<F32>> { agree_on(program, version, inputs) } by {
    if meaning.are_inputs(program, inputs) {
      same_results(program, version, firsts.items, inputs, program.instructions.size)
    }
  }

  true
}

fn is_like_first(program: Program, firsts: SideTable<Value, Value>, value: Value) -> Bool {
  first = firsts[value]
  first == value
    or (first < value
      and program.instructions[value] is not :input(_)
      and program.shape(value) == program.shape(first)
      and are_alike(program.instructions[value], program.instructions[first], firsts))
}

fn are_alike(one: Instruction, other: Instruction, firsts: SideTable<Value, Value>) -> Bool {
  claim if result { is_alike(one, other, firsts.items) }

  match one {
    :input(shape) => other is :input(used) and used == shape
    :constant(number) => other is :constant(used) and used.bits() == number.bits()
    :unary(operator, a) => other is :unary(used, x) and used == operator and firsts[x] == firsts[a]
    :binary(operator, a, b) => other is :binary(used, x, y)
      and used == operator
      and (firsts[x], firsts[y]) == (firsts[a], firsts[b])
    :select(a, b, c) => other is :select(x, y, z)
      and (firsts[x], firsts[y], firsts[z]) == (firsts[a], firsts[b], firsts[c])
    :total(total, span, a) => other is :total(used, used_span, x)
      and (used, used_span) == (total, span)
      and firsts[x] == firsts[a]
    :filter(a, taps) =>
      other is :filter(x, used) and are_same_taps(used, taps) and firsts[x] == firsts[a]
    :crop(a, window) => other is :crop(x, used) and used == window and firsts[x] == firsts[a]
  }
}
