// Why a version that passes the check has the program's results, one instruction at a time.

part of equivalence

spec fn first_of(firsts: [Value], value: Value) -> Value { firsts.get(Int(value)) else value }

// Whether two instructions do the same, to operands that are said to be the same.
spec fn is_alike(one: Instruction, other: Instruction, firsts: [Value]) -> Bool {
  opaque

  identical(on_firsts(one, firsts), on_firsts(other, firsts))
}

spec fn on_firsts(instruction: Instruction, firsts: [Value]) -> Instruction {
  match instruction {
    :input(_) | :constant(_) => instruction
    :unary(operator, a) => :unary(operator, first_of(firsts, a))
    :binary(operator, a, b) => :binary(operator, first_of(firsts, a), first_of(firsts, b))
    :select(a, b, c) => :select(first_of(firsts, a), first_of(firsts, b), first_of(firsts, c))
    :total(total, span, a) => :total(total, span, first_of(firsts, a))
    :filter(a, taps) => :filter(first_of(firsts, a), taps)
    :crop(a, window) => :crop(first_of(firsts, a), window)
  }
}

// All that the check found out about one instruction.
spec fn is_checked_at(program: Program, version: Program, firsts: [Value], at: Int) -> Bool {
  instruction = program.instructions.get(at) else return false
  rewritten = version.instructions.get(at) else return false
  first = firsts.get(at) else return false
  is_alike(instruction, rewritten, firsts)
    and (Int(first) == at
      or (Int(first) < at
        and instruction is not :input(_)
        and shape_of(program, at) == shape_of(program, Int(first))
        and program.instructions.get(Int(first)) is some(earlier)
        and is_alike(instruction, earlier, firsts)))
}

// Whether each of the first `count` values has the pixels that it's said to.
spec fn match_firsts(images: [Image], firsts: [Value], count: Int) -> Bool {
  every value: Value {
    if Int(value) < count {
      identical(image_of(images, value), image_of(images, first_of(firsts, value)))
    }
  }
}

proof fn same_pixel(
  one: Program,
  a: Int,
  other: Program,
  b: Int,
  firsts: [Value],
  images: [Image],
  at: Int,
) {
  require 0 <= b <= a < one.instructions.size, b < other.instructions.size
  require is_alike(one.instructions[a], other.instructions[b], firsts)
  require shape_of(one, a) == shape_of(other, b), match_firsts(images, firsts, a)
  claim identical(result_pixel(one, images, a, at), result_pixel(other, images, b, at))

  unfold is_alike(one.instructions[a], other.instructions[b], firsts)
  prove every operand: Value {
    if one.instructions[a].reads(operand) or other.instructions[b].reads(operand) {
      identical(image_of(images, operand), image_of(images, first_of(firsts, operand)))
    }
  }
}

proof fn twins_match(
  program: Program,
  version: Program,
  firsts: [Value],
  inputs: [List<F32>],
  count: Int,
  done: Int,
) {
  require meaning.are_inputs(program, inputs), 0 <= done <= count <= program.instructions.size
  require every at in 0..count { is_checked_at(program, version, firsts, at) }
  decreases done
  claim match_firsts(results(program, inputs, count), firsts, done)

  if done == 0 { return }
  twins_match(program, version, firsts, inputs, count, done - 1)
  prove is_checked_at(program, version, firsts, done - 1)
  (images, twin) = (results(program, inputs, count), done - 1)
  first = Int(firsts[twin])
  if first != twin {
    dataflow.results_are_kept(program, inputs, count, twin)
    dataflow.results_are_kept(program, inputs, count, first)
    prove every at in 0..shape_of(program, twin).pixels() {
      identical(result_pixel(program, images, twin, at), result_pixel(program, images, first, at))
    } by {
      same_pixel(program, twin, program, first, firsts, images, at)
    }
  }
}

proof fn same_results(
  program: Program,
  version: Program,
  firsts: [Value],
  inputs: [List<F32>],
  count: Int,
) {
  require meaning.are_inputs(program, inputs), 0 <= count <= program.instructions.size
  require version.shapes.items == program.shapes.items
  require every at in 0..count { is_checked_at(program, version, firsts, at) }
  decreases count
  claim input_count(version.instructions[..count]) == input_count(program.instructions[..count])
  claim identical(results(version, inputs, count), results(program, inputs, count))

  unfold results(program, inputs, count)
  unfold results(version, inputs, count)
  if count == 0 { return }
  (images, last) = (results(program, inputs, count - 1), count - 1)
  same_results(program, version, firsts, inputs, last)
  twins_match(program, version, firsts, inputs, last, last)
  prove (program.instructions[last] is :input(_)) == (version.instructions[last] is :input(_))

  prove every at in 0..shape_of(program, last).pixels() {
    identical(result_pixel(program, images, last, at), result_pixel(version, images, last, at))
  } by {
    same_pixel(program, last, version, last, firsts, images, at)
  }
}
