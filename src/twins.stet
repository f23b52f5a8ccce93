// Finds the steps that do the same as an earlier one.

import ./bytecode { Binary, Program, Span, Total, Unary, Value, Window }

// Takes the steps that an output needs. Gives each value its earliest twin, or else itself, and
// likewise for equal constants. Returns none if no step has a twin.
pub fn find(program: Program, steps: [Value]) -> SideTable<Value, Value>? {
  var firsts = SideTable<Value, Value>(), numbers = Map<u32, Value>()
  for at, instruction in program.instructions {
    value = Value(at)
    firsts.push(match instruction {
      :constant(number) => numbers.get_or_insert(number.bits(), value)
      else => value
    })
  }

  // Twins have the same newest operand. Most values are that for just one step, which then needn't
  // be hashed. Hashing them all would slow the planning of a long program by up to a third.
  var first_reader = SideTable<Value, Value?>.filled(program.instructions, none)
  var other_readers = Map<Signature, Value>()
  for step in steps {
    var newest = Value(0)
    program.instructions[step].each_operand(operand => { newest = max(newest, firsts[operand]) })
    if first_reader[newest] is some(earlier) {
      key = signature(program, firsts, step)
      is_twin = key == signature(program, firsts, earlier)
      firsts[step] = if is_twin { earlier } else { other_readers.get_or_insert(key, step) }
    } else {
      first_reader[newest] = step
    }
  }

  if steps.all(step => firsts[step] == step) { none } else { firsts }
}

// What twins have in common. An Instruction can't be a key, since its weights are floats.
type Signature =
  | unary(Unary, Value)
  | binary(Binary, Value, Value)
  | select(Value, Value, Value)
  | total(Total, Span, Value)
  | filter(Value, List<(i32, i32, u32)>)
  | crop(Value, Window)

fn signature(program: Program, firsts: SideTable<Value, Value>, step: Value) -> Signature {
  match program.instructions[step] {
    :input(_) | :constant(_) => panic("only steps have signatures")
    :unary(operator, a) => :unary(operator, firsts[a])
    :binary(operator, a, b) => :binary(operator, firsts[a], firsts[b])
    :select(mask, a, b) => :select(firsts[mask], firsts[a], firsts[b])
    :total(total, span, a) => :total(total, span, firsts[a])
    :filter(a, taps) =>
      :filter(firsts[a], taps.map(tap => (tap.down, tap.right, tap.weight.bits())))
    :crop(a, window) => :crop(firsts[a], window)
  }
}
