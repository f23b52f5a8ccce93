// v2 and v3 are v0 - v1, v4 is v1 - v0, and the output is the product of two of them.
fn product(a: Size, b: Size) -> Program {
  var p = Program()
  (raw, dark) = (p.input(2, 3), p.input(2, 3))
  _ = (p.subtract(raw, dark), p.subtract(raw, dark), p.subtract(dark, raw))
  p.output(p.multiply(Value(a), Value(b)))
  p
}

fn may_square(operand: Size, firsts: [Size]) -> Bool {
  check(product(2, operand), product(2, 2), SideTable.filled_by(firsts, first => Value(first)))
}

test may_square {
  3, [0, 1, 2, 2, 4, 5] => true
  3, [0, 1, 2, 3, 4, 5] => false  // Nothing says that they're twins.
  3, [0, 1, 3, 3, 4, 5] => false  // The later one is given as the first.
  4, [0, 1, 2, 2, 4, 5] => false
  4, [0, 1, 2, 2, 2, 5] => false  // The operands are in another order.
  4, [0, 0, 2, 2, 2, 5] => false  // Two inputs are never the same.
}

test "a version has the same outputs" {
  var version = product(2, 2)
  version.output(Value(2))
  firsts = SideTable<Value, Value>.filled_by([0, 1, 2, 2, 4, 5], first => Value(first))
  expect not check(product(2, 3), version, firsts)
}
