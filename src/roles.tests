import ./schedule { needed_steps }

test "an exposure's images may be computed again, and its totals and its stack may not" {
  var p = Program()
  flat = p.input(4, 4)
  response = p.divide(flat, p.mean(flat))
  var sum = p.constant(0.0), expected: List<(Value, Role)> = [(response, :kept)]
  for _ in 0..40 {
    frame = p.divide(p.input(4, 4), response)
    (total, rows) = (p.sum(frame), p.sum(frame, :each_row))
    centered = p.subtract(p.divide(frame, total), rows)
    shifted = p.shift(centered, 1, 1)
    sum = p.add(sum, shifted)
    expected.extend([(frame, :transient), (total, :kept), (rows, :droppable)])
    expected.extend([(centered, :droppable), (shifted, :transient), (sum, :kept)])
  }

  p.output(sum)
  roles = assign(p, needed_steps(p), most_work: 16)
  expect expected.filter(((value, role)) => roles[value] != role) == []
}

// The role of a sum of inputs that has two readers.
fn role_of_sum(terms: Size, most_work: Int) -> Role {
  var p = Program()
  var sum = p.constant(0.0)
  for _ in 0..terms { sum = p.add(sum, p.input(4, 4)) }
  p.output(p.divide(sum, p.sum(sum)))
  assign(p, needed_steps(p), most_work)[sum]
}

test role_of_sum {
  1, 16 => :transient
  2, 16 => :droppable
  8, 16 => :droppable
  9, 16 => :kept
}
