import ./schedule { needed_steps }

test "an exposure's images may be computed again, and its totals and its stack may not" {
  var p = Program()
  flat = p.input(4, 4)
  scaled = p.divide(flat, p.mean(flat))
  response = p.multiply(scaled, p.input(4, 4))
  var sum = p.constant(0.0)
  var expected: List<(Value, Role)> = [(scaled, :transient), (response, :kept)]
  for _ in 0..40 {
    frame = p.divide(p.add(p.input(4, 4), scaled), response)
    (total, rows) = (p.sum(frame), p.sum(frame, :each_row))
    centered = p.subtract(p.divide(frame, total), rows)
    shifted = p.shift(centered, 1, 1)
    sum = p.add(sum, shifted)
    expected.extend([(frame, :transient), (total, :kept), (rows, :droppable)])
    expected.extend([(centered, :droppable), (shifted, :transient), (sum, :kept)])
  }

  p.output(sum)
  roles = assign(p, needed_steps(p), most_work: 16)
  expect expected.filter(((value, role)) => roles[value] != role) == []
}

// The role of a sum of inputs that has two readers.
fn role_of_sum(terms: Size, most_work: Int) -> Role {
  var p = Program()
  var sum = p.constant(0.0)
  for _ in 0..terms { sum = p.add(sum, p.input(4, 4)) }
  p.output(p.divide(sum, p.sum(sum)))
  assign(p, needed_steps(p), most_work)[sum]
}

test role_of_sum {
  1, 16 => :transient
  2, 16 => :droppable
  8, 16 => :droppable
  9, 16 => :kept
}

test "a running mean is kept from its start, though each step reads it twice" {
  var p = Program()
  var mean = p.input(4, 4), means = List<Value>()
  for count in 2..=40 {
    change = p.subtract(p.shift(p.add(p.input(4, 4), p.constant(1.0)), 1, 1), mean)
    mean = p.add(mean, p.divide(change, p.constant(F32(count))))
    means.push(mean)
  }

  p.output(mean)
  roles = assign(p, needed_steps(p), most_work: each(16, 64, 4_096))
  expect means.all(value => roles[value] is :kept)
}

test "work that two operands have in common is counted once" {
  var p = Program()
  var image = p.input(4, 4)
  for _ in 0..20 { image = p.add(image, p.multiply(image, image)) }
  p.output(p.divide(image, p.sum(image)))
  expect assign(p, needed_steps(p), most_work: 80)[image] is :transient
  expect assign(p, needed_steps(p), most_work: 79)[image] is :kept
}
