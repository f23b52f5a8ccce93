// The steps that each version keeps.
fn steps_kept(program: Program) -> List<List<Int>> {
  of(program).map(version => needed_steps(version).map(step => Int(step)))
}

test "the earliest twin stays, even if its only reader is left out" {
  var p = Program()
  raw = p.input(2, 3)
  (early, late) = (p.shift(raw, 0, 1), p.shift(raw, 0, 1))
  p.output(p.add(p.sum(late), p.sum(early)))
  expect steps_kept(p) == [[1, 3, 5]]

  p.output(late)
  expect steps_kept(p) == [[1, 2, 3, 5]]
}

test "a total's twin can go while its image's stays" {
  var p = Program()
  raw = p.input(2, 3)
  (early, late) = (p.shift(raw, 0, 1), p.shift(raw, 0, 1))
  p.output(p.add(p.divide(early, p.sum(early)), p.subtract(late, p.sum(late))))
  expect steps_kept(p) == [[1, 3, 4, 6, 7], [1, 2, 3, 4, 6, 7]]
}
