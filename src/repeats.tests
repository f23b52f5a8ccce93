import ./baseline
import ./listing { listing }
import ./plan as plans
import ./schedule { needed_steps }

// v3 = v2 * v1, v4 = sum of v3, v5 = v3 / v4. Nothing reads v0.
fn sample() -> Program {
  var p = Program()
  (_, gain, raw) = (p.input(1, 1), p.input(1, 1), p.input(2, 3))
  scaled = p.multiply(raw, gain)
  p.output(p.divide(scaled, p.sum(scaled)))
  p
}

fn values(loops: [List<Int>]) -> List<List<Value>> {
  loops.map(steps => steps.map(step => Value(step)))
}

test "a repeated step and its inputs keep their numbers" {
  before = baseline.measure(sample(), needed_steps(sample()))
  plan = plans.with_repeats(sample(), values([[3, 4], [5, 3]]), before)
  expect plan.loops.map(code => code.steps) == values([[3, 4], [3, 5]])
  expect plan.repeats == 1 and plan.after.traffic_bytes == 88
  expect listing(plan) == """
    allocate b0, 4 bytes
    for y, x in 2x3
      r0 = in2[y, x]
      r1 = in1[0, 0]
      r2 = multiply(r0, r1)
      b0[0, 0] = sum of r2 over y, x
    allocate b1, 24 bytes
    for y, x in 2x3
      r0 = in2[y, x]
      r1 = in1[0, 0]
      r2 = multiply(r0, r1)
      r1 = b0[0, 0]
      r0 = divide(r2, r1)
      b1[y, x] = r0
    free b0
    out0 is b1, 2x3
    """
}

fn may_repeat(loops: [List<Int>]) -> Bool {
  blank = Loop { shape: sample().shape(Value(3)), steps: [], register_count: 0, body: [] }
  check_totals(sample(), values(loops).map(steps => Loop { ..blank, steps }))
}

test may_repeat {
  [[3, 4], [3], [3, 5]]    => true
  [[3, 4], [3, 4], [3, 5]] => false
}
