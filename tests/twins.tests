// Programs that have the same step more than once.

import fusion { Cost, Instruction, Plan, Program, Shape, Tap, Value, Window }
import random
import ../bench/helpers
import ../bench/revisiting { Sum }
import ../bench/shuffling { shuffled }
import ../src/fusing { Fused }
import ./audit { audit, check_steps }
import ./model
import ./samples

const image = 4096 * 4096 * 4

// A raw exposure, a dark frame and a flat field.
const pixels: List<List<F32>> = [
  [3.0, 3.0, 3.0, 3.0, 15.0, 3.0],
  List.filled(6, F32(1)),
  List.filled(6, F32(2)),
]

fn steps_of(plan: Plan) -> List<List<Int>> {
  plan.loops.map(code => code.steps.map(step => Int(step)))
}

// Values 2 and 3 are both raw - dark.
fn subtracted_twice() -> Program {
  var p = Program()
  (raw, dark) = (p.input(2, 3), p.input(2, 3))
  for _ in 0..2 { _ = p.subtract(raw, dark) }
  p
}

test "a twin's readers use the earlier result, and the program as written keeps both" {
  var p = subtracted_twice()
  p.output(p.multiply(Value(2), Value(3)))
  (plan, unfused) = (fusion.fuse(p), fusion.unfused(p))
  expect steps_of(plan) == [[2, 4]] and (plan.left_out, plan.repeats) == (1, 0)
  expect fusion.run(plan, pixels[..2]) == [[4.0, 4.0, 4.0, 4.0, 196.0, 4.0]]
  expect plan.before == Cost { loops: 3, traffic_bytes: 216, peak_bytes: 72 }
  expect steps_of(unfused) == [[2], [3], [4]] and (unfused.left_out, unfused.repeats) == (0, 0)
}

test "a whole calculation can be the twin of another" {
  var p = Program()
  (raw, dark, flat) = (p.input(2, 3), p.input(2, 3), p.input(2, 3))
  results = List.filled_by(2, _ => {
    even = p.divide(p.subtract(raw, dark), flat)
    p.subtract(even, p.mean(even))
  })

  p.output(p.add(results[0], results[1]))
  plan = fusion.fuse(p)
  expect plan.before == Cost { loops: 11, traffic_bytes: 536, peak_bytes: 76 }
  expect (plan.left_out, plan.after.loops, plan.after.traffic_bytes) == (5, 3, 160)
  expect fusion.run(plan, pixels) == [[-2.0, -2.0, -2.0, -2.0, 10.0, -2.0]]
}

test "steps that are only nearly the same aren't twins" {
  var p = Program()
  (raw, dark) = (p.input(2, 3), p.input(2, 3))
  (across, down) = (Tap { down: 0, right: 1, weight: 0.5 }, Tap { down: 1, right: 0, weight: 2.0 })
  corner = Window { top: 0, left: 0, shape: Shape { rows: 2, columns: 2 } }
  (a, b) = match each(0..6) {
    0 => (p.add(raw, dark), p.add(dark, raw))
    1 => (p.multiply(raw, p.constant(2.0)), p.multiply(raw, p.constant(3.0)))
    2 => (p.shift(raw, 0, 1), p.shift(raw, 1, 0))
    3 => (p.emit(:filter(raw, [across, down])), p.emit(:filter(raw, [down, across])))
    4 => (p.emit(:crop(raw, corner)), p.emit(:crop(raw, Window { ..corner, left: 1 })))
    else => (p.sum(raw), p.sum(raw, :each_row))
  }

  p.output(p.add(a, b))
  expect fusion.fuse(p).left_out == 0
}

test "twins that are outputs each have a buffer" {
  var p = subtracted_twice()
  for output in [2, 3] { p.output(Value(output)) }
  plan = fusion.fuse(p)
  expect plan.outputs[0].buffer != plan.outputs[1].buffer
  expect (plan.left_out, plan.repeats) == (0, 0)
  light: List<F32> = [2.0, 2.0, 2.0, 2.0, 14.0, 2.0]
  expect fusion.run(plan, pixels[..2]) == [light, light]
}

test "a step that no output needs is neither used nor counted as left out" {
  var p = subtracted_twice()
  needed = each(2, 3)
  p.output(p.sum(Value(needed)))
  plan = fusion.fuse(p)
  expect steps_of(plan) == [[needed, 4]] and plan.left_out == 0
}

test "a helper that's called for every exposure is run once" {
  plan = fusion.fuse(helpers.program(:plain, 4096, 200))
  expect (plan.before.loops, plan.before.traffic_bytes) == (1_599, 214_547_041_408)
  expect (plan.left_out, plan.repeats) == (995, 0)
  expect plan.after.traffic_bytes / image == 207 and plan.after.peak_bytes / image == 2
}

test "and so it is in any order" (seed: u32) {
  var rng = random.new(seed)
  plan = fusion.fuse(shuffled(edit rng, helpers.program(:plain, 4096, 20)))
  expect plan.left_out == 95 and plan.after.traffic_bytes / image == 27
}

test "exposures that are calibrated twice don't pile up, and still share their gain" (seed: u32) {
  var rng = random.new(seed)
  exposures = rng.between(4, 70)
  job = helpers.program(:recalibrated, 4096, exposures)
  plan = fusion.fuse(if rng.chance(0.5) { job } else { shuffled(edit rng, job) })
  expect plan.after.peak_bytes / image == 2 and plan.left_out == 5 * (2 * exposures - 1)
}

// Each of 20 exposures divides the flat by its mean, and is stacked at each of these shifts.
// Holding that gain would take another image, so its twins stay.
fn left_out_with_shifts(shifts: [i32]) -> Size {
  var p = Program(), stack = Sum {}
  flat = p.input(4096, 4096)
  for _ in 0..20 {
    even = p.divide(p.input(4096, 4096), p.divide(flat, p.mean(flat)))
    stars = p.subtract(even, p.mean(even))
    for right in shifts { stack.add(edit p, p.shift(stars, 1, right)) }
  }

  p.output(stack.total())
  plan = fusion.fuse(p)
  expect plan.after.peak_bytes / image == Fused(p).whole.after.peak_bytes / image
  plan.left_out
}

test left_out_with_shifts {
  [1, 2] => 38  // The flat's later sums and means.
  [1, 1] => 58  // Those, and each second shift.
  [1]    => 0   // The peak as written has no room for the mean.
}

test "a twin stays if holding even one number would pass the peak as written" {
  var p = Program()
  raw = p.input(4096, 4096)
  shifted = p.shift(p.subtract(raw, p.sum(raw)), 1, 1)
  p.output(p.divide(p.sum(p.shift(p.shift(shifted, 1, 1), 1, 1)), p.sum(raw)))
  plan = fusion.fuse(p)
  expect (plan.before.peak_bytes, plan.after.peak_bytes, plan.left_out) == (2 * image, 2 * image, 0)
}

test "a twin stays if storing and reading its result would take more traffic" {
  var p = Program()
  raw = p.input(4096, 4096)
  level = p.mean(p.multiply(raw, raw))
  p.output(p.divide(p.multiply(raw, raw), level))
  plan = fusion.fuse(p)
  expect plan.left_out == 0 and plan.after.traffic_bytes / image == 3
}

test "within a limit, a plan may both leave out twins and repeat steps" {
  plan = fusion.fuse_within(helpers.program(:levelled, 4096, 200), 3 * image)
  expect plan.before.loops == 2_599 and plan.repeats > 0 and plan.left_out == 995
  expect plan.after.traffic_bytes <= 420 * image and plan.after.peak_bytes <= 3 * image
}

test "a limit that only the plan with every twin fits is still accepted" {
  var p = Program()
  (raw, edge) = (p.input(4096, 4096), p.input(4096, 4096))
  shifted = p.shift(raw, 1, 1)
  biases = [p.sum(edge, :each_row), p.sum(edge, :each_row)]
  for bias in reverse biases { p.output(p.subtract(shifted, bias)) }
  p.output(raw)

  (fused, tight) = (fusion.fuse(p), fusion.fuse_within(p, 3 * image))
  expect (fused.after.peak_bytes, fused.left_out) == (3 * image + 4 * 4096, 1)
  expect (tight.after.peak_bytes, tight.left_out, tight.repeats) == (3 * image, 0, 0)
}

test "leaving out twins changes no pixel, and never costs traffic or another image" (seed: u32) {
  var rng = random.new(seed)
  shape = Shape { rows: rng.between(1, 5), columns: rng.between(1, 5) }
  program = samples.with_twins(edit rng, shape, rng.below(60))
  (plan, whole) = (fusion.fuse(program), Fused(program).whole)
  expect audit(plan) == plan.after and plan.before == fusion.unfused(program).after
  expect plan.after.traffic_bytes <= whole.after.traffic_bytes
  expect plan.after.peak_bytes <= whole.after.peak_bytes + shape.bytes() / 2
  expect plan.repeats == 0 and whole.left_out == 0
  check_steps(program, plan)

  inputs = samples.odd_inputs(edit rng, program)
  expect model.bits(fusion.run(plan, inputs)) == model.bits(model.outputs(program, inputs))
}
