// How much memory a stack needs, whatever order it's written in.

import fusion { Cost, Program, Shape }
import random
import ../bench/shuffling { shuffled }
import ../bench/staged { Product, Stack }
import ../src/buffers
import ../src/fusing { Fused }
import ../src/merging
import ../src/plan as plans
import ../src/schedule
import ./audit { check_steps }
import ./jobs
import ./model
import ./samples

const image = 4096 * 4096 * 4

fn peak_images(program: Program) -> Int { fusion.fuse(program).after.peak_bytes / image }

test "a stack that's written a stage at a time doesn't need an image for every exposure" {
  plan = fusion.fuse(Stack { exposures: 1_000 }.by_stage())
  expect plan.before
    == Cost { loops: 6_999, traffic_bytes: 939_322_785_408, peak_bytes: 67_175_976_864 }
  expect plan.after.peak_bytes / image <= 4
  expect peak_images(Stack { exposures: 1_000 }.by_exposure()) == 3
}

fn most_images(product: Product) -> Int {
  match product {
    :sum | :means_and_sum => 4
    :sum_and_squares | :masked_average => 5
    :sum_in_pairs => 10
  }
}

test "nor does one with more outputs" {
  for product in Product.all {
    expect peak_images(Stack { exposures: 200, product }.by_stage()) <= most_images(product)
  }
}

test "nor does one in any other order" (seed: u32, product: Product) {
  set_time_limit(120s)
  var rng = random.new(seed)
  program = shuffled(edit rng, Stack { exposures: 200, product }.by_stage())
  expect peak_images(program) <= most_images(product)
}

// The peak with no reordering, beyond what merging does.
fn peak_as_written(program: Program) -> Int {
  merging.merge_steps(program, schedule.needed_steps(program)).peak_bytes
}

// How many more images a drawn job needs in a random order than an exposure at a time, with or
// without its twins.
fn excess_images(seed: Int, fewest: Size, most: Size) -> Int {
  var rng = random.new(seed)
  program = jobs.program(edit rng, Shape { rows: 4096, columns: 4096 }, rng.between(fewest, most))
  fused = Fused(shuffled(edit rng, program))
  peak = max(fused.whole.after.peak_bytes, fused.best().after.peak_bytes)
  peak / image - peak_as_written(program) / image
}

test "a drawn stacking job needs at most an image more than it does one exposure at a time" {
  set_time_limit(120s)
  expect List.filled_by(600, seed => seed).filter(seed => excess_images(seed, 2, 30) > 1) == []
}

// Three stacks share each exposure's weight, and a fourth takes far longer and shares nothing.
test "a pile is cleared even if that leaves a few finished stacks waiting for a long time" {
  expect excess_images(7472, 13, 30) <= 1
}

// These break the rule, as NOTES.md says a few jobs do. They're here so that they get no worse.
test "some drawn jobs still need a few images more" {
  expect excess_images(1572, 13, 30) == 3 and excess_images(2200, 13, 30) == 2
  expect excess_images(16997, 6, 12) == 7
}

test "two stacks that take the exposures in opposite orders need an image each" {
  var p = Program()
  frames = List.filled_by(50, _ => p.input(4096, 4096))
  var centered = frames.map(frame => p.shift(p.subtract(frame, p.mean(frame)), 1, 1))
  for _ in 0..2 {
    var sum = centered[0]
    for frame in centered[1..] { sum = p.add(sum, frame) }
    p.output(sum)
    centered.reverse()
  }

  expect peak_images(p) == 51  // With the first stack's sum.
}

test "exposures that are added in pairs need an image for each level of the tree" {
  expect peak_images(Stack { exposures: 256, product: :sum_in_pairs }.by_stage()) <= 10
}

test "exposures that all wait for the last one's mean still need an image each" {
  expect 200 <= peak_images(Stack { exposures: 200, level: :above_average }.by_stage()) <= 201
}

test "no order changes the order of a stack's additions" (seed: u32) {
  var rng = random.new(seed)
  stack = Stack { exposures: 4, rows: 1, columns: 2 }
  inputs: List<List<F32>> = [
    [0.0, 0.0],
    [1.0, 1.0],
    [1e8, -1e8],
    [1.0, -1.0],
    [-1e8, 1e8],
    [3.0, 7.0],
  ]
  for program in [stack.by_exposure(), stack.by_stage(), shuffled(edit rng, stack.by_stage())] {
    expect fusion.run(fusion.fuse(program), inputs) == [[2.0, 2.0]]
  }
}

test "a job in any order keeps its steps, its pixels and its cost as written" (seed: u32) {
  var rng = random.new(seed)
  job = jobs.program(edit rng, Shape { rows: 3, columns: 4 }, rng.between(2, 12))
  program = shuffled(edit rng, job)
  (fused, unfused) = (fusion.fuse(program), fusion.unfused(program))
  expect fused.before == unfused.after
  check_steps(program, fused)
  expect Fused(program).whole.loops.flat_map(code => copy code.steps).sorted()
    == unfused.loops.map(code => code.steps[0])

  inputs = samples.inputs(edit rng, job)
  expect model.bits(fusion.run(fused, inputs)) == model.bits(model.outputs(job, inputs))
}

test "a program is only reordered to lower its peak" (seed: u32) {
  var rng = random.new(seed)
  for _ in 0..5 {
    program = samples.program(edit rng, Shape { rows: 30, columns: 40 }, rng.below(200))
    (plan, own) =
      (Fused(program).whole, merging.merge_steps(program, schedule.needed_steps(program)))
    expect plan.after.peak_bytes < own.peak_bytes
      or plan.loops.map(code => code.steps) == own.schedule.loops
  }
}

test "merging that runs out of patience says so, and its plan is still right" (seed: u32) {
  var rng = random.new(seed)
  program = Stack { exposures: 20, level: :clipped_mean, rows: 3, columns: 4 }.by_stage()
  steps = schedule.needed_steps(program)
  expect not merging.merge_steps(program, steps).gave_up
  hasty = merging.merge_steps(program, steps, patience: rng.below(2_000))
  expect hasty.gave_up

  buffer_plan = buffers.with_reuse(program, hasty.schedule)
  fused = plans.assemble(program, hasty.schedule, buffer_plan, hasty.before)
  inputs = samples.inputs(edit rng, program)
  expect model.bits(fusion.run(fused, inputs)) == model.bits(model.outputs(program, inputs))
}
