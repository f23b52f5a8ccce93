// Planning within a memory limit.

import fusion { Cost, LimitTooLow, Plan, Program, Shape, Window }
import random
import ../bench/helpers { Recipe }
import ../bench/revisiting { Sum, Survey, Work, shifts_in_reverse }
import ../bench/shuffling { shuffled }
import ../src/fusing { Fused }
import ../src/limits as fitting
import ./audit { audit, check_steps }
import ./model
import ./rounds
import ./samples

const image = 4096 * 4096 * 4

test "without a limit, a levelled stack needs an image for every exposure" {
  plan = fusion.fuse(Survey { work: :levelled, exposures: 1_000 }.by_stage())
  expect plan.before
    == Cost { loops: 7_999, traffic_bytes: 805_105_081_404, peak_bytes: 67_175_976_864 }
  expect plan.after.traffic_bytes == 201_527_934_592 and plan.after.peak_bytes / image == 1_000
}

test "and so does other work that comes back to its images" {
  clipped = fusion.fuse(Survey { work: :aligned_clipped, exposures: 200 }.by_exposure())
  expect clipped.before.traffic_bytes / image == 7_199 and clipped.after.peak_bytes >= 200 * image

  opposite = fusion.fuse(Survey { work: :opposite_orders, exposures: 200 }.by_exposure())
  expect opposite.after.peak_bytes / image == 201

  shifts = fusion.fuse(shifts_in_reverse(4096, 200))
  expect shifts.before.traffic_bytes == 997 * image and shifts.after.peak_bytes == 199 * image
}

fn smallest_limit(program: Program) -> Int {
  _ = fusion.fuse_within(program, -1) catch refusal { return refusal.smallest_limit }
  panic("a negative limit is refused")
}

test "a fused plan that fits is the plan, and one that can't be smaller sets the figure" {
  var p = Program()
  (raw, dark, flat) = (p.input(2, 3), p.input(2, 3), p.input(2, 3))
  even = p.divide(p.subtract(raw, dark), flat)
  p.output(p.subtract(even, p.mean(even)))

  for limit in [28, Int.max_value()] {
    plan = fusion.fuse_within(p, limit)
    expect fusion.listing(plan) == fusion.listing(fusion.fuse(p))
    expect (plan.after.peak_bytes, plan.after.traffic_bytes, plan.repeats) == (28, 160, 0)
  }

  for limit in [27, 0, -1, Int.min_value()] {
    expect fusion.fuse_within(p, limit) fails LimitTooLow { smallest_limit: 28 }
  }
}

expect "{LimitTooLow { smallest_limit: 1_024 }}"
  == "this program needs a limit of at least 1,024 bytes"

test "a program with no outputs needs no memory" {
  expect fusion.fuse_within(Program(), 0).loops.is_empty() and smallest_limit(Program()) == 0
}

test "a small levelled stack gives the same pixels with repeats" {
  program = Survey { work: :levelled, exposures: 4, rows: 2, columns: 3 }.by_stage()
  inputs: List<List<F32>> = [
    List.filled(6, F32(1)),
    List.filled(6, F32(2)),
    [1.0, 3.0, 5.0, 3.0, 3.0, 3.0],
    [5.0, 5.0, 5.0, 1.0, 9.0, 5.0],
    [9.0, 17.0, 9.0, 9.0, 9.0, 1.0],
    [3.0, 3.0, 3.0, 3.0, 1.0, 5.0],
  ]

  (roomy, tight) = (fusion.fuse_within(program, 112), fusion.fuse_within(program, 72))
  expect fusion.listing(roomy) == fusion.listing(fusion.fuse(program))
  expect roomy.after.traffic_bytes == 424 and roomy.repeats == 0
  expect tight.after.peak_bytes <= 72 and tight.repeats > 0
  for plan in [roomy, tight] {
    expect fusion.run(plan, inputs) == [[6.0, 10.0, 10.0, 6.0, 8.0, 8.0]]
    expect plan.before == Cost { loops: 31, traffic_bytes: 1_236, peak_bytes: 136 }
    expect plan.loops.sum(code => code.steps.size) == 31 + plan.repeats
  }
}

fn within(program: Program, images: Int) -> Plan {
  plan = fusion.fuse_within(program, images * image)
  expect plan.after.peak_bytes <= images * image and plan.before == fusion.unfused(program).after
  plan
}

test "a levelled stack of 1,000 fits in 3 images, with no more traffic" {
  survey = Survey { work: :levelled, exposures: 1_000 }
  plan = within(each(survey.by_exposure(), survey.by_stage()), 3)
  expect plan.after.traffic_bytes <= 201_527_934_592
}

test "a refusal gives the smallest limit that a clipped stack fits in" {
  survey = Survey { work: :aligned_clipped, exposures: 200 }
  program = each(survey.by_exposure(), survey.by_stage())
  figure = smallest_limit(program)
  expect figure <= 8 * image and fusion.fuse_within(program, figure).after.peak_bytes == figure
  for limit in [image, figure - 1] { expect refusal_of(program, limit) == figure }
}

fn refusal_of(program: Program, limit: Int) -> Int? {
  _ = fusion.fuse_within(program, limit) catch refusal { return refusal.smallest_limit }
  none
}

test "spare memory saves traffic" {
  survey = Survey { work: :aligned_clipped, exposures: 200 }
  program = each(survey.by_exposure(), survey.by_stage())
  (tight, roomy) = (within(program, 8).after, within(program, 100).after)
  expect tight.traffic_bytes <= 5_000 * image and roomy.traffic_bytes <= 3_000 * image
  expect roomy.traffic_bytes < tight.traffic_bytes
}

test "stacks that take the same images share their repeats" {
  program = Survey { work: :aligned_clipped, exposures: 200 }.by_exposure()
  expect within(program, 94).after.traffic_bytes <= 2_457 * image  // As when written by hand.
}

test "a batch of exposures has all of the spare room to itself" {
  program = Survey { work: :aligned_clipped, exposures: 200 }.by_exposure()
  expect within(program, 7).after.traffic_bytes / image == 3_711
  expect within(program, 8).after.traffic_bytes / image == 3_147
}

test "two stacks in opposite orders fit in 6 images" {
  survey = Survey { work: :opposite_orders, exposures: 200 }
  expect within(each(survey.by_exposure(), survey.by_stage()), 6).repeats > 0
}

test "a limit is refused if its repeats would take more traffic than the program did" {
  program = shifts_in_reverse(4096, 200)
  figure = smallest_limit(program)
  expect refusal_of(program, 3 * image) == figure and figure <= 199 * image
  expect fusion.fuse_within(program, figure).after.traffic_bytes <= 997 * image
}

test "small cutouts of large exposures don't pile up either" {
  var p = Program(), sum = Sum {}, squares = Sum {}
  window = Window { top: 0, left: 0, shape: Shape { rows: 64, columns: 64 } }
  cutouts = List.filled_by(200, _ => {
    raw = p.input(4096, 4096)
    p.shift(p.divide(p.emit(:crop(raw, window)), p.sum(p.multiply(raw, raw))), 1, 1)
  })

  for cutout in cutouts { sum.add(edit p, cutout) }
  for cutout in reverse cutouts { squares.add(edit p, p.multiply(cutout, cutout)) }
  for stack in [sum, squares] { p.output(stack.total()) }
  expect smallest_limit(p) / window.shape.bytes() == 3
}

// Tries limits from below the figure up to the fused peak, and holds each answer to all the rules.
fn check_limits(edit rng: random.Rng, program: Program) {
  (fused, figure) = (fusion.fuse(program), smallest_limit(program))
  peak = fused.after.peak_bytes
  expect figure <= peak and refusal_of(program, figure - 1) == figure
  expect fusion.listing(fusion.fuse_within(program, peak)) == fusion.listing(fused)

  // No lower limit could be met by keeping every twin.
  with_twins = Fused { ..Fused(program), lean: none, versions: [] }
  expect fitting.fit(program, with_twins, figure - 1) fails LimitTooLow { .. }
  if figure == peak { return }

  inputs = samples.odd_inputs(edit rng, program)
  var traffic = fused.before.traffic_bytes
  for limit in [figure, rng.between(figure, peak - 1), peak - 1] {
    plan = fusion.fuse_within(program, limit)
    expect audit(plan) == plan.after and plan.before == fused.before
    expect plan.after.peak_bytes <= limit and plan.after.traffic_bytes <= traffic
    expect model.bits(fusion.run(plan, inputs)) == model.bits(model.outputs(program, inputs))
    traffic = plan.after.traffic_bytes

    check_steps(program, plan)
    listed = plan.loops.flat_map(code => copy code.steps)
    expect plan.loops.all(code => Set.of(code.steps).size == code.steps.size)
    totals = listed.filter(step => program.instructions[step] is :total(_, :whole_image, _))
    expect Set.of(totals).size == totals.size
  }
}

test "any program gets a right answer for any limit" (seed: u32) {
  set_time_limit(120s)
  var rng = random.new(seed)
  shape = Shape { rows: rng.between(1, 5), columns: rng.between(1, 5) }
  program = samples.program(edit rng, shape, rng.below(150))
  check_limits(edit rng, program)
}

test "and so does one that's full of twins" (seed: u32) {
  set_time_limit(120s)
  var rng = random.new(seed)
  shape = Shape { rows: rng.between(1, 5), columns: rng.between(1, 5) }
  program = samples.with_twins(edit rng, shape, rng.below(80))
  check_limits(edit rng, program)
}

test "and a job that's put together from helpers" (seed: u32, recipe: Recipe) {
  set_time_limit(120s)
  var rng = random.new(seed)
  program = shuffled(edit rng, helpers.program(recipe, 5, rng.between(2, 8)))
  check_limits(edit rng, program)
}

test "and so does a job that goes over its exposures several times" (seed: u32) {
  set_time_limit(120s)
  var rng = random.new(seed)
  job = rounds.program(edit rng, Shape { rows: 4, columns: 6 }, rng.between(2, 16))
  program = shuffled(edit rng, job)
  check_limits(edit rng, program)
}

test "the figure grows only by the exposures' totals, in any order" (seed: u32, work: Work) {
  var rng = random.new(seed)
  exposures = rng.between(5, 120)
  images = match work {
    :levelled => 1
    :opposite_orders => 3
    :aligned_clipped => 5
  }

  figure = smallest_limit(shuffled(edit rng, Survey { work, exposures }.by_exposure()))
  expect images * image <= figure <= images * image + 4 * exposures
}

fn images_for_drawn_job(seed: Int, exposures: Size) -> Int {
  var rng = random.new(seed)
  smallest_limit(rounds.program(edit rng, Shape { rows: 4096, columns: 4096 }, exposures)) / image
}

test "and a drawn job needs no more images for five times the exposures" {
  set_time_limit(120s)
  seeds = List.filled_by(40, seed => seed)
  expect seeds.filter(seed => images_for_drawn_job(seed, 300) > images_for_drawn_job(seed, 60))
    == []
}

test "a higher limit never gives more traffic, until the fused plan fits" {
  program = Survey { work: each(Work.all), exposures: 30 }.by_stage()
  traffic = List.filled_by(24, less => within(program, 29 - less).after.traffic_bytes)
  expect traffic.is_sorted()
}

test "a program with nearly as many bytes as an Int can count gets an answer" {
  survey = Survey { work: :aligned_clipped, exposures: 12, rows: 1 << 30 }
  roomy = Survey { ..survey, columns: 1 << 21 }.by_exposure()
  expect smallest_limit(roomy) >> 53 == 5 and fusion.fuse_within(roomy, 6 << 53).repeats > 0

  // This one only has room for some of the repeats.
  full = Survey { ..survey, columns: 1 << 22 }.by_exposure()
  figure = smallest_limit(full)
  expect fusion.fuse_within(full, figure).after.peak_bytes == figure
}
