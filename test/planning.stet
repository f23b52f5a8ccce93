// Times the planning of long stacking jobs. Only a built program is fast enough to tell.

import fusion { Program }
import random
import ../bench/helpers
import ../bench/programs
import ../bench/revisiting { Survey }
import ../bench/shuffling { shuffled }
import ../bench/stacking
import ../bench/staged { Level, Product, Stack }

const image_bytes = 4096 * 4096 * 4

fn time_to_plan(program: Program) -> Duration {
  start = Clock.monotonic()
  _ = fusion.fuse(program)
  Clock.monotonic() - start
}

// A busy machine can slow any one attempt, so it's the best of three that counts.
fn check_time(label: Str, program: Program, limit: Duration) {
  var times = List<Duration>()
  for _ in 0..3 {
    times.push(time_to_plan(program))
    if times.any(time => time < limit) { return }
  }

  panic("{label} took {times} to plan, and the limit is {limit}")
}

fn check_clipped_stack(label: Str, program: Program) {
  check_time(label, program, limit: 2s)
  plan = fusion.fuse(program)
  if plan.before.loops != 128_999 or plan.after.peak_bytes / image_bytes > 4 {
    panic("{label} went from {plan.before} to {plan.after}")
  }
}

// Six times the exposures would take 36 times as long if planning were quadratic.
fn check_growth(level: Level, product: Product) {
  var rng = random.new(1)
  short = Stack { exposures: 500, level, product }.by_stage()
  long = Stack { exposures: 3_000, level, product }.by_stage()
  check_time("{level} and {product}, by stage", long, limit: time_to_plan(short) * 12)
  limit = time_to_plan(shuffled(edit rng, short)) * 12
  check_time("{level} and {product}, shuffled", shuffled(edit rng, long), limit)
}

fn check_limited(label: Str, program: Program, images: Int) {
  for limit in [images * image_bytes, 0] {
    start = Clock.monotonic()
    fits = (fusion.fuse_within(program, limit).after.peak_bytes <= limit) catch _ { false }
    time = Clock.monotonic() - start
    if fits != (limit > 0) { panic("{label} got the wrong answer for a limit of {limit}") }
    if time >= 10s { panic("{label} took {time} with a limit of {limit}") }
  }
}

fn check_twins() {
  program = helpers.program(:plain, 4096, 3_000)
  check_time("a helper for every exposure", program, limit: 1s)
  left_out = fusion.fuse(program).left_out
  if left_out != 14_995 { panic("{left_out} of the helper's steps were left out") }

  // Trying to merge this without its twins would take a hundred times as long.
  check_time("twins that have to stay", programs.distant_twins(16_000), limit: 2s)
}

fn main() {
  check_twins()

  for level in [Level.mean, :clipped_mean] {
    for product in Product.all { check_growth(level, product) }
  }

  stack = Stack { exposures: 3_000, level: :clipped_mean }
  check_clipped_stack("the clipped stack by exposure", stack.by_exposure())
  check_clipped_stack("the clipped stack by stage", stack.by_stage())

  check_limited("the benchmark's clipped stack", stacking.program(:clipped_stack, 4096, 3_000), 4)
  aligned = Survey { work: :aligned_clipped, exposures: 3_000 }
  check_limited("the aligned clipped stack", aligned.by_exposure(), 8)
}
