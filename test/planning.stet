// Times the planning of long stacking jobs. Only a built program is fast enough to tell.

import fusion { Program }
import ../bench/staged { Stack }

const image_bytes = 4096 * 4096 * 4
const limit = 2s

// A busy machine can slow any one attempt, so it's the best of three that counts.
fn check(label: Str, program: Program, images: Int) {
  var times = List<Duration>()
  for _ in 0..3 {
    start = Clock.monotonic()
    peak = fusion.fuse(program).after.peak_bytes / image_bytes
    times.push(Clock.monotonic() - start)
    if peak > images { panic("{label} has a peak of {peak} images") }
    if times.any(time => time < limit) { return }
  }

  panic("{label} took {times} to plan")
}

fn main() {
  stack = Stack { exposures: 3_000, level: :clipped_mean }
  steps = fusion.unfused(stack.by_stage()).loops.size
  if steps != 128_999 { panic("the clipped stack has {steps} steps") }
  check("the clipped stack, an exposure at a time", stack.by_exposure(), images: 4)
  check("the clipped stack, a stage at a time", stack.by_stage(), images: 4)
}
