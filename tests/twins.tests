// Programs that have the same step more than once.

import fusion
import ../bench/helpers

const image = 4096 * 4096 * 4

test "a helper that's called for every exposure is run for every one" {
  plan = fusion.fuse(helpers.program(:plain, 4096, 200))
  expect (plan.before.loops, plan.before.traffic_bytes) == (1_599, 214_547_041_408)
  expect plan.after.traffic_bytes / image == 1_795
}

test "and so it is within a limit" {
  plan = fusion.fuse_within(helpers.program(:levelled, 4096, 200), 3 * image)
  expect plan.before.loops == 2_599 and plan.after.traffic_bytes / image == 2_599
}
