// Planning within a memory limit.

import fusion { Cost }
import ../bench/revisiting { Survey, shifts_in_reverse }

const image = 4096 * 4096 * 4

test "without a limit, a levelled stack needs an image for every exposure" {
  plan = fusion.fuse(Survey { work: :levelled, exposures: 1_000 }.by_stage())
  expect plan.before
    == Cost { loops: 7_999, traffic_bytes: 805_105_081_404, peak_bytes: 67_175_976_864 }
  expect plan.after.traffic_bytes == 201_527_934_592 and plan.after.peak_bytes / image == 1_000
}

test "and so does other work that comes back to its images" {
  clipped = fusion.fuse(Survey { work: :aligned_clipped, exposures: 200 }.by_exposure())
  expect clipped.before.traffic_bytes / image == 7_199 and clipped.after.peak_bytes >= 200 * image

  opposite = fusion.fuse(Survey { work: :opposite_orders, exposures: 200 }.by_exposure())
  expect opposite.after.peak_bytes / image == 201

  shifts = fusion.fuse(shifts_in_reverse(4096, 200))
  expect shifts.before.traffic_bytes == 997 * image and shifts.after.peak_bytes == 199 * image
}
