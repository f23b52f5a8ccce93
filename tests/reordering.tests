// How much memory a stack needs, whatever order it's written in.

import fusion { Cost, Program }
import ../bench/staged { Stack }

const image = 4096 * 4096 * 4

fn peak_images(program: Program) -> Int { fusion.fuse(program).after.peak_bytes / image }

test "a stack that's written a stage at a time doesn't need an image for every exposure" {
  plan = fusion.fuse(Stack { exposures: 1_000 }.by_stage())
  expect plan.before
    == Cost { loops: 6_999, traffic_bytes: 939_322_785_408, peak_bytes: 67_175_976_864 }
  expect plan.after.peak_bytes / image <= 4
  expect peak_images(Stack { exposures: 1_000 }.by_exposure()) == 3
}
