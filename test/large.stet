// Plans long programs of each kind, and runs the survey on large images.

import fusion { Program }
import ../bench/programs
import ../demo/survey

const image_bytes = 4 * programs.side * programs.side

fn check_plan(label: Str, program: Program, loops: Size, images: Int) {
  cost = fusion.fuse(program).after
  if cost.loops != loops or cost.peak_bytes / image_bytes != images {
    panic("{label} became {cost.loops} loops, with a peak of {cost.peak_bytes} bytes")
  }
}

fn main() {
  check_plan("survey", survey.program(programs.side, 10_000), loops: 50_001, images: 3)
  check_plan("chain", programs.chain(200_000), loops: 1, images: 1)
  check_plan("filters", programs.filters(50_000), loops: 50_000, images: 2)
  check_plan("side by side", programs.side_by_side(1_000), loops: 1, images: 1)
  check_plan("two passes", programs.two_passes(1_000), loops: 1_002, images: 1)

  (program, inputs) = (survey.program(2048, 3), survey.inputs(2048, 3))
  if fusion.run(fusion.fuse(program), inputs) != fusion.run(fusion.unfused(program), inputs) {
    panic("fusing changed the survey's results")
  }
}
