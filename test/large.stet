// Plans long programs of each kind, and runs large images. Only a built program uses threads and
// vector instructions, so this is where those are compared with the plain runner.

import fusion { Binary, Cost, Program, Span, Total, Unary }
import random
import ../bench/programs
import ../bench/stacking { Job }
import ../bench/staged { Stack }
import ../demo/survey
import ./plain/runner as plain

fn check_plan(label: Str, program: Program, expected: Cost) {
  cost = fusion.fuse(program).after
  if cost != expected { panic("{label} costs {cost}") }
}

fn check_pixels(label: Str, program: Program, inputs: [List<F32>]) {
  plan = fusion.fuse(program)
  expected = plain.run(plan, inputs)
  for index, pixels in fusion.run(plan, inputs) {
    if pixels.map(pixel => pixel.bits()) != expected[index].map(pixel => pixel.bits()) {
      panic("output {index} of {label} isn't what the plain runner gives")
    }
  }
}

// Every operator and total, with images, rows, columns and single numbers in each position.
fn check_operators(rows: Size, columns: Size, pixel: fn() -> F32) {
  for operator in Binary.all {
    var p = Program()
    operands = [
      p.input(rows, columns),
      p.input(rows, columns),
      p.input(1, columns),
      p.input(rows, 1),
      p.input(1, 1),
    ]
    image = operands[0]
    for other in operands {
      (left, right) =
        (p.emit(:binary(operator, image, other)), p.emit(:binary(operator, other, image)))
      p.output(p.emit(:select(left, right, other)))
      p.output(p.shift(right, -1, 2))
      for total in Total.all {
        for span in Span.all { p.output(p.emit(:total(total, span, left))) }
      }
    }

    for unary in Unary.all { p.output(p.emit(:unary(unary, image))) }
    inputs = p.inputs.map(input => List.filled_by(p.shape(input).pixels(), _ => pixel()))
    check_pixels("{operator.name} on {rows}x{columns}", p, inputs)
  }
}

const odd_pixels: List<F32> = [
  0.0,
  -0.0,
  1.0,
  -1.0,
  1e-45,
  3e38,
  F32.infinity(),
  -F32.infinity(),
  F32.nan(),
]

// Each of these is written in a good order already, and reordering mustn't make it cost more.
fn check_plans() {
  check_plan("survey", survey.program(programs.side, 10_000), Cost {
    loops: 50_001,
    traffic_bytes: 4_703_317_553_440,
    peak_bytes: 201_359_372,
  })

  check_plan("chain", programs.chain(200_000), Cost {
    loops: 1,
    traffic_bytes: 13_421_907_017_728,
    peak_bytes: 67_108_864,
  })

  check_plan("filters", programs.filters(50_000), Cost {
    loops: 50_000,
    traffic_bytes: 10_066_262_491_136,
    peak_bytes: 134_217_728,
  })

  check_plan("side by side", programs.side_by_side(1_000), Cost {
    loops: 1,
    traffic_bytes: 67_310_190_592,
    peak_bytes: 67_108_864,
  })

  check_plan("two passes", programs.two_passes(1_000), Cost {
    loops: 1_002,
    traffic_bytes: 134_284_844_872,
    peak_bytes: 67_108_868,
  })

  check_plan("clipped sky", stacking.program(:clipped_sky, programs.side, 3_000), Cost {
    loops: 51_000,
    traffic_bytes: 3_826_773_801_424,
    peak_bytes: 268_435_472,
  })

  check_plan("clipped stack", stacking.program(:clipped_stack, programs.side, 3_000), Cost {
    loops: 9_005,
    traffic_bytes: 606_219_058_064,
    peak_bytes: 201_342_185_184,
  })
}

fn main() {
  check_plans()

  (program, inputs) = (survey.program(2048, 3), survey.inputs(2048, 3))
  if fusion.run(fusion.fuse(program), inputs) != fusion.run(fusion.unfused(program), inputs) {
    panic("fusing changed the survey's results")
  }

  frames = stacking.inputs(1000, 16)
  for job in Job.all {
    check_pixels(job.name, stacking.program(job, 1000, 16), frames)
  }

  var rng = random.new(1)
  stack = Stack { exposures: 16, level: :clipped_mean, product: :sum_and_squares, rows: 200 }
  noise = List.filled_by(18, _ => List.filled_by(200 * stack.columns, _ => F32(rng.float() + 0.5)))
  expected = fusion.run(fusion.unfused(stack.by_exposure()), noise)
  if fusion.run(fusion.fuse(stack.by_stage()), noise) != expected {
    panic("reordering changed a stack")
  }

  for (rows, columns) in [(3, 5), (70, 1001), (9000, 7)] {
    check_operators(rows, columns, () => odd_pixels[rng.below(odd_pixels.size)])
    check_operators(rows, columns, () => odd_pixels[rng.below(2)])

    // These sums cancel so much that the order of adding matters.
    check_operators(rows, columns, () => F32(rng.between(-1, 1)).ldexp(60 * rng.below(2)))
    check_operators(rows, columns, () => F32(rng.float() - 0.25))
  }
}
