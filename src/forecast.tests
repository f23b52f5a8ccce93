import random
import ../tests/samples
import ./bytecode { Shape }
import ./plan as plans
import ./planner

test "a forecast is what the plan turns out to cost" (seed: u32) {
  var rng = random.new(seed)
  for (rows, columns) in [(30, 40), (5, 1), (1, 1)] {
    program = samples.program(edit rng, Shape { rows, columns }, rng.below(120))
    (merged, before) = planner.best_schedule(program)
    expect cost_of(program, merged.loops) == plans.with_repeats(program, merged.loops, before).after
  }
}

// v1 = v0 + v0, v2 = sum of v1, v3 = v1 / v2
fn cost_with_repeat(rows: Int, columns: Int) -> Cost? {
  var p = Program()
  raw = p.input(rows, columns)
  doubled = p.add(raw, raw)
  total = p.sum(doubled)
  scaled = p.divide(doubled, total)
  p.output(scaled)
  cost_of(p, [[doubled, total], [doubled, scaled]])
}

expect cost_with_repeat(2, 3) == Cost { loops: 2, traffic_bytes: 80, peak_bytes: 28 }

// The program touches 7 of these arrays, and 8 are more bytes than an Int can count.
expect cost_with_repeat(1 << 30, 1 << 28) is none
