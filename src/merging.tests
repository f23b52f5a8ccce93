import fusion { Shape }
import random
import ../bench/programs
import ../bench/stacking { Job }
import ../tests/plain_merging
import ../tests/samples

fn merges_as_plainly(program: Program) -> Bool {
  steps = schedule.one_loop_per_step(program).loops.map(only => only[0])
  ceiling = fusion.unfused(program).before.peak_bytes
  [false, true].all(newest_first => {
    merge_steps(program, steps, newest_first).schedule.loops
      == plain_merging.merge_steps(program, steps, ceiling, newest_first).loops
  })
}

test "random programs get the plain version's schedule" (seed: u32) {
  var rng = random.new(seed)
  for (rows, columns) in [(300, 400), (3, 3), (5, 1)] {
    expect merges_as_plainly(samples.program(edit rng, Shape { rows, columns }, rng.below(200)))
  }
}

// With a side of 64, the biases of 32 exposures take half an image, so not all loops can merge.
test "so do the stacking jobs" {
  expect merges_as_plainly(stacking.program(each(Job.all), each(64, 4096), each(1, 5, 100)))
}

test "and the programs that strain the pass" {
  expect merges_as_plainly(programs.chain(100)) and merges_as_plainly(programs.filters(100))
  expect merges_as_plainly(programs.side_by_side(300))
    and merges_as_plainly(programs.two_passes(300))
}

// If the sum joined the first shift, that would have to wait for the second, and keep `doubled`.
test "merging with the newest operand first can save an image" {
  var p = Program()
  raw = p.input(10, 10)
  doubled = p.add(raw, raw)
  first = p.shift(doubled, 1, 1)
  p.output(p.add(first, p.shift(p.add(raw, doubled), 1, 1)))
  steps = schedule.needed_steps(p)
  expect merge_steps(p, steps).peak_bytes == 1200
  expect merge_steps(p, steps, newest_first: true).peak_bytes == 800
}
