// Large programs, each of which strains the pass in its own way.

import fusion { Program, Value }

pub const side = 4096

// One huge loop, which reads a new input at each step.
pub fn chain(steps: Size) -> Program {
  var p = Program()
  var sum = p.input(side, side)
  for _ in 0..steps { sum = p.add(sum, p.input(side, side)) }
  p.output(sum)
  p
}

// Many loops that all read one input, and can't be merged.
pub fn filters(rounds: Size) -> Program {
  var p = Program()
  raw = p.input(side, side)
  var image = raw
  for _ in 0..rounds { image = p.multiply(p.add(image, p.shift(image, 1, 0)), raw) }
  p.output(image)
  p
}

// Every exposure is calibrated before any is stacked, so they're all in memory at once.
pub fn side_by_side(exposures: Size) -> Program {
  var p = Program()
  (dark, flat) = (p.input(side, side), p.input(side, side))
  frames = List.filled_by(exposures, _ => p.divide(p.subtract(p.input(side, side), dark), flat))
  p.output(stack(edit p, frames))
  p
}

// Every exposure is read for its sky level, and again much later to be stacked.
pub fn two_passes(exposures: Size) -> Program {
  var p = Program()
  frames = List.filled_by(exposures, _ => p.input(side, side))
  level = stack(edit p, frames.map(frame => p.mean(frame)))
  var sum = p.constant(0.0)
  for frame in frames { sum = p.add(sum, p.divide(frame, level)) }
  p.output(sum)
  p
}

// Every exposure is calibrated twice, far apart. Reusing the first results would hold them all.
pub fn distant_twins(exposures: Size) -> Program {
  var p = Program()
  dark = p.input(side, side)
  raws = List.filled_by(exposures, _ => p.input(side, side))
  level = stack(edit p, raws.map(raw => p.mean(p.subtract(raw, dark))))
  var sum = p.constant(0.0)
  for raw in raws { sum = p.add(sum, p.divide(p.subtract(raw, dark), level)) }
  p.output(sum)
  p
}

fn stack(edit p: Program, frames: [Value]) -> Value {
  var sum = frames[0]
  for frame in frames[1..] { sum = p.add(sum, frame) }
  sum
}
