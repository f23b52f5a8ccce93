// Stacking jobs that can be written an exposure at a time, or a stage at a time.

import fusion { Extent, Program, Value }

// The sky level that's subtracted from each calibrated exposure.
pub type Level =
  | mean
  | clipped_mean
  | above_average  // Its mean, less the average of the means in its batch.

// What's made of the shifted exposures.
pub type Product =
  | sum
  | means_and_sum  // Each exposure's mean is an output too, ahead of the sum.
  | sum_and_squares
  | masked_average
  | sum_in_pairs  // Within each batch.

pub data Stack {
  exposures: Size,
  level: Level = :mean,
  product: Product = :sum,
  rows: Extent = 4096,
  columns: Extent = 4096,
}

// The inputs are a dark frame, a flat field and then each exposure.
pub fn Stack.by_exposure(self) -> Program { @in_batches_of(1) }

pub fn Stack.by_stage(self) -> Program { @in_batches_of(@exposures) }

// Does each operation to all the exposures of a batch before the next.
fn Stack.in_batches_of(self, batch_size: Size) -> Program {
  var p = Program()
  (dark, flat) = (p.input(@rows, @columns), p.input(@rows, @columns))
  exposures = List.filled_by(@exposures, _ => p.input(@rows, @columns))
  var sum: Value? = none, other: Value? = none
  for batch in exposures.chunks(batch_size) {
    lights = batch.map(raw => p.subtract(raw, dark))
    frames = lights.map(light => p.divide(light, flat))
    levels = sky_levels(edit p, frames, @level)
    stars = pairwise(frames, levels, (frame, level) => p.subtract(frame, level))
    shifted = stars.map(image => p.shift(image, 1, 1))
    match @product {
      :sum => sum = added(edit p, sum, shifted)
      :means_and_sum => {
        for level in levels { p.output(level) }
        sum = added(edit p, sum, shifted)
      }
      :sum_and_squares => {
        sum = added(edit p, sum, shifted)
        squares = shifted.map(image => p.multiply(image, image))
        other = added(edit p, other, squares)
      }
      :masked_average => {
        limit = p.constant(1000.0)
        masks = shifted.map(image => p.emit(:binary(:less, image, limit)))
        kept = pairwise(masks, shifted, (keep, image) => p.multiply(keep, image))
        sum = added(edit p, sum, kept)
        other = added(edit p, other, masks)
      }
      :sum_in_pairs => {
        pairs = added_in_pairs(edit p, shifted)
        sum = added(edit p, sum, [pairs])
      }
    }
  }

  total = sum else panic("a stack has an exposure")
  match other {
    none => p.output(total)
    some(count) if @product is :masked_average => p.output(p.divide(total, count))
    some(squares) => for output in [total, squares] { p.output(output) }
  }

  p
}

fn sky_levels(edit p: Program, frames: [Value], level: Level) -> List<Value> {
  var levels = frames.map(frame => p.mean(frame))
  match level {
    :mean => {}
    :clipped_mean => for _ in 0..3 { levels = refined(edit p, frames, levels) }
    :above_average => {
      total = added(edit p, none, levels) else panic("a batch has an exposure")
      average = p.divide(total, p.constant(F32(frames.size)))
      levels = levels.map(mean => p.subtract(mean, average))
    }
  }

  levels
}

// The mean of each frame's pixels that are within three standard deviations of its level.
fn refined(edit p: Program, frames: [Value], levels: [Value]) -> List<Value> {
  three = p.constant(3.0)
  deviations = pairwise(frames, levels, (frame, level) => p.subtract(frame, level))
  distances = deviations.map(deviation => p.emit(:unary(:abs, deviation)))
  squares = deviations.map(deviation => p.multiply(deviation, deviation))
  variances = squares.map(square => p.mean(square))
  sigmas = variances.map(variance => p.emit(:unary(:sqrt, variance)))
  limits = sigmas.map(sigma => p.multiply(sigma, three))
  masks = pairwise(distances, limits, (distance, limit) => p.emit(:binary(:less, distance, limit)))
  kept = pairwise(masks, frames, (keep, frame) => p.multiply(keep, frame))
  sums = kept.map(image => p.sum(image))
  counts = masks.map(keep => p.sum(keep))
  pairwise(sums, counts, (sum, count) => p.divide(sum, count))
}

fn pairwise<E>(
  left: [Value],
  right: [Value],
  combine: fn(Value, Value) -> Value fails E,
) -> List<Value> fails E {
  List.filled_by(left.size, at => combine(left[at], right[at]))
}

// Adds the terms to a sum that may not have been started, first to last.
fn added(edit p: Program, start: Value?, terms: [Value]) -> Value? {
  var sum = start
  for term in terms {
    sum = if sum is some(so_far) { p.add(so_far, term) } else { term }
  }

  sum
}

fn added_in_pairs(edit p: Program, terms: [Value]) -> Value {
  var sums = copy terms
  while sums.size > 1 {
    sums = sums.chunks(2).map(pair => if pair is [a, b] { p.add(a, b) } else { pair[0] })
  }

  sums[0]
}
