// A survey's two ways of stacking its exposures.

import fusion { Extent, Program, Tap, Value }
import random
import ../demo/survey { overscan_columns }

pub type Job =
  | clipped_sky    // Subtracts each exposure's clipped mean, and adds it to a running stack.
  | clipped_stack  // Averages each pixel across the exposures, without its outliers.

// The inputs are a dark frame, a flat field and then each raw exposure.
pub fn program(job: Job, side: Extent, exposures: Size) -> Program {
  var p = Program()
  (dark, flat) = (p.input(side, side), p.input(side, side))
  response = p.divide(flat, p.mean(flat))

  var stack = p.constant(0.0), frames = List<Value>()
  for _ in 0..exposures {
    raw = p.input(side, side + overscan_columns)
    frame = survey.calibrate(edit p, raw, dark, response)
    match job {
      :clipped_sky => stack = p.add(stack, p.subtract(frame, sky_level(edit p, frame)))
      :clipped_stack => frames.push(p.subtract(frame, p.mean(frame)))
    }
  }

  match job {
    :clipped_sky => {
      p.output(stack)
      p.output(p.emit(:binary(:less, p.constant(100.0), blur(edit p, stack))))
    }
    :clipped_stack => p.output(clipped_average(edit p, frames))
  }

  p
}

// Three rounds of a mean that's clipped at three standard deviations.
fn sky_level(edit p: Program, frame: Value) -> Value {
  var level = p.mean(frame)
  for _ in 0..3 {
    deviation = p.subtract(frame, level)
    limit = three_sigma(edit p, p.mean(p.multiply(deviation, deviation)))
    is_kept = is_within(edit p, deviation, limit)
    level = p.divide(p.sum(p.multiply(frame, is_kept)), p.sum(is_kept))
  }

  level
}

pub fn blur(edit p: Program, image: Value) -> Value {
  weights: List<(i32, F32)> = [(-2, 0.0625), (-1, 0.25), (0, 0.375), (1, 0.25), (2, 0.0625)]
  across = p.emit(:filter(image, weights.map(((right, weight)) => Tap { down: 0, right, weight })))
  p.emit(:filter(across, weights.map(((down, weight)) => Tap { down, right: 0, weight })))
}

fn clipped_average(edit p: Program, frames: [Value]) -> Value {
  (zero, count) = (p.constant(0.0), p.constant(F32(frames.size)))
  var sum = zero, squares = zero, kept_sum = zero, kept_count = zero
  for frame in frames { sum = p.add(sum, frame) }
  mean = p.divide(sum, count)

  deviations = frames.map(frame => p.subtract(frame, mean))
  for deviation in deviations { squares = p.add(squares, p.multiply(deviation, deviation)) }
  limit = three_sigma(edit p, p.divide(squares, count))

  for at, frame in frames {
    is_kept = is_within(edit p, deviations[at], limit)
    kept_sum = p.add(kept_sum, p.multiply(frame, is_kept))
    kept_count = p.add(kept_count, is_kept)
  }

  p.divide(kept_sum, kept_count)
}

fn three_sigma(edit p: Program, variance: Value) -> Value {
  p.multiply(p.emit(:unary(:sqrt, variance)), p.constant(3.0))
}

fn is_within(edit p: Program, deviation: Value, limit: Value) -> Value {
  p.emit(:binary(:less, p.emit(:unary(:abs, deviation)), limit))
}

// Makes up inputs for either job: a noisy sky, with stars and a few saturated pixels.
pub fn inputs(side: Extent, exposures: Size) -> List<List<F32>> {
  var rng = random.new(1)
  dark = List.filled_by(side * side, _ => F32(rng.float() * 20.0))
  flat = List.filled_by(side * side, _ => F32(0.9 + rng.float() * 0.2))
  var frames: List<List<F32>> = [dark, flat]
  for _ in 0..exposures {
    var raw = List<F32>()
    raw.reserve(side * (side + overscan_columns))
    sky = F32(150.0 + rng.float() * 100.0)
    for y in 0..side {
      bias = F32(rng.between(400, 600))
      for at in y * side..(y + 1) * side {
        star: F32 = if at % 9_973 == 0 { 70_000.0 } else if at % 499 == 0 { 900.0 } else { 0.0 }
        light = sky + star + F32(rng.float() * 30.0)
        raw.push(bias + frames[0][at] + light * frames[1][at])
      }

      for _ in 0..overscan_columns { raw.push(bias + F32(rng.float() * 4.0 - 2.0)) }
    }

    frames.push(raw)
  }

  frames
}

pub fn checksum(pixels: [F32]) -> u32 {
  var hash: u32 = 0
  for pixel in pixels { hash = hash *% 31 +% pixel.bits() }
  hash
}
