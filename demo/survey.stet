// A small sky survey's calibration, written as bytecode.

import fusion { Extent, Program, Shape, Tap, Value, Window }
import random

// Each row of a raw frame ends in pixels that saw no light, and so measure the amplifier's bias.
pub const overscan_columns = 32

// The inputs are a dark frame, a flat field and then each raw exposure. The outputs are the stack
// of the exposures, and a mask of the sources in it.
pub fn program(side: Extent, exposures: Size) -> Program {
  var p = Program()
  (dark, flat) = (p.input(side, side), p.input(side, side))
  flat_level = p.mean(flat)
  response = p.divide(flat, flat_level)

  var stack = p.constant(0.0)
  for _ in 0..exposures {
    raw = p.input(side, side + overscan_columns)
    calibrated = calibrate(edit p, raw, dark, response)
    stack = p.add(stack, p.subtract(calibrated, p.mean(calibrated)))
  }

  sources = detect(edit p, stack)
  p.output(stack)
  p.output(sources)
  p
}

// Takes out the bias, the dark current and the uneven response, and zeroes the saturated pixels.
pub fn calibrate(edit p: Program, raw: Value, dark: Value, response: Value) -> Value {
  shape = p.shape(dark)
  edge = Window { top: 0, left: shape.columns, shape: Shape { ..shape, columns: overscan_columns } }
  bias = p.mean(p.emit(:crop(raw, edge)), :each_row)
  trimmed = p.emit(:crop(raw, Window { top: 0, left: 0, shape }))
  even = p.divide(p.subtract(p.subtract(trimmed, bias), dark), response)
  is_unsaturated = p.emit(:binary(:less, trimmed, p.constant(60_000.0)))
  p.emit(:select(is_unsaturated, even, p.constant(0.0)))
}

// Marks the pixels of the smoothed image that are more than five times its root mean square.
fn detect(edit p: Program, image: Value) -> Value {
  neighbors: List<(i32, i32)> = [(0, 0), (-1, 0), (1, 0), (0, -1), (0, 1)]
  smooth =
    p.emit(:filter(image, neighbors.map(((down, right)) => Tap { down, right, weight: 0.2 })))
  noise = p.emit(:unary(:sqrt, p.mean(p.multiply(smooth, smooth))))
  p.emit(:binary(:less, p.multiply(noise, p.constant(5.0)), smooth))
}

// Makes up inputs for `program`, with one star in the middle.
pub fn inputs(side: Extent, exposures: Size) -> List<List<F32>> {
  var rng = random.new(1)
  dark = List.filled_by(side * side, _ => F32(rng.below(20)))
  flat = List.filled_by(side * side, _ => F32(rng.between(900, 1100)) / 1000.0)
  var frames: List<List<F32>> = [dark, flat]
  for _ in 0..exposures {
    var raw = List<F32>()
    raw.reserve(side * (side + overscan_columns))
    for y in 0..side {
      bias = F32(rng.between(400, 600))
      for x in 0..side {
        star = if y == side / 2 and x == side / 2 { 5000 } else { 0 }
        light = F32(star + rng.between(190, 210))
        raw.push(bias + frames[0][y * side + x] + light * frames[1][y * side + x])
      }

      raw.grow_by(overscan_columns, bias)
    }

    frames.push(raw)
  }

  frames
}
