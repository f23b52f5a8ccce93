// Jobs that are put together from helpers, and so ask for the same thing many times.

import fusion { Extent, Program, Value }
import ./revisiting { Sum, levelled_sum }
import ./stacking { blur }

pub type Recipe =
  | plain         // Adds up the calibrated exposures.
  | levelled      // First scales each one to the average of their means.
  | recalibrated  // The same, but calibrates each one again instead of holding it.

// The inputs are a dark frame, a flat field and then each exposure.
pub fn program(recipe: Recipe, side: Extent, exposures: Size) -> Program {
  var p = Program()
  (dark, flat) = (p.input(side, side), p.input(side, side))
  raws = List.filled_by(exposures, _ => p.input(side, side))

  var frames = List<Value>(), means = List<Value>(), sum = Sum {}
  for raw in raws {
    frame = calibrate(edit p, raw, dark, flat)
    if recipe is :plain {
      sum.add(edit p, frame)
    } else {
      mean = p.mean(frame)
      sum.add(edit p, mean)
      frames.push(frame)
      means.push(mean)
    }
  }

  match recipe {
    :plain => p.output(sum.total())
    :levelled => p.output(levelled_sum(edit p, frames, means, sum.average(edit p)))
    :recalibrated => {
      level = sum.average(edit p)
      var stack = Sum {}
      for at, raw in raws {
        frame = calibrate(edit p, raw, dark, flat)
        stack.add(edit p, p.multiply(frame, p.divide(level, means[at])))
      }

      p.output(stack.total())
    }
  }

  p
}

// Works out the same gain each time that it's called.
fn calibrate(edit p: Program, raw: Value, dark: Value, flat: Value) -> Value {
  smooth = blur(edit p, flat)
  gain = p.divide(smooth, p.mean(smooth))
  p.divide(p.subtract(raw, dark), gain)
}
