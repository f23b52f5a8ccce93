// Jobs that come back to each exposure after something that needs them all.

import fusion { Extent, Program, Value }
import ./shuffling

pub type Work =
  | levelled         // Scales each exposure to the average of their means, and adds them up.
  | aligned_clipped  // Shifts each exposure, and averages each pixel without its outliers.
  | opposite_orders  // Adds up the shifted exposures, and their squares from last to first.

pub data Survey { work: Work, exposures: Size, rows: Extent = 4096, columns: Extent = 4096 }

// The inputs are a dark frame, a flat field and then each exposure.
pub fn Survey.by_exposure(self) -> Program {
  var p = Program()
  (dark, flat) = (p.input(@rows, @columns), p.input(@rows, @columns))
  raws = List.filled_by(@exposures, _ => p.input(@rows, @columns))

  var images = List<Value>(), means = List<Value>(), sum = Sum {}
  for raw in raws {
    frame = p.divide(p.subtract(raw, dark), flat)
    mean = p.mean(frame)
    image = if @work is :levelled { frame } else { p.shift(p.subtract(frame, mean), 1, 1) }
    sum.add(edit p, if @work is :levelled { mean } else { image })
    images.push(image)
    means.push(mean)
  }

  match @work {
    :levelled => p.output(levelled_sum(edit p, images, means, sum.average(edit p)))
    :aligned_clipped => p.output(clipped_average(edit p, images, sum.average(edit p)))
    :opposite_orders => {
      var squares = Sum {}
      for image in reverse images { squares.add(edit p, p.multiply(image, image)) }
      for output in [sum, squares] { p.output(output.total()) }
    }
  }

  p
}

// Each step comes as soon as its operands allow, so all the exposures go through it together.
pub fn Survey.by_stage(self) -> Program { shuffling.with_waits(@by_exposure(), () => 1.0) }

pub fn levelled_sum(edit p: Program, images: [Value], means: [Value], level: Value) -> Value {
  var sum = Sum {}
  for at, image in images {
    sum.add(edit p, p.multiply(image, p.divide(level, means[at])))
  }

  sum.total()
}

fn clipped_average(edit p: Program, images: [Value], average: Value) -> Value {
  var deviations = List<Value>(), squares = Sum {}
  for image in images {
    deviation = p.subtract(image, average)
    deviations.push(deviation)
    squares.add(edit p, p.multiply(deviation, deviation))
  }

  spread = p.emit(:unary(:sqrt, squares.average(edit p)))
  limit = p.multiply(spread, p.constant(3.0))
  var kept = Sum {}, count = Sum {}
  for at, image in images {
    keep = p.emit(:binary(:less, p.emit(:unary(:abs, deviations[at])), limit))
    kept.add(edit p, p.multiply(keep, image))
    count.add(edit p, keep)
  }

  p.divide(kept.total(), count.total())
}

// Shifts one image again and again, and adds up the results from last to first.
pub fn shifts_in_reverse(side: Extent, count: Size) -> Program {
  var p = Program()
  var image = p.input(side, side), images = List<Value>(), sum = Sum {}
  for _ in 0..count {
    image = p.shift(image, 1, 1)
    images.push(image)
  }

  for shifted in reverse images { sum.add(edit p, shifted) }
  p.output(sum.total())
  p
}

// Adds up its terms in the order that they're given.
pub data Sum { so_far: Value? = none, terms: Size = 0 }

pub fn Sum.add(edit self, edit p: Program, term: Value) {
  @so_far = if @so_far is some(sum) { p.add(sum, term) } else { term }
  @terms += 1
}

pub fn Sum.total(self) -> Value { @so_far else panic("a sum has a term") }

pub fn Sum.average(self, edit p: Program) -> Value { p.divide(@total(), p.constant(F32(@terms))) }
