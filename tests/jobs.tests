// Random stacking jobs, written one exposure at a time.

import fusion { Binary, Program, Shape, Value, Window }
import random { Rng }

// What's done to each exposure, after the dark and the flat.
pub type Treatment = center | center_rows | clip | shift | sharpen | smooth | scale_by_own_map

// What a stack takes from each exposure. An exposure's weight comes from the flat alone.
type Term = image | square | mask | masked | resampled | weight | weighted | mean

type Exposures = every_one | odd | early | late

data Stack {
  term: Term,
  exposures: Exposures,
  operator: Binary,
  is_term_first: Bool,
  so_far: Value?,
}

// Some exposures may get an extra treatment, and each may have a statistic as an output.
pub fn program(edit rng: Rng, shape: Shape, count: Size) -> Program {
  var p = Program()
  darks = List.filled_by(pick(edit rng, [1, 1, 3]), _ => normalized(edit rng, edit p, shape))
  flat = normalized(edit rng, edit p, shape)
  mosaic = p.emit(:input(Shape { ..shape, rows: shape.rows * count }))
  (is_cropped, is_dark_scaled) = (rng.chance(0.2), rng.chance(0.3))
  treatments = List.filled_by(rng.below(4), _ => pick(edit rng, Treatment.all))
  extra = if rng.chance(0.3) { some(pick(edit rng, Treatment.all)) } else { none }
  statistic = if rng.chance(0.4) { some(pick(edit rng, Term.all)) } else { none }
  var stacks = List.filled_by(rng.between(1, 4), _ => Stack {
    term: pick(edit rng, Term.all),
    exposures: if rng.chance(0.8) { :every_one } else { pick(edit rng, Exposures.all) },
    operator: pick(edit rng, [Binary.add, :add, :max]),
    is_term_first: rng.chance(0.3),
    so_far: if rng.chance(0.3) { p.constant(0.0) } else { none },
  })

  var outputs = List<Value>()
  for index in 0..count {
    window = Window { top: index * shape.rows, left: 0, shape }
    raw = p.emit(if is_cropped { :crop(mosaic, window) } else { :input(shape) })
    var dark = darks[index % darks.size]
    if is_dark_scaled { dark = p.multiply(dark, p.constant(F32(index))) }
    var image = p.divide(p.subtract(raw, dark), flat)
    for treatment in treatments { image = treated(edit p, image, treatment) }
    if extra is some(treatment) and rng.chance(0.3) { image = treated(edit p, image, treatment) }

    var exposure = Exposure { image, flat }
    if statistic is some(term) { outputs.push(p.mean(exposure.term(edit p, term))) }
    for edit stack in stacks {
      if stack.exposures.have(index, count) { stack.add(edit p, exposure.term(edit p, stack.term)) }
    }
  }

  var results = stacks.filter_map(stack => stack.so_far)
  while results.pop() is some(result) {
    if rng.chance(0.3) and results.pop() is some(other) {
      results.push(p.emit(:binary(pick(edit rng, [Binary.add, :divide]), result, other)))
    } else {
      outputs.push(if rng.chance(0.2) { treated(edit p, result, :center) } else { result })
    }
  }

  rng.shuffle(edit outputs)
  for output in outputs { p.output(output) }
  p
}

fn Exposures.have(self, index: Int, count: Int) -> Bool {
  match self {
    :every_one => true
    :odd => index % 2 == 1
    :early => 3 * index < 2 * count
    :late => 3 * index > count
  }
}

fn Stack.add(edit self, edit p: Program, term: Value) {
  @so_far = match @so_far {
    none => term
    some(sum) if @is_term_first => p.emit(:binary(@operator, term, sum))
    some(sum) => p.emit(:binary(@operator, sum, term))
  }
}

// An input, or one that's been divided by its mean.
pub fn normalized(edit rng: Rng, edit p: Program, shape: Shape) -> Value {
  image = p.emit(:input(shape))
  if rng.chance(0.5) { image } else { p.divide(image, p.mean(image)) }
}

pub fn treated(edit p: Program, image: Value, treatment: Treatment) -> Value {
  match treatment {
    :center => p.subtract(image, p.mean(image))
    :center_rows => p.subtract(image, p.mean(image, :each_row))
    :clip => {
      keep = p.emit(:binary(:less, image, p.mean(image)))
      p.subtract(image, p.divide(p.sum(p.multiply(keep, image)), p.sum(keep)))
    }
    :shift => p.shift(image, 1, 1)
    :sharpen => p.subtract(image, p.shift(image, 0, 1))
    :smooth => {
      var sum = image
      for right in 1..=3 { sum = p.add(sum, p.shift(image, 0, i32(right))) }
      sum
    }
    :scale_by_own_map => p.multiply(image, p.emit(:input(p.shape(image))))
  }
}

// Each of its terms is computed once, when a stack first takes it.
type Exposure { image: Value, flat: Value, terms: Map<Term, Value> = Map() }

fn Exposure.term(edit self, edit p: Program, term: Term) -> Value {
  decreases Int(term)

  if @terms.get(term) is some(value) { return value }
  value = match term {
    :image => @image
    :square => p.multiply(@image, @image)
    :mask => p.emit(:binary(:less, @image, p.constant(1000.0)))
    :masked => p.multiply(@term(edit p, :mask), @image)
    :resampled => treated(edit p, p.shift(@image, 0, 1), :center)
    :weight => treated(edit p, p.shift(@flat, 1, 0), :center)
    :weighted => p.multiply(@term(edit p, :weight), @image)
    :mean => p.mean(@image)
  }

  @terms[term] = value
  value
}

pub fn pick<T: Copy>(edit rng: Rng, choices: [T]) -> T { choices[rng.below(choices.size)] }
