// Random jobs that go over their exposures several times.

import fusion { Program, Shape, Value }
import random { Rng }
import ../bench/revisiting { Sum }
import ./jobs { Treatment, normalized, pick, treated }

// What a round does to each image, with something that needs them all.
type Round = level | subtract_average | clip | divide_by_brightest

// An output that needs all of the finished images, or one for each.
type Product = sum | squares | reversed | masked_average | means | differences | running_mean

// The same seed gives the same work for any number of exposures.
pub fn program(edit rng: Rng, shape: Shape, count: Size) -> Program {
  var p = Program()
  dark = normalized(edit rng, edit p, shape)
  flat = normalized(edit rng, edit p, shape)
  var images = List.filled_by(count, _ => p.divide(p.subtract(p.emit(:input(shape)), dark), flat))
  for _ in 0..rng.below(3) {
    treatment = pick(edit rng, Treatment.all)
    images = images.map(image => treated(edit p, image, treatment))
  }

  for _ in 0..rng.between(1, 3) {
    images = after_round(edit p, images, pick(edit rng, Round.all))
  }

  for _ in 0..rng.between(1, 3) { add_output(edit p, images, pick(edit rng, Product.all)) }
  p
}

fn after_round(edit p: Program, images: [Value], round: Round) -> List<Value> {
  match round {
    :level => {
      means = images.map(image => p.mean(image))
      level = average_of(edit p, means)
      List.filled_by(images.size, at => p.multiply(images[at], p.divide(level, means[at])))
    }
    :subtract_average => {
      average = average_of(edit p, images)
      images.map(image => p.subtract(image, average))
    }
    :clip => {
      average = average_of(edit p, images)
      squares = images.map(image => p.subtract(image, average)).map(off => p.multiply(off, off))
      variance = average_of(edit p, squares)
      List.filled_by(images.size, at => {
        p.emit(:select(p.emit(:binary(:less, squares[at], variance)), images[at], average))
      })
    }
    :divide_by_brightest => {
      var top = images[0]
      for image in images[1..] { top = p.emit(:binary(:max, image, top)) }
      images.map(image => p.divide(image, top))
    }
  }
}

fn add_output(edit p: Program, images: [Value], product: Product) {
  match product {
    :sum => p.output(average_of(edit p, images))
    :reversed => p.output(average_of(edit p, images.reversed()))
    :squares => {
      squares = images.map(image => p.multiply(image, image))
      p.output(average_of(edit p, squares))
    }
    :masked_average => {
      masks = images.map(image => p.emit(:binary(:less, image, p.constant(1000.0))))
      kept = List.filled_by(images.size, at => p.multiply(masks[at], images[at]))
      sum = average_of(edit p, kept)
      p.output(p.divide(sum, average_of(edit p, masks)))
    }
    :means => for image in images { p.output(p.mean(image)) }
    :differences => {
      changes = List.filled_by(images.size - 1, at => p.subtract(images[at + 1], images[at]))
      p.output(average_of(edit p, changes))
    }
    :running_mean => {
      var mean = images[0]
      for at in 1..images.size {
        mean = p.add(mean, p.divide(p.subtract(images[at], mean), p.constant(F32(at + 1))))
      }

      p.output(mean)
    }
  }
}

fn average_of(edit p: Program, terms: [Value]) -> Value {
  var sum = Sum {}
  for term in terms { sum.add(edit p, term) }
  sum.average(edit p)
}
