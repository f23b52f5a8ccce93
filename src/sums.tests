import random

fn in_order(pixels: [F32]) -> F32 {
  var sum = 0.0
  for pixel in pixels { sum += F64(pixel) }
  F32(sum)
}

// Adds up each part backward.
fn settled(pixels: [F32], part_size: Size) -> F32? {
  settle(pixels.chunks(part_size).map(chunk => {
    var part = Part { count: chunk.size, sum: 0.0, magnitude: 0.0 }
    for pixel in reverse chunk {
      part.sum += F64(pixel)
      part.magnitude += F64(pixel.abs())
    }

    part
  }))
}

test "an ordinary sum is settled" {
  pixels = List.filled_by(1000, at => F32(at).sqrt())
  expect settled(pixels, 100) == in_order(pixels)
}

test "so is one of zeros, or one with an infinity or a NaN" {
  (zero, huge) = (F32(0), F32.infinity())
  expect settled([-zero, -zero], 1).map(sum => sum.bits()) == zero.bits()
  expect settled([1.0, huge, 2.0], 2) == huge
  expect settled([huge, 1.0, -huge], 2) is some(sum) and sum.is_nan()
}

test "one that depends on the order isn't" {
  expect settled([1.0, 1e30, -1e30, 1.0], 4) is none

  // In order, each faint pixel is lost, and the tie rounds down. Together they'd round it up.
  expect settled([F32(16777216.0), 1.0] + List.filled(30, F32(1e-9)), 2) is none
}

test "a sum that's settled is the one in order, even near a tie" (seed: u32) {
  var rng = random.new(seed)
  for _ in 0..50 {
    var pixels: List<F32> = [16777216.0, F32(rng.below(4))]
    scale = rng.between(-34, -24)
    for _ in 0..rng.below(40) { pixels.push(F32(rng.float() - 0.3).ldexp(scale)) }
    if rng.chance(0.5) { rng.shuffle(edit pixels) }
    if settled(pixels, rng.between(1, 20)) is some(sum) { expect sum == in_order(pixels) }
  }
}
