import random

fn in_order(pixels: [F32]) -> F32 {
  var sum = 0.0
  for pixel in pixels { sum += F64(pixel) }
  F32(sum)
}

fn part_of(pixels: [F32]) -> Part {
  var part = Part { count: pixels.size, sum: 0.0, magnitude: 0.0 }
  for pixel in pixels {
    part.sum += F64(pixel)
    part.magnitude += F64(pixel.abs())
  }

  part
}

// Adds up each part backward.
fn settled(pixels: [F32], part_size: Size) -> F32? {
  settle(pixels.chunks(part_size).map(chunk => part_of(chunk.reversed())))
}

test "an ordinary sum is settled" {
  pixels = List.filled_by(1000, at => F32(at).sqrt())
  expect settled(pixels, 100) == in_order(pixels)
}

test "so is one of zeros, or one with an infinity or a NaN" {
  (zero, huge) = (F32(0), F32.infinity())
  expect settled([-zero, -zero], 1).map(sum => sum.bits()) == zero.bits()
  expect settled([1.0, huge, 2.0], 2) == huge
  expect settled([huge, 1.0, -huge], 2) is some(sum) and sum.is_nan()
}

test "one that depends on the order isn't" {
  expect settled([1.0, 1e30, -1e30, 1.0], 4) is none

  // In order, each faint pixel is lost, and the tie rounds down. Together they'd round it up.
  expect settled([F32(16777216.0), 1.0] + List.filled(30, F32(1e-9)), 2) is none
}

test "a sum that's settled is the one in order, even near a tie" (seed: u32) {
  var rng = random.new(seed)
  for _ in 0..50 {
    var pixels: List<F32> = [16777216.0, F32(rng.below(4))]
    scale = rng.between(-34, -24)
    for _ in 0..rng.below(40) { pixels.push(F32(rng.float() - 0.3).ldexp(scale)) }
    if rng.chance(0.5) { rng.shuffle(edit pixels) }
    if settled(pixels, rng.between(1, 20)) is some(sum) { expect sum == in_order(pixels) }
  }
}

// The gap between F64s just above 2^24, where F32s are 2 apart.
const gap = F32(1).ldexp(-28)

// Moves a sum across the tie at 2^24 + 1, or its negative, a gap at a time. Random errors mostly
// cancel, so only faint pixels that all round the same way can show that the bound is wide enough.
fn cross_tie(sign: F32, faint: [F32], parts_after: fn([F32]) -> List<Part>) {
  var answers = List<F32>()
  for offset in -4 * faint.size..4 * faint.size {
    bright = [F32(16777216), 1.0, F32(offset) * gap].map(pixel => sign * pixel)
    sum = settle(parts_after(bright)) else continue
    expect sum == in_order(bright + faint)
    answers.push_unique(sign * sum)
  }

  expect answers == [16777216.0, 16777218.0]
}

test "the bound allows for adding in order being off by half a gap at every pixel" {
  faint = List.filled(100, each(F32(0.499), 0.501, -0.499, -0.501) * gap)
  cross_tie(each(F32(1), -1.0), faint, bright => [part_of(bright), part_of(faint)])
}

test "and for a part's own sum being off in the other direction" {
  // A tie rounds to an even number of gaps. So these add 2 gaps in one order, and 4 in the other.
  down = List.filled_by(150, at => [F32(1), 1.5, 0.5][at % 3] * gap)
  up = List.filled_by(150, at => [F32(1), 0.5, 1.5][at % 3] * gap)
  sign = each(F32(1), -1.0)
  cross_tie(sign, down, bright => [part_of(bright + up)])
  cross_tie(sign, up, bright => [part_of(bright + down)])
}

test "and for rounding once more as each part is added" {
  // In order, each half of a gap is lost. Three of them together round up to two gaps.
  faint = List.filled(150, gap / 2.0)
  parts = faint.chunks(3).map(three => part_of(three))
  cross_tie(each(F32(1), -1.0), faint, bright => [part_of(bright)] + parts)
}

test "the bound is as wide for a negative sum as for a positive one" {
  for offset in 0..400 {
    sums = [16777216.0, 16777218.0 + F64(offset) * F64(gap)]
    parts = sums.map(sum => Part { count: 100, sum, magnitude: sum })
    expect settle(parts.map(part => Part { ..part, sum: -part.sum }))
      == settle(parts).map(sum => -sum)
  }
}

test "the bound allows for a magnitude that's short of a power of two" {
  pixels =
    [F32(16777216), 1.0, -110.0 * gap] + List.filled_by(150, at => [F32(1), 1.5, 0.5][at % 3] * gap)
  expect in_order(pixels) == 16777216.0

  // This is their sum with the last two of each three swapped.
  sum = 16777217.0 + 90.0 * F64(gap)
  expect settle([Part { count: 153, sum, magnitude: 16777215.0 }]) is none
}

test "and for any that's a few millionths short, wherever the sum is near a tie" {
  down = List.filled_by(150, at => [F32(1), 1.5, 0.5][at % 3] * gap)
  up = List.filled_by(150, at => [F32(1), 0.5, 1.5][at % 3] * gap)
  (sign, shortfall) = (each(F32(1), -1.0), each(1e-7, 1e-6, 5e-6))
  (faint, reordered) = each((down, up), (up, down))
  cross_tie(sign, faint, bright => {
    part = part_of(bright + reordered)
    [Part { ..part, magnitude: part.magnitude * (1.0 - shortfall) }]
  })
}
