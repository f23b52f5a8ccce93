import fusion { Program }
import random

// Returns what a band reports for the sum of a row, or of the mask of its positive pixels.
fn estimate(pixels: [F32], band: Band, is_mask: Bool) -> Part {
  var program = Program()
  var image = program.input(1, pixels.size)
  if is_mask {
    image = program.emit(:binary(:less, program.constant(0.0), image))
  }

  program.output(program.sum(image))
  compiled = kernel.compile(fusion.fuse(program).loops[0], _ => true, _ => 0.0)
  run(compiled, band, [pixels], (_, _) => panic("a sum has no target"))[0].estimate
}

// The bound in sums.stet rests on all three. These pixels add up exactly in any order.
test "a band's estimate has its count, its sum and the sum of its absolute values" (seed: u32) {
  var rng = random.new(seed)
  for size in [1, 15, 16, 17, 127, 128, 256, 257, rng.between(1, 800)] {
    start = rng.below(20)
    pixels = List.filled_by(start + size + 5, _ => F32(rng.between(-99, 99)))
    (band, inside) = (Band { start, end: start + size }, pixels[start..][..size])
    (sum, magnitude) = (inside.sum(pixel => F64(pixel)), inside.sum(pixel => F64(pixel.abs())))
    expect estimate(pixels, band, is_mask: false) == Part { count: size, sum, magnitude }

    ones = F64(inside.count(pixel => pixel > 0.0))
    expect estimate(pixels, band, is_mask: true) == Part { count: size, sum: ones, magnitude: ones }
  }
}
