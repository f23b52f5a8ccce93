import ../tests/model

const side = 32

test "the fused survey finds the star, and the four pixels that it's smoothed into" {
  (steps, frames) = (program(side, 3), inputs(side, 3))
  results = fusion.run(fusion.fuse(steps), frames)
  expect model.bits(results) == model.bits(model.outputs(steps, frames))
  expect results[1].count(pixel => pixel == 1.0) == 5 and results[1][16 * side + 16] == 1.0
}

test "it needs three full-size buffers, however many exposures there are" {
  plan = fusion.fuse(program(1024, each(3, 4, 50)))
  expect plan.buffers.count(buffer => buffer.bytes == 1024 * 1024 * 4) == 3
}
