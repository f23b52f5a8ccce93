import ../tests/model

test "each job gives the pixels that its bytecode describes" {
  (steps, frames) = (program(each(Job.all), 24, 4), inputs(24, 4))
  results = fusion.run(fusion.fuse(steps), frames)
  expect model.bits(results) == model.bits(model.outputs(steps, frames))
}

fn steps_per_exposure(job: Job) -> Int {
  fusion.fuse(program(job, 24, 4)).before.loops - fusion.fuse(program(job, 24, 3)).before.loops
}

test steps_per_exposure {
  :clipped_sky   => 49
  :clipped_stack => 21
}
