// Runs a clipped stack of full-size exposures within a limit, and measures the memory that it
// takes.
//
// A process's peak never falls, so these inputs would hide what test/memory.stet measures.

import fusion
import random
import unix { Process }
import ../bench/revisiting { Survey }

const image_bytes = 4096 * 4096 * 4
const allowance = 20_000_000

fn process_peak() -> Int {
  :ok(_, _, bytes) = Process.resource_usage() else panic("a process can read its own usage")
  bytes
}

fn main() {
  program = Survey { work: :aligned_clipped, exposures: 16 }.by_stage()
  plan = fusion.fuse_within(program, 8 * image_bytes)

  var rng = random.new(1)
  inputs = plan.inputs.map(shape => List.filled_by(shape.pixels(), _ => F32(rng.float() + 0.5)))
  at_rest = process_peak()
  outputs = fusion.run(plan, inputs)
  (used, reported) = (process_peak() - at_rest, plan.after.peak_bytes)
  if (used - reported).abs() > allowance {
    panic("a plan with a peak of {reported} bytes took {used}")
  }

  expected = fusion.run(fusion.fuse(program), inputs)
  if outputs[0].map(pixel => pixel.bits()) != expected[0].map(pixel => pixel.bits()) {
    panic("repeats changed the stack")
  }
}
