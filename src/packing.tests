import random
import ../bench/revisiting { Survey }
import ../tests/audit { audit }
import ../tests/model
import ../tests/samples
import ./bytecode { Shape }
import ./cost { Cost }
import ./plan as plans
import ./roles
import ./runner
import ./schedule { needed_steps }

const endless = Int.max_value()

fn packed(program: Program, most_work: Int, room: Room, patience: Int = endless) -> Packed? {
  steps = needed_steps(program)
  parts = try pieces.cut(program, steps, roles.assign(program, steps, most_work), patience)
  pack(program, parts, room, patience)
}

test "whatever the room, the loops give the program's pixels at the forecast cost" (seed: u32) {
  var rng = random.new(seed)
  for (rows, columns) in [(3, 4), (5, 1), (1, 1)] {
    program = samples.program(edit rng, Shape { rows, columns }, rng.below(120))
    room = Room { bytes: rng.below(300), batch_bytes: rng.below(300) }
    loops = packed(program, 1 << rng.below(9), room)?.loops else panic("it has patience")

    before = Cost { loops: needed_steps(program).size, traffic_bytes: endless, peak_bytes: endless }
    plan = plans.with_repeats(program, loops, before)
    expect audit(plan) == plan.after and forecast.cost_of(program, loops) == plan.after

    inputs = samples.inputs(edit rng, program)
    expect model.bits(runner.run(plan, inputs)) == model.bits(model.outputs(program, inputs))
  }
}

const image = 4096 * 4096 * 4

fn clipped_stack() -> Program {
  Survey { work: :aligned_clipped, exposures: 40 }.by_exposure()
}

// Takes the room in images, and returns the peak and the traffic.
fn images_needed(room: Int, batch: Int) -> (Int, Int)? {
  result = try packed(clipped_stack(), 16, Room { bytes: room * image, batch_bytes: batch * image })
  after = try forecast.cost_of(clipped_stack(), result.loops)
  (after.peak_bytes / image, after.traffic_bytes / image)
}

test images_needed {
  0, 0   => (5, 1_370)
  4, 4   => (8, 567)
  20, 4  => (23, 431)
  40, 40 => (42, 250)
}

expect packed(clipped_stack(), 16, Room { bytes: 0, batch_bytes: 0 }, patience: each(100, 2_000))
  is none
