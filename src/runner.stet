// Runs a plan's loop code in the plan's buffers.

import ./bytecode { Shape, bytes_per_pixel }
import ./kernel
import ./loop_code { Loop, Place }
import ./machine
import ./plan { Plan }

pub type BadInputs =
  | wrong_count(Size, Size)        // How many are needed, and how many were given.
  | wrong_size(Size, Shape, Size)  // Which input, its shape, and how many pixels were given.

pub BadInputs is Shown {
  fn text(self) -> Text {
    match self {
      :wrong_count(needed, given) =>
        "the plan takes {needed.with_noun("input", "inputs")}, not {given}"
      :wrong_size(index, shape, given) => "input {index} is {shape}, but has {given} pixels"
    }
  }
}

pub fn run(plan: Plan, inputs: [List<F32>]) -> List<List<F32>> fails BadInputs {
  if inputs.size != plan.inputs.size { fail :wrong_count(plan.inputs.size, inputs.size) }
  for index, shape in plan.inputs {
    if inputs[index].size != shape.pixels() { fail :wrong_size(index, shape, inputs[index].size) }
  }

  (allocations, releases) = (plan.allocations(), plan.releases())
  var memory = Memory { inputs, buffers: List.filled(plan.buffers.size, List<F32>()) }
  for index, code in plan.loops {
    for buffer in allocations[index] {
      memory.buffers[buffer] = List.filled(plan.buffers[buffer].bytes / bytes_per_pixel, F32(0))
    }

    run_loop(code, edit memory)
    for buffer in releases[index] { memory.buffers[buffer] = [] }
  }

  plan.outputs.map(output => replace(edit memory.buffers[output.buffer], []))
}

type Memory { inputs: [List<F32>], buffers: List<List<F32>> }

fn Memory.pixels(self, place: Place) -> [F32] {
  match place {
    :input(index) => @inputs[index]
    :buffer(index) => @buffers[index]
    :constant(_) => panic("a kernel holds its constants")
  }
}

fn Memory.number_in(self, place: Place) -> F32 {
  if place is :constant(number) { number } else { @pixels(place)[0] }
}

fn run_loop(code: Loop, edit memory: Memory) {
  compiled = kernel.compile(code, place => memory.number_in(place))
  var targets = compiled.targets.map(buffer => memory.buffers[buffer].take())
  sources = compiled.sources.map(source => memory.pixels(source.place))
  totals = machine.run(compiled, sources, edit targets)
  for at, buffer in compiled.targets { memory.buffers[buffer] = targets[at].take() }
  for at, tally in compiled.tallies {
    if tally.target is none { memory.buffers[tally.buffer][0] = F32(totals[at]) }
  }
}
