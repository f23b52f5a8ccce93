// Runs a plan's loop code in the plan's buffers.

import ./bands { BandSize }
import ./buffers { Buffer }
import ./bytecode { Shape, Total, bytes_per_pixel }
import ./kernel { Kernel }
import ./loop_code { Loop, Place, Statement }
import ./machine { Subtotal }
import ./passes
import ./plan { Plan }
import ./sums

pub type BadInputs =
  | wrong_count(Size, Size)        // How many are needed, and how many were given.
  | wrong_size(Size, Shape, Size)  // Which input, its shape, and how many pixels were given.

pub BadInputs is Shown {
  fn text(self) -> Text {
    match self {
      :wrong_count(needed, given) =>
        "the plan takes {needed.with_noun("input", "inputs")}, not {given}"
      :wrong_size(index, shape, given) => "input {index} is {shape}, but has {given} pixels"
    }
  }
}

// A loop is cut into bands of `band_size` pixels or more. That never changes a result.
pub fn run(plan: Plan, inputs: [List<F32>], band_size: BandSize = 1 << 14) -> List<List<F32>>
    fails BadInputs {
  claim succeeds
    == (inputs.map(input => Int(input.size)) == plan.inputs.map(shape => shape.pixels()))

  // The buffers never hold more pixels than the reported peak allows.
  claim before Runner.run_loop(runner, _) {
    runner.buffers.sum(pixels => pixels.size * bytes_per_pixel) <= plan.after.peak_bytes
  }

  if inputs.size != plan.inputs.size { fail :wrong_count(plan.inputs.size, inputs.size) }
  for index, shape in plan.inputs {
    if inputs[index].size != shape.pixels() { fail :wrong_size(index, shape, inputs[index].size) }
  }

  (allocations, releases) = (plan.allocations(), plan.releases())
  var runner = Runner { inputs, buffers: List.filled(plan.buffers.size, List<F32>()), band_size }
  for index, code in plan.loops {
    invariant every at, buffer in plan.buffers {
      fits(
        runner.buffers[at],
        buffer,
        buffer.first_loop < index and min(index, plan.loops.size - 1) <= buffer.last_loop,
      )
    }

    for buffer in allocations[index] {
      runner.buffers[buffer] = List.filled(plan.buffers[buffer].bytes / bytes_per_pixel, F32(0))
    }

    proof within_peak(runner.buffers, plan.buffers, index)
    runner.run_loop(code)
    for done, buffer in releases[index] {
      invariant holds_just(runner.buffers, plan.buffers, index)
      invariant every freed in releases[index][..done] { runner.buffers[freed].is_empty() }

      runner.buffers[buffer] = []
    }
  }

  plan.outputs.map(output => replace(edit runner.buffers[output.buffer], []))
}

spec fn fits(pixels: [F32], buffer: Buffer, is_allocated: Bool) -> Bool {
  pixels.size * bytes_per_pixel <= if is_allocated { buffer.bytes } else { 0 }
}

// Whether the only pixels held are in the buffers that the plan has during loop `index`.
spec fn holds_just(held: [List<F32>], planned: [Buffer], index: Int) -> Bool {
  held.size == planned.size and every at, buffer in planned {
    fits(held[at], buffer, buffer.first_loop <= index <= buffer.last_loop)
  }
}

proof fn within_peak(held: [List<F32>], planned: [Buffer], index: Int) {
  require holds_just(held, planned, index)
  claim held.sum(pixels => pixels.size * bytes_per_pixel) <= buffers.held_during(planned, index)

  if held.size > 0 {
    within_peak(held[..held.size - 1], planned[..held.size - 1], index)
  }
}

spec fn has_not_grown(now: [List<F32>], before: [List<F32>]) -> Bool {
  now.size == before.size and every at in 0..now.size { now[at].size <= before[at].size }
}

type Runner { inputs: [List<F32>], buffers: List<List<F32>>, band_size: BandSize }
  claim every method { has_not_grown(@buffers, old @buffers) }

fn Runner.pixels(self, place: Place) -> [F32] {
  match place {
    :input(index) => @inputs[index]
    :buffer(index) => @buffers[index]
    :constant(_) => panic("a kernel holds its constants")
  }
}

fn Runner.number_in(self, place: Place) -> F32 {
  if place is :constant(number) { number } else { @pixels(place)[0] }
}

fn Runner.compile(self, code: Loop, is_wanted: fn(Statement) -> Bool) -> Kernel {
  kernel.compile(code, is_wanted, place => @number_in(place))
}

fn Runner.run_loop(edit self, code: Loop) {
  // Below a sixteenth of a band, setting a pass up takes about as long as running it.
  most_passes = code.shape.pixels() / @band_size.ceil_div(16)
  if most_passes == 0 {
    @run_in_order(@compile(code, _ => true))
  } else {
    for pass in passes.split(code, place => @number_in(place), most_passes) {
      @run_in_bands(code, pass)
    }
  }
}

fn Runner.run_in_order(edit self, take compiled: Kernel) {
  ordered = compiled.in_order()
  subtotals = @run_bands(ordered, ordered.shape.pixels())[0]
  for at, tally in ordered.tallies {
    if tally.target is none { @buffers[tally.buffer][0] = F32(subtotals[at].in_order) }
  }
}

fn Runner.run_in_bands(edit self, code: Loop, compiled: Kernel) {
  by_band = @run_bands(compiled, bands.size_for(compiled, @band_size))

  var unsettled = Set<Size>()
  for at, tally in compiled.tallies {
    if tally.target is not none { continue }
    if combine(tally.total, by_band.map(subtotals => subtotals[at])) is some(total) {
      @buffers[tally.buffer][0] = total
    } else {
      unsettled.add(tally.buffer)
    }
  }

  if not unsettled.is_empty() {
    @run_in_order(@compile(code, statement => {
      statement is :total(buffer, _, _, _) and unsettled.has(buffer)
    }))
  }
}

fn combine(total: Total, subtotals: [Subtotal]) -> F32? {
  if total is :sum { return sums.settle(subtotals.map(band => band.estimate)) }
  var best = subtotals[0].in_order
  for band in subtotals {
    best = if total is :min { min(best, band.in_order) } else { max(best, band.in_order) }
  }

  F32(best)
}

// Returns each band's subtotals.
fn Runner.run_bands(edit self, compiled: Kernel, band_size: BandSize) -> List<List<Subtotal>> {
  proved require bands.has_few_subtotals(compiled, band_size)

  var targets = compiled.targets.map(target => @buffers[target.buffer].take())
  sources = compiled.sources.map(source => @pixels(source.place))
  subtotals = bands.run(compiled, band_size, sources, edit targets)
  for at, target in compiled.targets { @buffers[target.buffer] = targets[at].take() }
  subtotals
}
