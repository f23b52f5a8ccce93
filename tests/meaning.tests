// The proofs take src/meaning.stet's word for what code computes. This holds it to what `run` does.

import fusion { Binary, Instruction, Plan, Program, Shape, Span, Tap, Total, Unary, Window }
import random
import ../src/meaning
import ./samples

fn run_as_meant(program: Program, plan: Plan, inputs: [List<F32>]) -> List<List<F32>> {
  spec images = meaning.results(program, inputs, program.instructions.size)
  spec blank = plan.buffers.map(buffer => List.filled(buffer.bytes / 4, F32(7)))
  spec buffers = meaning.after_loops(plan.loops, inputs, blank, plan.loops.size)

  tested claim identical(result, program.outputs.map(output => images[Int(output)].pixels))
  tested claim identical(result, plan.outputs.map(output => buffers[output.buffer]))

  fusion.run(plan, inputs) catch _ { panic("the inputs fit") }
}

test "bytecode and loop code mean what the proofs take them to" (seed: u32) {
  var rng = random.new(seed)
  program = samples.program(edit rng, Shape { rows: 2, columns: 3 }, rng.below(12))
  outputs = run_as_meant(program, fusion.fuse(program), samples.inputs(edit rng, program))
  expect outputs.size == program.outputs.size
}

test "and so does each instruction, on zeros, ties and NaNs" {
  var program = Program()
  (a, b) = (program.input(2, 3), program.input(2, 3))
  instruction: Instruction = match each(0..6) {
    0 => :unary(each(Unary.all), a)
    1 => :binary(each(Binary.all), a, b)
    2 => :select(a, b, program.constant(9.0))
    3 => :total(each(Total.all), each(Span.all), each(a, b))
    4 => :crop(b, Window { top: 1, left: 1, shape: Shape { rows: 1, columns: 2 } })
    else =>
      :filter(b, [Tap { down: 1, right: -1, weight: 0.1 }, Tap { down: -1, right: 2, weight: 3.0 }])
  }

  program.output(program.emit(instruction))
  inputs: List<List<F32>> = [
    [0.0, -2.0, 3.0, -0.0, 7.0, F32.nan()],
    [-0.0, 5.0, 3.0, 4.0, 0.1, 1.0],
  ]
  expect run_as_meant(program, fusion.fuse(program), inputs).size == 1
}
