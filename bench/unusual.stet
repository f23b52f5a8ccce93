// Times inputs that are nothing like the stacking jobs: tiny ones, odd shapes and awkward totals.

import fusion { Extent, Program, Span, Total }
import random
import ./stacking { Job }

// Prints the results to standard output and the times to the log, so that builds can be compared.
fn time(label: Str, program: Program, repeats: Size) {
  var rng = random.new(1)
  inputs = program.inputs.map(input => {
    List.filled_by(program.shape(input).pixels(), _ => F32(rng.float() + 0.5))
  })

  start = Clock.monotonic()
  var plan = fusion.fuse(program)
  for _ in 1..repeats { plan = fusion.fuse(program) }
  planned = Clock.monotonic()
  var outputs = fusion.run(plan, inputs)
  for _ in 1..repeats { outputs = fusion.run(plan, inputs) }
  (planning, running) = (planned - start, Clock.monotonic() - planned)

  Log.line("{label}, {repeats} times: planned in {planning.ms()} ms, ran in {running.ms()} ms")
  Console.print("{label}: {plan.after}, pixels {outputs.map(output => stacking.checksum(output))}")
}

// Subtracts a total from an image, and takes the same total of what's left.
fn centered(rows: Extent, columns: Extent, total: Total, span: Span) -> Program {
  var p = Program()
  even = p.divide(p.input(rows, columns), p.input(1, columns))
  level = if total is :sum { p.mean(even, span) } else { p.emit(:total(total, span, even)) }
  rest = p.subtract(even, level)
  p.output(rest)
  p.output(p.emit(:total(total, span, rest)))
  p
}

// Many results that all need the same long calculation.
fn shared_work(side: Extent) -> Program {
  var p = Program()
  raw = p.input(side, side)
  var common = raw
  for _ in 0..40 { common = p.add(p.multiply(common, p.constant(0.5)), raw) }
  for at in 1..=12 { p.output(p.divide(common, p.constant(F32(at)))) }
  p
}

fn main() {
  time("2x3", centered(2, 3, :sum, :whole_image), 100_000)
  time("16x16", centered(16, 16, :sum, :whole_image), 100_000)
  time("200x200", centered(200, 200, :sum, :whole_image), 2_000)
  time("a sum that cancels", centered(4096, 4096, :sum, :whole_image), 5)
  time("row sums", centered(4096, 4096, :sum, :each_row), 5)
  time("least pixel", centered(4096, 4096, :min, :whole_image), 5)
  time("one row", centered(1, 1 << 24, :max, :each_row), 5)
  time("one column", centered(1 << 22, 1, :sum, :whole_image), 5)
  time("three columns", centered(1 << 21, 3, :sum, :each_row), 5)
  time("shared work", shared_work(2048), 5)
  for job in Job.all {
    time("{job.name} at 50x50", stacking.program(job, 50, 1_000), 1)
  }
}
