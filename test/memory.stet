// Compares the peak that a plan reports with the memory that running it really takes.
//
// Run it by `stet test --scripts`. Under `stet run`, the process starts with too high a peak.

import fusion { Program, Shape, Window }
import unix { Process }

const columns = 4096

// For the threads and their strips, which take under 2 MB on four cores. An image takes 32 or more.
const allowance = 24_000_000

// Each round's images have a size of their own, so their buffers have to be freed and not reused.
fn shrinking(rows: Size) -> Program {
  var p = Program()
  var image = p.add(p.input(rows, 1), p.input(1, columns))
  for round in 1..=6 {
    shifted = p.shift(p.subtract(image, p.mean(image)), 1, 1)
    window = Window { top: 1, left: 0, shape: Shape { rows: rows - round, columns } }
    image = p.emit(:crop(shifted, window))
  }

  p.output(image)
  p
}

// Counts the pixels below each level. That's one loop, which stores nothing but its totals.
fn histogram(rows: Size, levels: Size) -> Program {
  var p = Program()
  image = p.add(p.input(rows, 1), p.input(1, columns))
  for level in 0..levels {
    p.output(p.sum(p.emit(:binary(:less, image, p.constant(F32(level))))))
  }

  p
}

fn process_peak() -> Int {
  :ok(_, _, bytes) = Process.resource_usage() else panic("a process can read its own usage")
  bytes
}

fn main() {
  at_rest = process_peak()

  // A process's peak never falls, so each plan needs more than the one before.
  plans = [
    fusion.fuse(histogram(4096, 1024)),
    fusion.unfused(shrinking(2048)),
    fusion.fuse(shrinking(4096)),
  ]

  for plan in plans {
    _ = fusion.run(plan, plan.inputs.map(shape => List.filled(shape.pixels(), F32(1))))
    (used, reported) = (process_peak() - at_rest, plan.after.peak_bytes)
    if (used - reported).abs() > allowance {
      panic("a plan with a peak of {reported} bytes took {used}")
    }
  }
}
