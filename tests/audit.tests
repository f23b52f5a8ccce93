// Reads random programs' plans as a code generator would, and holds them to the package's rules.

import fusion { Array, Cost, Expression, Loop, Plan, Program, Shape }
import random
import ../src/fusing { Fused }
import ./model
import ./samples

// Walks through the loop code, and returns what it really costs.
pub fn audit(plan: Plan) -> Cost {
  var traffic_bytes = 0, peak_bytes = 0, is_filled = List.filled(plan.buffers.size, false)
  for index, code in plan.loops {
    held = plan.buffers.filter(buffer => buffer.first_loop <= index <= buffer.last_loop)
    peak_bytes = max(peak_bytes, held.sum(buffer => buffer.bytes))

    var streamed = List<Array>()
    for at, statement in code.body {
      if written(code, at) is some((buffer, shape)) {
        expect is_available(plan, buffer, shape, index)
        expect writes_to(code, buffer).size == 1
        traffic_bytes += 4 * shape.rows * shape.columns
      }

      :set(register, expression) = statement else continue
      expect not registers_read(expression).has(register)
      (:load(array) | :crop(array, _) | :filter(array, _)) = expression else continue
      if array.place is :constant(_) { continue }
      if array.place is :buffer(buffer) {
        expect is_filled[buffer] and is_available(plan, buffer, array.shape, index)

        // A loop may only write a buffer that it reads by replacing the pixel that it's just read.
        for write in writes_to(code, buffer) {
          expect write > at and code.body[write] is :store(_, _) and expression is :load(_)
        }
      }

      if expression is :crop(_, window) {
        traffic_bytes += 4 * window.shape.rows * window.shape.columns
      } else if not streamed.has(array) {
        streamed.push(array)
        traffic_bytes += 4 * array.shape.rows * array.shape.columns
      }
    }

    for at in 0..code.body.size {
      if written(code, at) is some((buffer, _)) { is_filled[buffer] = true }
    }
  }

  for output in plan.outputs {
    expect is_available(plan, output.buffer, output.shape, plan.loops.size - 1)
    expect plan.outputs.count(other => other.buffer == output.buffer) == 1
  }

  expect not is_filled.has(false)
  Cost { loops: plan.loops.size, traffic_bytes, peak_bytes }
}

// The loops list just the steps that an output needs, apart from twins of earlier ones, and the
// plan counts those and its repeats.
pub fn check_steps(program: Program, plan: Plan) {
  needed = fusion.unfused(program).loops.map(code => code.steps[0])
  listed = plan.loops.flat_map(code => copy code.steps)
  (different, firsts) = (Set.of(listed), model.earliest_twins(program, needed))
  missing = needed.filter(step => not different.has(step))
  expect Set.of(needed).has_all(different) and missing.all(step => firsts[Int(step)] < step)
  expect plan.left_out == missing.size and plan.repeats == listed.size - different.size
  expect listed.size == plan.before.loops - plan.left_out + plan.repeats
}

fn registers_read(expression: Expression) -> List<Size> {
  match expression {
    :load(_) | :crop(_, _) | :filter(_, _) => []
    :unary(_, a) => [a]
    :binary(_, a, b) => [a, b]
    :select(mask, a, b) => [mask, a, b]
  }
}

fn written(code: Loop, at: Size) -> (Size, Shape)? {
  match code.body[at] {
    :set(_, _) => none
    :store(buffer, _) => (buffer, code.shape)
    :total(buffer, _, :whole_image, _) => (buffer, Shape { rows: 1, columns: 1 })
    :total(buffer, _, :each_row, _) => (buffer, Shape { ..code.shape, columns: 1 })
  }
}

fn writes_to(code: Loop, buffer: Size) -> List<Int> {
  List
    .filled_by(code.body.size, at => at)
    .filter(at => written(code, at) is some((to, _)) and to == buffer)
}

fn is_available(plan: Plan, index: Size, shape: Shape, loop_index: Int) -> Bool {
  buffer = plan.buffers[index]
  buffer.first_loop <= loop_index <= buffer.last_loop
    and buffer.bytes == 4 * shape.rows * shape.columns
}

test "a plan uses its buffers safely, and costs what it reports" (seed: u32) {
  var rng = random.new(seed)
  for (rows, columns) in [(300, 400), (3, 3), (5, 1)] {
    program = samples.program(edit rng, Shape { rows, columns }, rng.below(120))
    (unfused, fused) = (fusion.unfused(program), fusion.fuse(program))
    expect audit(unfused) == unfused.after and unfused.after == fused.before
    expect audit(fused) == fused.after
    expect fused.repeats == 0 and unfused.repeats == 0 and unfused.left_out == 0
    check_steps(program, fused)
    expect Fused(program).whole.loops.flat_map(code => copy code.steps).sorted()
      == unfused.loops.map(code => code.steps[0])
    expect fused.after.peak_bytes <= fused.before.peak_bytes
    expect fused.after.traffic_bytes <= fused.before.traffic_bytes
  }
}
