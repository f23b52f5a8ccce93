import random
import ./bytecode { Instruction, Shape, Tap }
import ./schedule { needed_steps }
import ../tests/model
import ../tests/samples

// Values 0 and 1 are inputs, 2 and 3 are twins, and the rest are constants.
fn are_twins(a: Instruction, b: Instruction) -> Bool {
  var p = Program()
  (raw, dark) = (p.input(2, 3), p.input(2, 3))
  for _ in 0..2 { p.output(p.subtract(raw, dark)) }
  for number in [F32(0), 0.0, -0.0, F32.nan(), F32.nan()] { _ = p.constant(number) }

  (first, second) = (p.emit(a), p.emit(b))
  for output in [first, second] { p.output(output) }
  find(p, needed_steps(p)) is some(firsts) and firsts[second] == first
}

fn add(a: Size, b: Size) -> Instruction { :binary(:add, Value(a), Value(b)) }

fn select(mask: Size, a: Size, b: Size) -> Instruction { :select(Value(mask), Value(a), Value(b)) }

fn filter(image: Size, taps: [(i32, i32, F32)]) -> Instruction {
  :filter(Value(image), taps.map(((down, right, weight)) => Tap { down, right, weight }))
}

fn crop(image: Size, left: Size, rows: bytecode.Extent) -> Instruction {
  :crop(Value(image), Window { top: 0, left, shape: Shape { rows, columns: 2 } })
}

test are_twins {
  add(0, 1), add(0, 1)                         => true
  add(0, 1), add(1, 0)                         => false
  add(0, 0), add(0, 1)                         => false
  add(0, 2), add(0, 3)                         => true
  add(0, 4), add(0, 5)                         => true
  add(0, 4), add(0, 6)                         => false  // 0 and -0
  add(0, 7), add(0, 8)                         => true   // NaN
  add(0, 1), :binary(:max, Value(0), Value(1)) => false
  select(2, 3, 4), select(3, 2, 5)             => true
  select(2, 0, 1), select(2, 1, 0)             => false
  crop(2, 0, 2), crop(3, 0, 2)                 => true
  crop(0, 0, 2), crop(0, 1, 2)                 => false
  crop(0, 0, 2), crop(0, 0, 1)                 => false
}

test "a filter's taps have to match bit for bit, and in order" {
  expect are_twins(filter(2, [(0, 1, F32.nan())]), filter(3, [(0, 1, F32.nan())]))
  expect not are_twins(filter(0, [(0, 1, 0.0)]), filter(0, [(0, 1, -0.0)]))
  expect not are_twins(filter(0, [(0, 1, 1.0)]), filter(0, [(1, 0, 1.0)]))
  expect not are_twins(filter(0, [(0, 1, 1.0), (1, 0, 2.0)]), filter(0, [(1, 0, 2.0), (0, 1, 1.0)]))
}

test "a step that no output needs is no one's twin" {
  var p = Program()
  raw = p.input(2, 3)
  _ = p.sum(raw)
  p.output(p.sum(raw))
  _ = p.sum(raw)
  expect find(p, needed_steps(p)) is none
}

test "it finds the same twins as comparing every pair does" (seed: u32) {
  var rng = random.new(seed)
  program = samples.with_twins(edit rng, Shape { rows: 2, columns: 3 }, rng.below(60))
  steps = needed_steps(program)
  firsts = model.earliest_twins(program, steps)
  match find(program, steps) {
    some(found) => expect found.items == firsts and steps.any(step => found[step] != step)
    none => expect steps.all(step => firsts[Int(step)] == step)
  }
}
