import ./schedule { needed_steps }

const image = 10 * 10 * 4

// Each frame goes into every one of the stacks, which are written one after another.
fn stacked(frames: Size, stacks: Size) -> Program {
  var p = Program()
  calibrated = List.filled_by(frames, _ => p.shift(p.input(10, 10), 1, 1))
  for _ in 0..stacks {
    var sum = calibrated[0]
    for frame in calibrated[1..] { sum = p.add(sum, frame) }
    p.output(sum)
  }

  p
}

fn most_images(program: Program, needs: Needs, order: [Int]) -> Int {
  (held_after(program, needs, order).max() else 0) / image
}

// The most images that are held depth first, and once that order is gathered.
fn before_and_after(program: Program) -> (Int, Int?) {
  needs = Needs(program, needed_steps(program))
  first = depth_first(needs.operands, needs.outputs)
  after = gathered(program, needs, first, margin: image)
  (most_images(program, needs, first), after.map(order => most_images(program, needs, order)))
}

test "one stack has no pile, so there's nothing to gather" {
  expect before_and_after(stacked(frames: 20, stacks: 1)) == (2, none)
}

test "each frame goes into all of its stacks before the next is begun" {
  expect before_and_after(stacked(frames: 20, stacks: 2)) == (21, 3)
  expect before_and_after(stacked(frames: 20, stacks: 3)) == (22, 4)
}
