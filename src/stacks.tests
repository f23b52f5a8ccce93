import ./schedule

// Makes an output of the last step, and returns the length of each stack.
fn lengths(take program: Program) -> List<Int> {
  program.output(Value(program.instructions.size - 1))
  steps = schedule.needed_steps(program).map(step => Int(step))
  var stacks = List<List<Int>>()
  for step, link in previous_links(program, steps) {
    if link == no_link { continue }
    if not stacks.any(stack => stack.last() == link) { stacks.push([link]) }
    for edit stack in stacks {
      if stack.last() == link { stack.push(step) }
    }
  }

  stacks.map(stack => stack.size)
}

fn added(edit p: Program, terms: [Value], is_term_first: Bool = false) -> Value {
  var sum = terms[0]
  for term in terms[1..] {
    sum = if is_term_first { p.add(term, sum) } else { p.add(sum, term) }
  }

  sum
}

fn sum_of_inputs(edit p: Program, count: Size) -> Value {
  inputs = List.filled_by(count, _ => p.input(2, 2))
  added(edit p, inputs)
}

test "a stack's terms may be on either side" {
  var p = Program()
  inputs = List.filled_by(6, _ => p.input(2, 2))
  _ = added(edit p, inputs, each(false, true))
  expect lengths(p) == [5]
}

test "a term's own additions aren't links of the stack that it's added to" {
  var p = Program()
  terms = List.filled_by(6, _ => sum_of_inputs(edit p, 3))
  _ = added(edit p, terms)
  expect lengths(p) == [2, 2, 2, 2, 2, 2, 5]
}

test "nor is the addition of another stack, even once that's been scaled" {
  var p = Program()
  (first, second) = (sum_of_inputs(edit p, 20), sum_of_inputs(edit p, 5))
  _ = p.add(first, if each(false, true) { p.multiply(second, second) } else { second })
  expect lengths(p) == [19, 4]
}

test "doubling a value again and again isn't a stack" {
  var p = Program()
  var value = p.input(2, 2)
  for _ in 0..100 { value = p.add(value, value) }
  expect lengths(p) == []
}
