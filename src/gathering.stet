// Brings together the steps that work on each exposure.
//
// Going depth first finishes one stack before it begins the next. Whatever a later stack or output
// shares with the first then piles up, once for each exposure. This finds the stack with the
// largest pile, and sorts the steps by that stack's exposures.

import graph { Graph }
import ./bytecode { Program }
import ./exposures { Ends, Part, no_stack }
import ./sequence { Needs, bytes_of, depth_first, held_after }
import ./stacks { no_link, previous_links }

// How deep to look for stacks within the parts that others have left. Each level takes a few passes
// over the steps, so without a limit some programs would take quadratic time.
const deepest = 16

// Takes the steps depth first, and returns them with each exposure's together. Returns none if that
// changes nothing, as when no pile is more than `margin` bytes.
pub fn gathered(program: Program, needs: Needs, order: [Int], margin: Int) -> List<Int>? {
  var gatherer = Gatherer {
    program,
    margin,
    operands: needs.operands,
    previous: previous_links(program, order),
    held: held_after(program, needs, order),
    places: List.filled(needs.operands.node_count, 0),
  }

  var goals = copy order
  gatherer.gather(edit goals, depth: 0)

  // If the exposures aren't really separate, a goal may need a later one.
  if goals == order { none } else { depth_first(needs.operands, goals) }
}

type Gatherer {
  program: read Program,
  margin: Int,
  operands: read Graph,
  previous: List<i32>,
  held: List<Int>,
  places: List<u32>,  // Each step's position in the latest part that it was in.
}

fn Gatherer.gather(edit self, edit steps: [Int], depth: Size) {
  decreases deepest - depth

  if depth >= deepest { return }
  for at, step in steps { @places[step] = u32(at) }
  part = @part_with_pile(steps) else return
  ranks = part.ranks()
  as_given = List.filled_by(steps.size, at => at)
  var by_rank = copy as_given
  by_rank.sort_by_int(at => ranks[at])

  // What looked like a pile may have been a few steps within one exposure.
  bytes = steps.map(step => bytes_of(@program, step))
  old = Burden(part.operands, as_given, bytes)
  new = Burden(part.operands, depth_first(part.operands, by_rank), bytes)
  if new.total >= old.total and old.most - new.most <= @margin { return }

  ranked = by_rank.map(at => (ranks[at], steps[at]))
  for at, (_, step) in ranked { steps[at] = step }

  // The steps that no exposure took may have stacks of their own.
  var start = 0
  for end in 1..=steps.size {
    if end < steps.size and ranked[end].0 == ranked[start].0 { continue }
    if end - start > 1 { @gather(edit steps[start..end], depth + 1) }
    start = end
  }
}

fn Gatherer.place_in(self, steps: [Int], step: Int) -> Size? {
  if step != no_link and steps.get(@places[step]) == step { @places[step] } else { none }
}

// Returns none unless results pile up along one of the stacks in these steps, or are used up.
fn Gatherer.part_with_pile(self, steps: [Int]) -> Part? {
  var found = List<Stack>(), stack_of = List.filled(steps.size, no_stack)
  for at, step in steps {
    link = @place_in(steps, @previous[step]) else continue
    if stack_of[link] == no_stack {
      stack_of[link] = found.size
      found.push(Stack { ends: Ends { first: link, last: link } })
    }

    stack_of[at] = stack_of[link]
    edit stack = found[stack_of[at]]
    (stack.ends.last, stack.length) = (at, stack.length + 1)
    change = @held[step] - @held[steps[link]]
    if change > 0 { stack.rise += change } else { stack.fall -= change }
  }

  main = try found.find_max_by(stack => stack.score(@margin))
  if found[main].pile() <= @margin { return none }

  operands = Graph.of(steps, (edit graph, step) => {
    for operand in @operands.successors(step) {
      if @place_in(steps, operand) is some(at) { graph.add(at) }
    }
  })

  Part { operands, stacks: found.map(stack => stack.ends), stack_of, main }
}

// `rise` and `fall` add up the changes in the bytes held, from each link to the next.
data Stack { ends: Ends, length: Size = 1, rise: Int = 0, fall: Int = 0 }

fn Stack.pile(self) -> Int { max(@rise, @fall) }

// Length counts too, or a few steps that combine finished stacks could be taken for the main one.
fn Stack.score(self, margin: Int) -> F64 {
  if @pile() > margin { F64(@pile()) * F64(@length) } else { 0.0 }
}

// The most bytes that an order holds between two steps, and their total over all its steps.
data Burden { most: Int = 0, total: F64 = 0.0 }

fn Burden.new(operands: Graph, order: [Int], bytes: [Int]) -> Burden {
  var burden = Burden {}, is_wanted = List.filled(order.size, false), held = 0
  for step in reverse order {
    if is_wanted[step] { held -= bytes[step] }
    for operand in operands.successors(step) {
      if not replace(edit is_wanted[operand], true) { held += bytes[operand] }
    }

    burden = Burden { most: max(burden.most, held), total: burden.total + F64(held) }
  }

  burden
}
