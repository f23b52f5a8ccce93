// Steps 0 to 2 are frames, which 3 and 4 stack. The rest are given by what they read.
fn ranks_with(others: [List<Int>], second_stack: [Int] = []) -> List<Int> {
  var operands: List<List<Int>> = [[], [], [], [0, 1], [3, 2]]
  operands.extend(others)
  var stacks: List<Ends> = [Ends { first: 3, last: 4 }]
  if second_stack is [first, last] { stacks.push(Ends { first, last }) }
  stack_of = List.filled_by(operands.size, step => {
    if step is 3 | 4 { 0 } else if second_stack.has(step) { 1 } else { no_stack }
  })

  Part { operands: Graph.of_lists(operands), stacks, stack_of, main: 0 }.ranks()
}

test "each term has a rank of its own, which its link and its statistics share" {
  ranks = ranks_with([[0], [1], [2]])
  expect ranks[5..] == ranks[..3] and ranks[4] == ranks[2]
  expect max(ranks[0], ranks[1]) < ranks[2] and ranks[0] != ranks[1]

  // The first link is neither of its terms' own, so the stack's tie puts it with the next link.
  expect ranks[3] == ranks[4]
}

test "a second stack's weights go with their exposures, and the flat that they read goes first" {
  // 5 is the flat, 6 to 8 are weights, 9 to 11 are weighted frames, and 12 and 13 stack those.
  ranks = ranks_with([[], [5], [5], [5], [0, 6], [1, 7], [2, 8], [9, 10], [12, 11]], [12, 13])
  expect ranks[6..9] == ranks[..3] and ranks[9..12] == ranks[..3] and ranks[13] == ranks[2]
  expect ranks[5] == 0
}

test "what needs the finished stack comes last, even if it reads an exposure too" {
  ranks = ranks_with([[4, 0]])
  expect ranks[..5].all(rank => rank < ranks[5])
}
