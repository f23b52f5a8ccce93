// Finds the stacks in a program.
//
// A stack is a chain of steps with one operator, such as ((a + b) + c) + d. Each step is a link,
// which combines the link before it with a term. The first link has two terms.

import ./bytecode { Binary, Program, Value }

pub const no_link = -1

// The chain that ends in a step.
data Chain {
  terms: u32 = 1,  // A term that has the same operator counts as all of its own.
  length: u32 = 0,
  nested: u32 = 0,  // The length of the longest other chain that it's worked out from.
}

fn Chain.longest(self) -> u32 { max(@length, @nested) }

// A term with nearly as many terms as the chain is its equal, and the two begin a new stack. So
// does one that comes from a longer chain than any term before it, as a finished stack does.
fn Chain.continues_with(self, term: Chain) -> Bool {
  2 * @terms > 3 * term.terms and term.longest() <= @nested
}

// Returns, for each step, the link before it in its stack, or `no_link`.
pub fn previous_links(program: Program, order: [Int]) -> List<i32> {
  var previous = List.filled(program.instructions.size, i32(no_link))
  var chains = List.filled(program.instructions.size, Chain {})
  for step in order {
    instruction = program.instructions[Value(step)]
    instruction.each_operand(operand => {
      chains[step].nested = max(chains[step].nested, chains[Int(operand)].longest())
    })

    :binary(operator, a, b) = instruction else continue
    if a == b { continue }
    left = take_chain(program, edit chains, a, operator)
    right = take_chain(program, edit chains, b, operator)
    (link, so_far, term) = if left.terms >= right.terms {
      (a, left, right)
    } else {
      (b, right, left)
    }

    edit chain = chains[step]
    (chain.terms, chain.length) = (so_far.terms + term.terms, 1)
    if so_far.continues_with(term) {
      previous[step] = i32(link)
      (chain.length, chain.nested) = (so_far.length + 1, so_far.nested)
    }
  }

  previous
}

// An operand is a single term, unless it has the step's operator and no such step has read it yet.
fn take_chain(program: Program, edit chains: [Chain], operand: Value, operator: Binary) -> Chain {
  edit chain = chains[Int(operand)]
  is_alike = program.instructions[operand] is :binary(used, _, _) and used == operator
  terms = if is_alike { replace(edit chain.terms, 1) } else { 1 }
  Chain { ..chain, terms }
}
