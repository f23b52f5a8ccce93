// Rules about several calls.

import ./fusion { Program }

// A refusal's figure says exactly which limits are accepted, and every refusal gives the same one.
pub fn figure_is_exact(program: Program, low: Int, other: Int) -> Bool {
  claim result

  figure = refusal(program, low) else return true
  refusal(program, other) == if other >= figure { none } else { some(figure) }
}

fn refusal(program: Program, limit: Int) -> Int? {
  _ = fusion.fuse_within(program, limit) catch refused { return refused.smallest_limit }
  none
}
