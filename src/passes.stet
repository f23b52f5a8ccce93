// Decides how a large loop is run. That's nearly always as one kernel, but two things can make it
// take several passes over its pixels. Each pass does some of its stores and totals.

import ./bands { most_parallel_targets }
import ./kernel { Kernel }
import ./loop_code { Loop, Place, Statement }

// Returns the kernels to run, in order.
pub fn split(code: Loop, number_in: fn(Place) -> F32, most_passes: Size) -> List<Kernel> {
  var kernels = List<Kernel>(), rest = kernel.compile(code, _ => true, number_in)

  // A sum may have to be added up again, so it goes first if the loop replaces what it reads.
  var has_sums = true
  if not rest.targets.is_empty() and code.body.any(is_whole_sum) {
    sums = kernel.compile(code, is_whole_sum, number_in)
    if reads_any(sums, Set.of(rest.targets.map(target => target.buffer))) {
      kernels.push(sums)
      has_sums = false
      rest = kernel.compile(code, statement => not is_whole_sum(statement), number_in)
    }
  }

  count = rest.targets.size.ceil_div(most_parallel_targets)
  if 1 < count <= most_passes and parallel_passes(code, rest, has_sums, number_in) is some(passes) {
    return kernels + passes
  }

  kernels.push(rest)
  kernels
}

fn is_whole_sum(statement: Statement) -> Bool { statement is :total(_, :sum, :whole_image, _) }

fn reads_any(compiled: Kernel, buffers: Set<Size>) -> Bool {
  compiled.sources.any(source => source.place is :buffer(buffer) and buffers.has(buffer))
}

// Divides a kernel into passes with few enough targets to run on all cores. Returns none if one
// would replace what a later one reads, or if they'd repeat too much of each other's work.
fn parallel_passes(
  code: Loop,
  whole: Kernel,
  has_sums: Bool,
  number_in: fn(Place) -> F32,
) -> List<Kernel>? {
  pass_of = passes_by_buffer(code)
  var passes = List<Kernel>(), written = Set<Size>(), work = 0
  for index in 0..whole.targets.size.ceil_div(most_parallel_targets) {
    pass = kernel.compile(code, statement => {
      statement.written_buffer() is some(buffer)
        and pass_of[buffer] == index
        and (has_sums or not is_whole_sum(statement))
    }, number_in)

    work += pass.operations.size
    if reads_any(pass, written) or work > 2 * whole.operations.size { return none }
    for target in pass.targets { written.add(target.buffer) }
    passes.push(pass)
  }

  passes
}

// Gives each buffer that the loop writes a pass. Results that are computed close together tend to
// share their work, so they're kept together.
fn passes_by_buffer(code: Loop) -> Map<Size, Int> {
  var set_at = List.filled(code.register_count, 0), writes = List<(Int, Size, Bool)>()
  for at, statement in code.body {
    match statement {
      :set(register, _) => set_at[register] = at
      :store(buffer, register) => writes.push((set_at[register], buffer, true))
      :total(buffer, _, span, register) =>
        writes.push((set_at[register], buffer, span is :each_row))
    }
  }

  writes.sort_by_int(((computed_at, _, _)) => computed_at)
  last = (writes.count(((_, _, is_target)) => is_target) - 1) / most_parallel_targets
  var pass_of = Map<Size, Int>(), targets = 0
  for (_, buffer, is_target) in writes {
    pass_of[buffer] = min(targets / most_parallel_targets, last)
    targets += Int(is_target)
  }

  pass_of
}
