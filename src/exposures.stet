// Works out which steps belong to which exposure, which the bytecode doesn't say.
//
// Each term of one stack, the main one, starts an exposure, and each exposure grows over the steps
// that are tied to it. That's a guess, but a wrong one can only cost memory.

import graph { Graph, UnionFind }
import ./sequence { depth_first }

pub const no_stack = -1

// A stack's first and last links.
pub data Ends { first: Size, last: Size }

// Some of a program's steps, each named by its position among them, and after those that it reads.
pub data Part { operands: Graph, stacks: List<Ends>, stack_of: List<Int>, main: Size }

// The stack that both steps are links of, or `no_stack`.
fn Part.common_stack(self, a: Size, b: Size) -> Int {
  if @stack_of[a] == @stack_of[b] { @stack_of[a] } else { no_stack }
}

// Whose work a step is known to be.
type Owner =
  | unknown
  | exposure(u32)  // Named by one of its steps.
  | common         // Several exposures need it, as they do a flat field.
  | combined       // It needs several exposures.
  | afterward      // It needs all of the main stack.

// Gives the steps of each exposure a rank of their own, in the order that the stacks take them. Any
// other steps that are tied to each other share a rank too.
pub fn Part.ranks(self) -> List<Int> {
  var owners = @owners_upstream()
  @add_owners_downstream(edit owners)
  labels = @tie_up(owners)

  // Nothing orders the first two terms, but the larger may be a stack of earlier exposures.
  var needs = List<(Int, Int)>()
  var starts = @operands.successors(@stacks[@main].first).map(term => labels[term])
  starts.sort_by(start => labels.count(label => label == start))
  if starts is [smaller, larger] { needs.push((smaller, larger)) }

  // The earlier exposures come first, so that nothing else that one needs is held during them.
  for is_along_stack in [true, false] {
    for step, label in labels {
      for operand in @operands.successors(step) {
        if label != labels[operand]
            and (@common_stack(step, operand) != no_stack) == is_along_stack {
          needs.push((label, labels[operand]))
        }
      }
    }
  }

  var rank_of = List.filled(labels.size, 0)
  for rank, label in depth_first(graph_of(labels.size, needs), labels) { rank_of[label] = rank }
  labels.map(label => rank_of[label])
}

// Gives each term of the main stack an exposure, with the steps that only it needs.
fn Part.owners_upstream(self) -> List<Owner> {
  var owners = List.filled(@stack_of.size, Owner.unknown)
  for step in reverse 0..owners.size {
    is_start = step == @stacks[@main].first
    if @stack_of[step] == @main {
      owners[step] = if is_start { :combined } else { :exposure(u32(step)) }
    }

    if owners[step] is :unknown { continue }
    for operand in @operands.successors(step) {
      owner: Owner = if is_start { :exposure(operand) } else { owners[step] }
      agrees = owners[operand] is :unknown or owners[operand] == owner
      owners[operand] = if agrees { owner } else { :common }
    }
  }

  owners
}

// A step that comes from just one exposure's steps is that exposure's too.
fn Part.add_owners_downstream(self, edit owners: [Owner]) {
  for step in 0..owners.size {
    if owners[step] is not :unknown { continue }
    for operand in @operands.successors(step) {
      owner: Owner = if operand == @stacks[@main].last { :afterward } else { owners[operand] }
      if owner is :unknown | :common or owners[step] is :afterward { continue }
      agrees = owners[step] is :unknown or owners[step] == owner
      owners[step] = if agrees or owner is :afterward { owner } else { :combined }
    }
  }
}

// Labels the steps, so that those of an exposure have the same label. What comes afterward counts
// as one more exposure.
//
// A result is tied to its readers, and a stack's links to each other. A tie holds unless it would
// join two exposures. The smallest go first, since an exposure's own ties have few steps. By the
// turn of a flat field or a second stack, its steps are known to be in different exposures.
fn Part.tie_up(self, owners: [Owner]) -> List<Int> {
  var sets = UnionFind.new(), is_exposure = List.filled(owners.size, false)
  first_afterward = owners.find(:afterward)
  for step, owner in owners {
    leader: Size = match owner {
      :exposure(named) => named
      :afterward => first_afterward else panic("this step comes afterward")
      :unknown | :common | :combined => continue
    }

    _ = sets.union(step, leader)
    is_exposure[sets.find(step)] = true
  }

  ties = @ties(owners)
  var by_size = List.filled_by(ties.node_count, tie => tie)
  by_size.retain(tie => not ties.successors(tie).is_empty())
  by_size.sort_by_int(tie => ties.successors(tie).size)
  for tie in by_size {
    members = ties.successors(tie)
    joined = members.map(step => sets.find(step)).filter(set => is_exposure[set])
    if joined.any(set => set != joined[0]) { continue }
    for step in members { _ = sets.union(step, members[0]) }
    is_exposure[sets.find(members[0])] = not joined.is_empty()
  }

  sets.labels(owners.size).map(label => Int(label))
}

// Lists the steps of each result's tie, and then of each stack's.
fn Part.ties(self, owners: [Owner]) -> Graph {
  var edges = List<(Int, Int)>()
  for step, owner in owners {
    // A step that combines exposures belongs to none of them, unless it's a link with just one
    // term.
    has_one_term = @stack_of[step] != no_stack and @stacks[@stack_of[step]].first != step
    if owner is :combined and not has_one_term { continue }
    for operand in @operands.successors(step) {
      if owner is :exposure(_) and owners[operand] == owner { continue }
      stack = @common_stack(step, operand)
      tie = if stack == no_stack { Int(operand) } else { owners.size + stack }
      edges.extend([(tie, Int(operand)), (tie, step)])
    }
  }

  graph_of(owners.size + @stacks.size, edges)
}

fn graph_of(size: Size, edges: [(Int, Int)]) -> Graph {
  Graph.from_edges(size, edges) else panic("a program's steps fit in a graph")
}
