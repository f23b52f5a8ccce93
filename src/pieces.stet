// Cuts a program into pieces, each of which runs within one loop.
//
// A piece is a kept or droppable step, with all the transient steps that it needs. So a transient
// step can be in many pieces. Pieces are numbered in the order that their steps were given.

import graph { Graph }
import ./bytecode { Program, Shape, Value }
import ./roles { Role }
import ./schedule { loop_shape, reads_same_pixel }

// Pieces that pass over the same shape have the same `shape_number`.
pub data Piece {
  step: Value,
  bytes: Int,
  shape_number: Size,
  is_kept: Bool,
  is_awaited: Bool = false,
}

pub data Pieces {
  all: List<Piece> = [],
  shape_count: Size = 0,
  steps: Graph = Graph(),    // Links each piece to its steps, in the program's order.
  sources: Graph = Graph(),  // Links it to the pieces that it reads, in the order to get them.
  awaited: Graph = Graph(),  // Links it to those of them that it reads other pixels of.
}

// Returns none if the pieces would have more than `most_steps` steps in all.
pub fn cut(
  program: Program,
  order: [Value],
  roles: SideTable<Value, Role>,
  most_steps: Int,
) -> Pieces? {
  var pieces = Pieces {}, shape_numbers = Map<Shape, Size>(), step_count = 0

  // For each piece, the longest chain of droppable pieces that ends in it.
  var depths = List<Int>()

  // For a transient step, this is the latest piece to have it.
  var piece_of = SideTable<Value, Int>.filled(program.instructions, -1)
  for last in order {
    if roles[last] is :transient { continue }
    number = pieces.all.size
    var steps: List<Int> = [Int(last)], sources = List<Int>(), awaited = List<Int>(), done = 0
    while done < steps.size {
      step = Value(steps[done])
      done += 1
      program.instructions[step].each_operand(operand => {
        if roles[operand] is :transient {
          if replace(edit piece_of[operand], number) != number { steps.push(Int(operand)) }
        } else if program.is_step(operand) {
          sources.push(piece_of[operand])
          if not reads_same_pixel(program, step, operand) { awaited.push(piece_of[operand]) }
        }
      })
    }

    step_count += steps.size
    if step_count > most_steps { return none }
    add_node(edit pieces.steps, steps.sorted())
    add_node(edit pieces.awaited, awaited.sorted())
    for source in awaited { pieces.all[source].is_awaited = true }

    // The source that takes most to rebuild goes first, while the others aren't being held.
    sources.sort_by(source => (-depths[source], source))
    deepest = sources.first().map(source => depths[source]) else 0
    depths.push(if roles[last] is :kept { 0 } else { deepest + 1 })
    add_node(edit pieces.sources, sources)

    piece_of[last] = number
    pieces.all.push(Piece {
      step: last,
      bytes: program.shape(last).bytes(),
      shape_number: shape_numbers.get_or_insert(loop_shape(program, last), pieces.shape_count),
      is_kept: roles[last] is :kept,
    })

    pieces.shape_count = shape_numbers.size
  }

  pieces
}

fn add_node(edit graph: Graph, take targets: List<Int>) {
  targets.dedup()
  graph.add_all(targets)
  graph.end_node()
}
