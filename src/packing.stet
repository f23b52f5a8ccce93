// Packs pieces into loops, with only so much room for droppable results.
//
// The kept pieces are taken in order, and a droppable one is computed when another needs it.
// Nothing decides to drop a result. When it's needed again, it's held if there has been room for it
// ever since its last use, and otherwise it's computed again.

import ./bytecode { Program, Value, scalar }
import ./forecast { end_tick, start_tick }
import ./pieces { Piece, Pieces }
import ./schedule { no_loop }
import ./timeline { Timeline }

// A result is only held for later if the droppable results then take at most `bytes`. It's only
// computed early, to share a loop with other exposures, if they take at most `batch_bytes`. What a
// piece needs right now is held in any case, so this isn't a limit on the peak.
pub data Room { bytes: Int, batch_bytes: Int }

// Each loop's steps come after those that they use. More room only helps if it `was_cramped`.
pub data Packed { loops: List<List<Value>>, was_cramped: Bool }

// Returns none if it would take more than `patience`, counted in steps.
pub fn pack(program: Program, pieces: Pieces, room: Room, patience: Int) -> Packed? {
  var packer = Packer {
    program,
    pieces,
    room,
    latest: List.filled(pieces.all.size, Latest {}),
    by_shape: List.filled(pieces.shape_count, LoopsOfShape {}),
  }

  // The pieces that are being worked on, each with how many of its sources it has asked for.
  var waiting = List<(Size, Size)>(), effort = 0
  for goal, piece in pieces.all {
    if piece.is_kept { waiting.push((goal, 0)) }
    while waiting.pop() is some((number, asked)) {
      if pieces.sources.successors(number).get(asked) is some(source) {
        waiting.push((number, asked + 1))
        if not packer.try_hold(source) { waiting.push((source, 0)) }
      } else {
        packer.place(number)
        effort += steps_per_placing + pieces.steps.successors(number).size
        if effort > patience { return none }
      }
    }
  }

  Packed { loops: packer.steps_by_loop(), was_cramped: packer.was_cramped }
}

// Placing a piece takes about as long as listing this many steps.
const steps_per_placing = 16

// The latest copy of a piece's result. A droppable one is on the timeline until the tick `end`, or
// for good while it has readers that aren't yet placed.
data Latest { computed_in: Int = no_loop, end: Size = 0, readers: Size = 0 }

// A loop is open until it's given a kept array, such as the sum that a batch is added to.
data LoopsOfShape { all: List<Size> = [], open: List<Size> = [] }

type Packer {
  program: read Program,
  pieces: read Pieces,
  room: Room,
  latest: List<Latest>,
  by_shape: List<LoopsOfShape>,
  loops: List<List<Size>> = [],
  timeline: Timeline = Timeline(),
  was_cramped: Bool = false,
}

// Holds a result for one more reader. Returns false if it has to be computed.
fn Packer.try_hold(edit self, number: Size) -> Bool {
  (piece, latest) = (@pieces.all[number], @latest[number])
  if piece.is_kept { return true }
  if latest.computed_in == no_loop { return false }
  if latest.readers == 0 {
    if not (@first_with_room(piece.bytes, @room.bytes) is some(tick) and tick <= latest.end) {
      return false
    }

    @timeline.add_from(latest.end, piece.bytes)
  }

  @latest[number].readers += 1
  true
}

fn Packer.first_with_room(edit self, bytes: Int, room: Int) -> Size? {
  tick = @timeline.first_within(room - bytes)
  if tick != 0 { @was_cramped = true }
  tick
}

// Puts a piece in a loop, lets go of its sources, and holds its result for the piece that asked.
fn Packer.place(edit self, number: Size) {
  piece = @pieces.all[number]
  index = @loop_for(number) else {
    @by_shape[piece.shape_number].all.push(@loops.size)
    @by_shape[piece.shape_number].open.push(@loops.size)
    @loops.push([])
    @loops.size - 1
  }

  @loops[index].push(number)
  edit open = @by_shape[piece.shape_number].open
  if is_kept_array(piece) and open.last() == index { _ = open.pop() }

  for source in @pieces.sources.successors(number) {
    if @pieces.all[source].is_kept { continue }
    edit latest = @latest[source]
    is_same_pixel = not @pieces.awaited.successors(number).has(source)
    latest.end = max(latest.end, end_tick(index, is_same_pixel))
    latest.readers -= 1
    if latest.readers == 0 { @timeline.add_from(latest.end, -@pieces.all[source].bytes) }
  }

  start = start_tick(@program, piece.step, index)
  @latest[number] = Latest { computed_in: index, end: start, readers: 1 }
  if not piece.is_kept { @timeline.add_from(start, piece.bytes) }
}

// Returns none if the piece needs a new loop.
fn Packer.loop_for(edit self, number: Size) -> Size? {
  piece = @pieces.all[number]
  var earliest = @first_ready(number)
  if not piece.is_kept {
    tick = try @first_with_room(piece.bytes, @room.batch_bytes)
    earliest = max(earliest, (tick - start_tick(@program, piece.step, 0)).ceil_div(2))
  }

  // If a batch began in the loop that ends the one before, each would only have half of the room.
  of_shape = @by_shape[piece.shape_number]
  loops = if piece.is_awaited and not piece.is_kept { of_shape.open[..] } else { of_shape.all[..] }
  allowed = loops[loops.partition_point(index => index < earliest)..]

  // No room is counted for a kept array, so it mustn't be computed early.
  if is_kept_array(piece) { allowed.last() } else { allowed.first() }
}

fn is_kept_array(piece: Piece) -> Bool { piece.is_kept and piece.bytes > scalar.bytes() }

// The first loop that a piece could run in. That's after any that uses its last copy.
fn Packer.first_ready(self, number: Size) -> Int {
  var earliest = @latest[number].end.ceil_div(2)
  for source in @pieces.sources.successors(number) {
    must_wait =
      @program.is_total(@pieces.all[source].step) or @pieces.awaited.successors(number).has(source)
    earliest = max(earliest, @latest[source].computed_in + Int(must_wait))
  }

  earliest
}

// A loop computes a transient step once, however many of its pieces have it.
fn Packer.steps_by_loop(self) -> List<List<Value>> {
  var listed_in = List.filled(@program.instructions.size, no_loop)
  List.filled_by(@loops.size, index => {
    var steps = List<Value>()
    for number in @loops[index] {
      for step in @pieces.steps.successors(number) {
        if replace(edit listed_in[step], index) != index { steps.push(Value(step)) }
      }
    }

    steps
  })
}
