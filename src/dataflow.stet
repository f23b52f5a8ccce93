// Checks that loop code computes what the bytecode does. It follows which result each register and
// buffer holds, and takes nothing from the schedule or the placement on trust.

part proofs/dataflow

import ./buffers { Buffer }
import ./bytecode { Program, Shape, Span, Tap, Value, scalar }
import ./loop_code { Array, Loop, Statement }
import ./meaning { Image, Machine, list_at, pixel_at, run_at, run_size, shape_of, total_of }

// What a register or an array holds. Loop code doesn't say which constant a number came from.
pub type Content = number(F32) | value(Value)

// Whether the first `count` loops leave these contents, whatever the inputs and the buffers held.
pub spec fn leaves(
  program: Program,
  loops: [Loop],
  count: Int,
  planned: [Buffer],
  contents: [Content?],
) -> Bool {
  opaque

  every inputs: List<List<F32>>, start: List<List<F32>> {
    if meaning.are_inputs(program, inputs) and meaning.are_buffers(planned, start) {
      world_for(program, inputs)
        .is_in(meaning.after_loops(loops, inputs, start, count), planned, contents)
    }
  }
}

// Returns what each buffer holds after the last loop, or none if a loop makes a mistake.
pub fn final_contents(program: Program, loops: [Loop], planned: [Buffer]) -> List<Content?>? {
  proved require every code in loops { has_room(code, planned) }
  claim if result is some(contents) { leaves(program, loops, loops.size, planned, contents) }

  var memory = Memory {
    contents: List.filled(planned.size, none),
    written_at: List.filled(planned.size, no_line),
  }

  var notes = Notes {}
  for index, code in loops {
    // What's noted for each buffer is what running the loops so far would leave there.
    invariant leaves(program, loops, index, planned, memory.contents)

    if not memory.begin_loop(code.body) or not notes.follow(program, code, memory) { return none }
    spec trace = Trace {
      program,
      code,
      planned,
      memory,
      results: notes.results,
      registers: notes.history,
    }

    memory.end_loop(code.body, notes.results)
    proof one_more_loop(trace, loops, index, memory.contents)
  }

  memory.contents
}

const no_line = -1

// What each buffer held when the current loop began, and which line of that loop writes it.
type Memory { contents: List<Content?>, written_at: List<Int> }

// Returns false if two lines write the same buffer.
fn Memory.begin_loop(edit self, body: [Statement]) -> Bool {
  proved require @is_idle()
  claim identical(@contents, old @contents)
  claim if result { @has_writes(body, 0, body.size) }

  for line, statement in body {
    buffer = statement.written_buffer() else continue
    if @written_at[buffer] != no_line { return false }
    @written_at[buffer] = line
  }

  true
}

fn Memory.end_loop(edit self, body: [Statement], results: [Content]) {
  proved require @has_writes(body, 0, body.size), results.size == body.size
  claim @is_idle() and (old self).becomes(@contents, results)

  for line, statement in body {
    invariant @has_writes(body, line, body.size) and (old self).becomes(@contents, results[..line])

    buffer = statement.written_buffer() else continue
    (@contents[buffer], @written_at[buffer]) = (results[line], no_line)
  }
}

// What each register holds, and what each line so far has set or written. The loops share one of
// these, to save allocating.
type Notes {
  registers: List<Content?> = [],
  results: List<Content> = [],
  history: ProofOnly<List<List<Content?>>> = proof_only([]),  // Each state of the registers.
}

// Goes through a loop's body. Returns false unless it does the loop's steps, in order.
fn Notes.follow(edit self, program: Program, code: Loop, memory: Memory) -> Bool {
  claim if result {
    @results.size == code.body.size and is_followed(program, code, memory, @results, @history)
  }

  @registers.clear()
  @registers.grow_to(code.register_count, none)
  @results.clear()
  @history = proof_only([@registers])
  var steps_done = 0
  for line, statement in code.body {
    invariant @results.size == line and is_followed(program, code, memory, @results, @history)
    invariant identical(@registers, @history[line])

    next_step = code.steps.get(steps_done)
    content = result_of(program, code, memory, @registers, line, next_step) else return false
    if statement is not :set(_, :load(_)) | :store(_, _) { steps_done += 1 }
    if statement is :set(register, _) { @registers[register] = content }
    @results.push(content)
    @history = proof_only(@history + [@registers])
  }

  steps_done == code.steps.size
}

// A line either moves a result, or has to compute the next step.
fn result_of(
  program: Program,
  code: Loop,
  memory: Memory,
  registers: [Content?],
  line: Size,
  next_step: Value?,
) -> Content? {
  claim if result is some(content) { is_sound(program, code, memory, registers, line, content) }

  statement = code.body[line]
  if statement is :set(_, :load(array)) { return content_read(program, code, memory, line, array) }
  if statement is :store(_, register) {
    content = try registers[register]
    return if content.shape(program) == code.shape { content } else { none }
  }

  step = try next_step
  source = if statement.source() is some(array) {
    content_read(program, code, memory, line, array)
  } else {
    none
  }

  shape = statement.target(code.shape)?.shape else code.shape
  if program.shape(step) == shape
      and performs(program, code.shape, statement, step, source, registers) {
    :value(step)
  } else {
    none
  }
}

// What a line finds in an array. That's none if the loop may have overwritten a pixel that it
// reads.
fn content_read(
  program: Program,
  code: Loop,
  memory: Memory,
  line: Size,
  array: Array,
) -> Content? {
  proved require code.body.get(line) is some(statement)
    and identical(statement.source(), some(array))
  claim if result is some(content) { is_found(program, code, memory, line, array, content) }

  content: Content = match array.place {
    :input(index) => :value(program.inputs[index])
    :constant(number) => :number(number)
    :buffer(index) => {
      writer = memory.written_at[index]
      if writer != no_line and not replaces_in_place(code, line, writer) { return none }
      try memory.contents[index]
    }
  }

  if content.shape(program) == array.shape { content } else { none }
}

// Whether each pixel is loaded by one line just before a later line stores over it.
fn replaces_in_place(code: Loop, reader: Int, writer: Int) -> Bool {
  reader < writer
    and code.body.get(writer) is some(:store(_, _))
    and code.body.get(reader) is some(:set(_, :load(array)))
    and array.shape == code.shape
}

// Whether a statement applies the step's operation to the step's operands.
fn performs(
  program: Program,
  shape: Shape,
  statement: Statement,
  step: Value,
  source: Content?,
  registers: [Content?],
) -> Bool {
  match program.instructions[step] {
    :input(_) | :constant(_) => false
    :unary(operator, a) =>
      statement is :set(_, :unary(used, x)) and used == operator and holds(program, registers[x], a)
    :binary(operator, a, b) => statement is :set(_, :binary(used, x, y))
      and used == operator
      and holds(program, registers[x], a)
      and holds(program, registers[y], b)
    :select(a, b, c) => statement is :set(_, :select(x, y, z))
      and holds(program, registers[x], a)
      and holds(program, registers[y], b)
      and holds(program, registers[z], c)
    :filter(a, taps) => statement is :set(_, :filter(_, used))
      and are_same_taps(used, taps)
      and holds(program, source, a)
    :crop(a, window) =>
      statement is :set(_, :crop(_, used)) and used == window and holds(program, source, a)
    :total(total, span, a) => statement is :total(_, used, used_span, x)
      and (used, used_span) == (total, span)
      and holds(program, registers[x], a)
      and program.shape(a) == shape
  }
}

fn holds(program: Program, content: Content?, operand: Value) -> Bool {
  claim if result { content is some(held) and stands_for(program, held, operand) }

  match content {
    none => false
    some(:value(value)) => value == operand
    some(:number(number)) => program.instructions[operand] is :constant(constant)
      and constant.bits() == number.bits()
      and program.shape(operand) == scalar
  }
}

fn Content.shape(self, program: Program) -> Shape? {
  if self is :value(value) { program.shapes.items.get(Int(value)) } else { scalar }
}

// Weights are compared by their bits, since one may be NaN.
pub fn are_same_taps(a: [Tap], b: [Tap]) -> Bool {
  claim if result { identical(a, b) }

  a.size == b.size and every at in 0..a.size {
    a[at].down == b[at].down
      and a[at].right == b[at].right
      and a[at].weight.bits() == b[at].weight.bits()
  }
}
