// Checks that loop code computes what the bytecode does. It follows which result each register and
// buffer holds, and takes nothing from the schedule or the placement on trust.

import ./bytecode { Program, Shape, Tap, Value, scalar }
import ./loop_code { Array, Loop, Statement }

// What a register or an array holds. Loop code doesn't say which constant a number came from.
pub type Content = number(F32) | value(Value)

// Returns what each buffer holds after the last loop, or none if a loop makes a mistake.
pub fn final_contents(program: Program, loops: [Loop], buffer_count: Size) -> List<Content?>? {
  var memory = Memory {
    contents: List.filled(buffer_count, none),
    written_at: List.filled(buffer_count, no_line),
  }

  var registers = List<Content?>(), results = List<Content>()
  for code in loops {
    if not memory.begin_loop(code.body) { return none }
    if not follow(program, code, memory, edit registers, edit results) { return none }
    memory.end_loop(code.body, results)
  }

  memory.contents
}

const no_line = -1

// What each buffer held when the current loop began, and which line of that loop writes it.
type Memory { contents: List<Content?>, written_at: List<Int> }

// Returns false if two lines write the same buffer.
fn Memory.begin_loop(edit self, body: [Statement]) -> Bool {
  for line, statement in body {
    buffer = statement.written_buffer() else continue
    if @written_at[buffer] != no_line { return false }
    @written_at[buffer] = line
  }

  true
}

fn Memory.end_loop(edit self, body: [Statement], results: [Content]) {
  for line, statement in body {
    buffer = statement.written_buffer() else continue
    (@contents[buffer], @written_at[buffer]) = (results[line], no_line)
  }
}

// Works out what each line sets or writes. Returns false unless they do the loop's steps, in order.
fn follow(
  program: Program,
  code: Loop,
  memory: Memory,
  edit registers: List<Content?>,
  edit results: List<Content>,
) -> Bool {
  registers.clear()
  registers.grow_to(code.register_count, none)
  results.clear()
  var steps_done = 0
  for line, statement in code.body {
    content = result_of(program, code, memory, registers, line, code.steps.get(steps_done))
      else return false
    if statement is not :set(_, :load(_)) | :store(_, _) { steps_done += 1 }
    if statement is :set(register, _) { registers[register] = content }
    results.push(content)
  }

  steps_done == code.steps.size
}

// A line either moves a result, or has to compute the next step.
fn result_of(
  program: Program,
  code: Loop,
  memory: Memory,
  registers: [Content?],
  line: Size,
  next_step: Value?,
) -> Content? {
  statement = code.body[line]
  if statement is :set(_, :load(array)) { return content_read(program, code, memory, line, array) }
  if statement is :store(_, register) {
    content = try registers[register]
    return if content.shape(program) == code.shape { content } else { none }
  }

  step = try next_step
  source = if statement.source() is some(array) {
    content_read(program, code, memory, line, array)
  } else {
    none
  }

  shape = statement.target(code.shape)?.shape else code.shape
  if program.shape(step) == shape
      and performs(program, code.shape, statement, step, source, registers) {
    :value(step)
  } else {
    none
  }
}

// What a line finds in an array. That's none if the loop may have overwritten a pixel that it
// reads.
fn content_read(
  program: Program,
  code: Loop,
  memory: Memory,
  line: Size,
  array: Array,
) -> Content? {
  content: Content = match array.place {
    :input(index) => :value(program.inputs[index])
    :constant(number) => :number(number)
    :buffer(index) => {
      writer = memory.written_at[index]
      if writer != no_line and not replaces_in_place(code, line, writer) { return none }
      try memory.contents[index]
    }
  }

  if content.shape(program) == array.shape { content } else { none }
}

// Whether each pixel is loaded by one line just before a later line stores over it.
fn replaces_in_place(code: Loop, reader: Int, writer: Int) -> Bool {
  reader < writer
    and code.body.get(writer) is some(:store(_, _))
    and code.body.get(reader) is some(:set(_, :load(array)))
    and array.shape == code.shape
}

// Whether a statement applies the step's operation to the step's operands.
fn performs(
  program: Program,
  shape: Shape,
  statement: Statement,
  step: Value,
  source: Content?,
  registers: [Content?],
) -> Bool {
  match program.instructions[step] {
    :input(_) | :constant(_) => false
    :unary(operator, a) =>
      statement is :set(_, :unary(used, x)) and used == operator and holds(program, registers[x], a)
    :binary(operator, a, b) => statement is :set(_, :binary(used, x, y))
      and used == operator
      and holds(program, registers[x], a)
      and holds(program, registers[y], b)
    :select(a, b, c) => statement is :set(_, :select(x, y, z))
      and holds(program, registers[x], a)
      and holds(program, registers[y], b)
      and holds(program, registers[z], c)
    :filter(a, taps) => statement is :set(_, :filter(_, used))
      and are_same_taps(used, taps)
      and holds(program, source, a)
    :crop(a, window) =>
      statement is :set(_, :crop(_, used)) and used == window and holds(program, source, a)
    :total(total, span, a) => statement is :total(_, used, used_span, x)
      and (used, used_span) == (total, span)
      and holds(program, registers[x], a)
      and program.shape(a) == shape
  }
}

fn holds(program: Program, content: Content?, operand: Value) -> Bool {
  match content {
    none => false
    some(:value(value)) => value == operand
    some(:number(number)) => program.instructions[operand] is :constant(constant)
      and constant.bits() == number.bits()
      and program.shape(operand) == scalar
  }
}

fn Content.shape(self, program: Program) -> Shape? {
  if self is :value(value) { program.shapes.items.get(Int(value)) } else { scalar }
}

// Weights are compared by their bits, since one may be NaN.
fn are_same_taps(a: [Tap], b: [Tap]) -> Bool {
  a.size == b.size and every at in 0..a.size {
    a[at].down == b[at].down
      and a[at].right == b[at].right
      and a[at].weight.bits() == b[at].weight.bits()
  }
}
