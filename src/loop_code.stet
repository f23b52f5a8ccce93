// Turns each group of steps into the code that runs for one pixel.

import ./buffers { Placement }
import ./bytecode { Binary, Program, Shape, Span, Tap, Total, Unary, Value, Window, scalar }
import ./schedule { Schedule, loop_shape }

// Holds one pixel. Each loop numbers its own from 0.
pub type Register = Size

pub type Place = input(Size) | buffer(Size) | constant(F32)
pub data Array { place: Place, shape: Shape }

pub type Expression =
  | load(Array)  // An array with one row or one column is repeated to fit the loop.
  | crop(Array, Window)
  | filter(Array, List<Tap>)
  | unary(Unary, Register)
  | binary(Binary, Register, Register)
  | select(Register, Register, Register)

pub type Statement =
  | set(Register, Expression)           // The expression never reads the register that's being set.
  | store(Size, Register)               // Writes this pixel of a buffer.
  | total(Size, Total, Span, Register)  // The buffer is written when the row or the loop ends.

// The array that a statement reads.
pub fn Statement.source(self) -> Array? {
  if self is :set(_, :load(array) | :crop(array, _) | :filter(array, _)) { array } else { none }
}

pub fn Statement.written_buffer(self) -> Size? {
  if self is :store(buffer, _) | :total(buffer, _, _, _) { buffer } else { none }
}

// The array that a statement writes, in a loop of this shape.
pub fn Statement.target(self, shape: Shape) -> Array? {
  match self {
    :set(_, _) => none
    :store(buffer, _) => Array { place: :buffer(buffer), shape }
    :total(buffer, _, :whole_image, _) => Array { place: :buffer(buffer), shape: scalar }
    :total(buffer, _, :each_row, _) => Array {
      place: :buffer(buffer),
      shape: Shape { ..shape, columns: 1 },
    }
  }
}

// The body runs once for each pixel of the shape, a row at a time.
pub data Loop { shape: Shape, steps: List<Value>, register_count: Size, body: List<Statement> }

pub fn write_loops(program: Program, schedule: Schedule, placement: Placement) -> List<Loop> {
  claim result.size == schedule.loops.size
  claim every index, code in result { code.steps == schedule.loops[index] }

  blank = Loop { shape: scalar, steps: [], register_count: 0, body: [] }
  var loops = List.filled(schedule.loops.size, blank)
  loops.parallel_chunks(max(fewest_loops_per_batch, loops.size / batches), (first, edit batch) => {
    var writer = Writer {
      program,
      placement,
      slots: SideTable<Value, Slot>.filled(program.instructions, Slot {}),
    }

    for at, edit code in batch { code = writer.write_loop(schedule.loops[first + at]) }
  })

  loops
}

// Each batch of loops is written on one core, and needs slots of its own.
const batches = 8
const fewest_loops_per_batch = 1_000

// A value's part in the loop that's being written. Between loops, every Slot is blank. A blank one
// is all zeros, so the slots that a batch doesn't use take no memory.
type Slot { register: u32 = 0, has_register: Bool = false, uses_left: u32 = 0 }

type Writer {
  program: read Program,
  placement: read Placement,
  slots: SideTable<Value, Slot>,
  body: List<Statement> = [],
  register_count: Size = 0,
  free_registers: List<Register> = [],
}

fn Writer.write_loop(edit self, steps: [Value]) -> Loop {
  claim result.steps == steps

  for step in steps {
    each_register_operand(@program, step, operand => { @slots[operand].uses_left += 1 })
    if @store_buffer(step) is not none { @slots[step].uses_left += 1 }
  }

  for step in steps {
    @write_step(step)
    each_register_operand(@program, step, operand => @release(operand))
  }

  // Stores come after every load, so that a result may replace an array that this loop reads.
  for step in steps {
    buffer = @store_buffer(step) else continue
    register = @register_of(step)
    @body.push(:store(buffer, register))
    @release(step)
  }

  // The copy has no room to spare, and the next loop can use the original's.
  body = copy @body
  @body.clear()
  @free_registers.clear()
  Loop {
    shape: loop_shape(@program, steps[0]),
    steps: copy steps,
    register_count: replace(edit @register_count, 0),
    body,
  }
}

// A filter and a crop read straight from memory.
fn each_register_operand(program: Program, step: Value, visit: fn(Value)) {
  instruction = program.instructions[step]
  if instruction is not :filter(_, _) | :crop(_, _) { instruction.each_operand(visit) }
}

// The buffer that a step's register has to be stored in, if any. A total writes its own.
fn Writer.store_buffer(self, step: Value) -> Size? {
  if @program.is_total(step) { none } else { @placement.buffer_of[step] }
}

fn Writer.write_step(edit self, step: Value) {
  expression: Expression = match @program.instructions[step] {
    :input(_) | :constant(_) => panic("only steps are scheduled")
    :unary(operator, a) => :unary(operator, @register_of(a))
    :binary(operator, a, b) => :binary(operator, @register_of(a), @register_of(b))
    :select(mask, a, b) => :select(@register_of(mask), @register_of(a), @register_of(b))
    :filter(image, taps) => :filter(@array(image), taps)
    :crop(image, window) => :crop(@array(image), window)
    :total(total, span, image) => {
      register = @register_of(image)
      @body.push(:total(@buffer_of(step), total, span, register))
      return
    }
  }

  _ = @set(step, expression)
}

// Loads the value, unless it's already in a register.
fn Writer.register_of(edit self, value: Value) -> Register {
  if @slots[value].has_register {
    @slots[value].register
  } else {
    @set(value, :load(@array(value)))
  }
}

fn Writer.set(edit self, value: Value, take expression: Expression) -> Register {
  register = @free_registers.pop() else {
    @register_count += 1
    @register_count - 1
  }

  (@slots[value].register, @slots[value].has_register) = (u32(register), true)
  @body.push(:set(register, expression))
  register
}

fn Writer.release(edit self, value: Value) {
  edit slot = @slots[value]
  slot.uses_left -= 1
  if slot.uses_left == 0 {
    if not replace(edit slot.has_register, false) { panic("a value that's used has a register") }
    @free_registers.push(slot.register)
  }
}

fn Writer.array(self, value: Value) -> Array {
  place: Place = match @program.instructions[value] {
    :input(_) => :input(@program.inputs.partition_point(input => input < value))
    :constant(number) => :constant(number)
    else => :buffer(@buffer_of(value))
  }

  Array { place, shape: @program.shape(value) }
}

fn Writer.buffer_of(self, step: Value) -> Size {
  @placement.buffer_of[step] else panic("a result that another loop reads is stored")
}
