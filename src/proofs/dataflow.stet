// Why loop code that passes the check computes the program's results. The proof goes from one line
// of a body to one pixel, to one loop, and then to all of the loops.

part of dataflow

// Some inputs, and the program's results for them.
spec data World { inputs: List<List<F32>>, images: List<Image> }

spec fn world_for(program: Program, inputs: [List<F32>]) -> World {
  World { inputs, images: meaning.results(program, inputs, program.instructions.size) }
}

spec fn World.is_for(self, program: Program) -> Bool {
  opaque

  every value in 0..program.instructions.size { is_result(program, @inputs, @images, value) }
}

pub spec fn is_result(program: Program, inputs: [List<F32>], images: [Image], value: Int) -> Bool {
  image = images.get(value) else return false
  if image.shape != shape_of(program, value) or image.pixels.size != image.shape.pixels() {
    return false
  }

  if program.instructions.get(value) is some(:input(_)) {
    identical(image.pixels, list_at(inputs, bytecode.input_count(program.instructions[..value])))
  } else {
    every at in 0..image.pixels.size {
      identical(image.pixels[at], meaning.result_pixel(program, images, value, at))
    }
  }
}

pub proof fn results_are_kept(program: Program, inputs: [List<F32>], count: Int, value: Int) {
  require meaning.are_inputs(program, inputs), 0 <= value < count <= program.instructions.size
  decreases count
  claim is_result(program, inputs, meaning.results(program, inputs, count), value)

  unfold meaning.results(program, inputs, count)
  (earlier, images) =
    (meaning.results(program, inputs, count - 1), meaning.results(program, inputs, count))
  prove every at in 0..shape_of(program, value).pixels() {
    identical(
      meaning.result_pixel(program, images, value, at),
      meaning.result_pixel(program, earlier, value, at),
    )
  } by {
    only_reads_earlier(program, earlier, images[count - 1], value, at)
  }

  if value < count - 1 { results_are_kept(program, inputs, count - 1, value) }
}

proof fn only_reads_earlier(program: Program, images: [Image], next: Image, value: Int, at: Int) {
  require 0 <= value <= images.size
  claim identical(
    meaning.result_pixel(program, images + [next], value, at),
    meaning.result_pixel(program, images, value, at),
  )

  if program.instructions.get(value) is some(instruction) {
    if instruction is :unary(_, a)
        | :total(_, _, a)
        | :filter(a, _)
        | :crop(a, _)
        | :binary(_, a, _)
        | :select(a, _, _) {
      operand_is_kept(program, images, next, value, a)
    }

    if instruction is :binary(_, _, b) | :select(_, b, _) {
      operand_is_kept(program, images, next, value, b)
    }

    if instruction is :select(_, _, c) { operand_is_kept(program, images, next, value, c) }
  }
}

proof fn operand_is_kept(
  program: Program,
  images: [Image],
  next: Image,
  value: Int,
  operand: Value,
) {
  require value <= images.size,
    program.instructions.get(value) is some(instruction) and instruction.reads(operand)
  claim identical(meaning.image_of(images + [next], operand), meaning.image_of(images, operand))
}

spec fn World.image(self, content: Content) -> Image {
  match content {
    :number(number) => Image { shape: scalar, pixels: [number] }
    :value(value) => meaning.image_of(@images, value)
  }
}

// The pixels that a total is of.
spec fn World.totaled(self, program: Program, content: Content) -> [F32] {
  if content is :value(value) and program.instructions.get(Int(value)) is some(:total(_, _, a)) {
    meaning.image_of(@images, a).pixels
  } else {
    []
  }
}

// The machine as it works on pixel `at`.
spec data Scene { world: World, machine: Machine, at: Int }

spec fn Scene.has_registers(self, shape: Shape, registers: [Content?]) -> Bool {
  @machine.registers.size == registers.size and every register in 0..registers.size {
    if registers[register] is some(content) {
      identical(@machine.registers[register], @world.image(content).repeated(shape, @at))
    }
  }
}

// Whether a buffer still has the pixels that the loop hasn't come to, just before a line runs.
spec fn Scene.has_old_pixels(self, code: Loop, memory: Memory, line: Int, buffer: Int) -> Bool {
  some(some(content)) = memory.contents.get(buffer) else return true
  writer = memory.written_at.get(buffer) else return true
  (pixels, expected) = (list_at(@machine.buffers, buffer), @world.image(content).pixels)
  if writer == no_line { return identical(pixels, expected) }
  code.body.get(writer) is not some(:store(_, _))
    or every at in @at + Int(writer < line)..code.shape.pixels() {
      identical(pixel_at(pixels, at), pixel_at(expected, at))
    }
}

spec fn Scene.is_ready(self, program: Program, code: Loop, memory: Memory, line: Int) -> Bool {
  @world.is_for(program)
    and 0 <= @at < code.shape.pixels()
    and every buffer in 0..memory.contents.size { @has_old_pixels(code, memory, line, buffer) }
}

// Whether a line has in hand its share of this content.
spec fn Scene.yields(
  self,
  program: Program,
  shape: Shape,
  statement: Statement,
  content: Content,
) -> Bool {
  image = @world.image(content)
  match statement {
    :set(_, expression) => identical(
      meaning.evaluate(expression, @world.inputs, @machine, shape, @at),
      image.repeated(shape, @at),
    )
    :store(_, register) =>
      identical(pixel_at(@machine.registers, register), pixel_at(image.pixels, @at))
    :total(_, total, span, register) => {
      (pixels, size) = (@world.totaled(program, content), run_size(span, shape))
      pixels.size == shape.pixels()
        and identical(pixel_at(@machine.registers, register), pixel_at(pixels, @at))
        and identical(
          pixel_at(image.pixels, @at / size),
          total_of(total, run_at(pixels, size, @at / size)),
        )
    }
  }
}

spec fn is_sound(
  program: Program,
  code: Loop,
  memory: Memory,
  registers: [Content?],
  line: Int,
  content: Content,
) -> Bool {
  opaque

  statement = code.body.get(line) else return false
  if statement.target(code.shape) is some(array) and content.shape(program) != array.shape {
    return false
  }

  every scene: Scene {
    if scene.is_ready(program, code, memory, line) and scene.has_registers(code.shape, registers) {
      scene.yields(program, code.shape, statement, content)
    }
  }
}

// Whether reading an array gives this content, or at least the pixel of it that a load needs.
spec fn Scene.finds(self, code: Loop, line: Int, array: Array, content: Content) -> Bool {
  (found, expected) =
    (meaning.image_in(array, @world.inputs, @machine.buffers), @world.image(content))
  if code.body.get(line) is some(:set(_, :load(_))) {
    identical(found.repeated(code.shape, @at), expected.repeated(code.shape, @at))
  } else {
    identical(found, expected)
  }
}

spec fn is_found(
  program: Program,
  code: Loop,
  memory: Memory,
  line: Int,
  array: Array,
  content: Content,
) -> Bool {
  opaque

  every scene: Scene {
    if scene.is_ready(program, code, memory, line) { scene.finds(code, line, array, content) }
  }
}

spec fn stands_for(program: Program, content: Content, operand: Value) -> Bool {
  opaque

  every world: World {
    if world.is_for(program) {
      identical(world.image(content), meaning.image_of(world.images, operand))
    }
  }
}

spec fn Memory.is_idle(self) -> Bool {
  @written_at.size == @contents.size and every line in @written_at { line == no_line }
}

// Whether `written_at` has just the writes of these lines.
spec fn Memory.has_writes(self, body: [Statement], from: Int, to: Int) -> Bool {
  are_noted = every line in from..to {
    if body.get(line) is some(statement) and statement.written_buffer() is some(buffer) {
      @written_at.get(buffer) == line
    }
  }

  are_noted and @written_at.size == @contents.size and every buffer, line in @written_at {
    line == no_line
      or (from <= line < to
        and body.get(line) is some(statement)
        and statement.written_buffer() is some(written)
        and written == buffer)
  }
}

// All that the check found out about one loop, with the registers before each line and after the
// last.
spec data Trace {
  program: Program,
  code: Loop,
  planned: List<Buffer>,
  memory: Memory,
  results: List<Content>,
  registers: List<List<Content?>>,
}

spec fn after_line(registers: [Content?], statement: Statement, content: Content) -> [Content?] {
  if statement is :set(register, _) and register < registers.size {
    registers.with_item_at(register, content)
  } else {
    registers
  }
}

spec fn is_followed(
  program: Program,
  code: Loop,
  memory: Memory,
  results: [Content],
  history: [List<Content?>],
) -> Bool {
  results.size <= code.body.size
    and history.size == results.size + 1
    and (every registers in history { registers.size == code.register_count })
    and (every content in history[0] { content is none })
    and every line in 0..results.size {
      is_sound(program, code, memory, history[line], line, results[line])
        and identical(history[line + 1], after_line(history[line], code.body[line], results[line]))
    }
}

spec fn Trace.is_checked(self) -> Bool {
  opaque

  @results.size == @code.body.size
    and is_followed(@program, @code, @memory, @results, @registers)
    and @memory.has_writes(@code.body, 0, @code.body.size)
    and @memory.contents.size == @planned.size
    and has_room(@code, @planned)
}

spec fn has_room(code: Loop, planned: [Buffer]) -> Bool {
  every statement in code.body {
    if statement.target(code.shape) is some(Array { place: :buffer(index), shape }) {
      planned.get(index) is some(buffer) and buffer.bytes == 4 * shape.pixels()
    }
  }
}

// Whether a buffer has all that its writer has made of the pixels so far.
spec fn Trace.has_new_pixels(self, scene: Scene, line: Int, buffer: Int) -> Bool {
  writer = @memory.written_at.get(buffer) else return true
  statement = @code.body.get(writer) else return true
  content = @results.get(writer) else return true
  (pixels, expected) = (list_at(scene.machine.buffers, buffer), scene.world.image(content).pixels)
  done = scene.at + Int(writer < line)
  :total(_, _, span, _) = statement else return start_alike(pixels, expected, done)
  gathered = list_at(scene.machine.gathered, writer)
  gathered.size == done
    and start_alike(gathered, scene.world.totaled(@program, content), done)
    and start_alike(pixels, expected, done / run_size(span, @code.shape))
}

spec fn start_alike(a: [F32], b: [F32], count: Int) -> Bool {
  every at in 0..count { identical(pixel_at(a, at), pixel_at(b, at)) }
}

spec fn Trace.describes_buffer(self, scene: Scene, line: Int, buffer: Int) -> Bool {
  opaque

  @planned.get(buffer)?.bytes == 4 * list_at(scene.machine.buffers, buffer).size
    and scene.has_old_pixels(@code, @memory, line, buffer)
    and @has_new_pixels(scene, line, buffer)
}

// What's true just before each line runs.
spec fn Trace.describes(self, scene: Scene, line: Int) -> Bool {
  opaque

  scene.machine.buffers.size == @planned.size
    and scene.machine.gathered.size == @code.body.size
    and @registers.get(line) is some(registers)
    and scene.has_registers(@code.shape, registers)
    and every buffer in 0..@planned.size { @describes_buffer(scene, line, buffer) }
}

spec fn Scene.after(self, code: Loop, line: Int) -> Scene {
  Scene { ..self, machine: meaning.execute(code, @world.inputs, @machine, @at, line) }
}

proof fn one_line(trace: Trace, scene: Scene, line: Int) {
  require trace.is_checked(), scene.world.is_for(trace.program), trace.describes(scene, line)
  require 0 <= line < trace.code.body.size, 0 <= scene.at < trace.code.shape.pixels()
  claim trace.describes(scene.after(trace.code, line), line + 1)

  (code, next) = (trace.code, scene.after(trace.code, line))
  unfold trace.is_checked()
  prove every buffer in 0..trace.planned.size {
    scene.has_old_pixels(code, trace.memory, line, buffer)
  }

  prove every buffer in 0..trace.planned.size {
    trace.describes_buffer(next, line + 1, buffer)
  } by {
    if trace.memory.written_at[buffer] == line {
      writes_its_buffer(trace, scene, line, buffer)
    } else {
      // A line changes no buffer but the one that it writes.
      leaves_other_buffers(trace, scene, line, buffer)
    }
  }
}

proof fn leaves_other_buffers(trace: Trace, scene: Scene, line: Int, buffer: Int) {
  require trace.memory.has_writes(trace.code.body, 0, trace.code.body.size),
    trace.describes_buffer(scene, line, buffer)
  require 0 <= line < trace.code.body.size,
    0 <= buffer < trace.memory.written_at.size,
    trace.memory.written_at[buffer] != line
  claim trace.describes_buffer(scene.after(trace.code, line), line + 1, buffer)
}

proof fn writes_its_buffer(trace: Trace, scene: Scene, line: Int, buffer: Int) {
  spec code = trace.code

  require 0 <= line < code.body.size,
    0 <= scene.at < code.shape.pixels(),
    0 <= buffer < scene.machine.buffers.size
  require trace.results.size == code.body.size, scene.machine.gathered.size == code.body.size
  require trace.memory.written_at.get(buffer) == line,
    code.body[line].written_buffer() is some(written) and written == buffer
  require has_room(code, trace.planned), trace.describes_buffer(scene, line, buffer)
  require scene.yields(trace.program, code.shape, code.body[line], trace.results[line])

  claim trace.describes_buffer(scene.after(code, line), line + 1, buffer)

  (at, next) = (scene.at, scene.after(code, line))
  unfold trace.describes_buffer(scene, line, buffer)
  unfold meaning.execute(code, scene.world.inputs, scene.machine, at, line)
  if code.body[line] is :total(_, _, span, _) {
    size = run_size(span, code.shape)
    (gathered, all) = (
      list_at(next.machine.gathered, line),
      scene.world.totaled(trace.program, trace.results[line]),
    )
    prove gathered.size == at + 1 and start_alike(gathered, all, at + 1)
    run_ends(gathered, all, size, at)
    run_is_inside(span, code.shape, at)
    prove at / size < list_at(scene.machine.buffers, buffer).size
  }

  prove next.has_old_pixels(code, trace.memory, line + 1, buffer)
  prove trace.has_new_pixels(next, line + 1, buffer)
  unfold trace.describes_buffer(next, line + 1, buffer)
}

proof fn run_ends(gathered: [F32], all: [F32], size: Int, at: Int) {
  require size > 0, 0 <= at < all.size, gathered.size == at + 1, start_alike(gathered, all, at + 1)
  claim (at + 1) / size == at / size + Int((at + 1) % size == 0)
  claim if (at + 1) % size == 0 {
    identical(run_at(gathered, size, at / size), run_at(all, size, at / size))
  }
}

proof fn run_is_inside(span: Span, shape: Shape, at: Int) {
  spec count = if span is :each_row { Int(shape.rows) } else { 1 }

  claim if 0 <= at < shape.pixels() { 0 <= at / run_size(span, shape) < count }
  claim shape.pixels() / run_size(span, shape) == count
}

proof fn some_lines(trace: Trace, scene: Scene, count: Int) {
  require trace.is_checked(), scene.world.is_for(trace.program), trace.describes(scene, 0)
  require 0 <= count <= trace.code.body.size, 0 <= scene.at < trace.code.shape.pixels()
  decreases count
  claim trace.describes(scene.after_lines(trace.code, count), count)

  if count > 0 {
    some_lines(trace, scene, count - 1)
    one_line(trace, scene.after_lines(trace.code, count - 1), count - 1)
  }
}

spec fn Scene.after_lines(self, code: Loop, count: Int) -> Scene {
  Scene { ..self, machine: meaning.after_statements(code, @world.inputs, @machine, @at, count) }
}

spec fn World.before_pixel(self, code: Loop, buffers: [List<F32>], at: Int) -> Scene {
  Scene {
    world: self,
    machine: meaning.after_pixels(code, @inputs, meaning.starting(code, buffers), at),
    at,
  }
}

// Whether each buffer has its planned size, and whatever it's said to hold.
spec fn World.is_in(self, buffers: [List<F32>], planned: [Buffer], contents: [Content?]) -> Bool {
  meaning.are_buffers(planned, buffers)
    and contents.size == buffers.size
    and every buffer in 0..contents.size {
      if contents[buffer] is some(content) { identical(buffers[buffer], @image(content).pixels) }
    }
}

proof fn some_pixels(trace: Trace, world: World, buffers: [List<F32>], count: Int) {
  require trace.is_checked(), world.is_for(trace.program), 0 <= count <= trace.code.shape.pixels()
  require world.is_in(buffers, trace.planned, trace.memory.contents)
  decreases count
  claim trace.describes(world.before_pixel(trace.code, buffers, count), 0)

  code = trace.code
  if count > 0 {
    scene = world.before_pixel(code, buffers, count - 1)
    some_pixels(trace, world, buffers, count - 1)
    some_lines(trace, scene, code.body.size)
  }
}

spec fn Memory.becomes(self, contents: [Content?], results: [Content]) -> Bool {
  contents.size == @contents.size and every buffer in 0..contents.size {
    line = @written_at.get(buffer) else no_line
    identical(
      contents[buffer],
      if 0 <= line < results.size { some(results[line]) } else { @contents[buffer] },
    )
  }
}

proof fn one_loop(trace: Trace, world: World, buffers: [List<F32>], contents: [Content?]) {
  require trace.is_checked(),
    world.is_for(trace.program),
    trace.memory.becomes(contents, trace.results)
  require world.is_in(buffers, trace.planned, trace.memory.contents)
  claim world.is_in(meaning.after_loop(trace.code, world.inputs, buffers), trace.planned, contents)

  scene = world.before_pixel(trace.code, buffers, trace.code.shape.pixels())
  some_pixels(trace, world, buffers, scene.at)
  prove every buffer in 0..contents.size {
    trace.planned[buffer].bytes == 4 * scene.machine.buffers[buffer].size
      and if contents[buffer] is some(content) {
        identical(scene.machine.buffers[buffer], world.image(content).pixels)
      }
  } by {
    last_pixel(trace, scene, contents, buffer)
  }
}

proof fn last_pixel(trace: Trace, scene: Scene, contents: [Content?], buffer: Int) {
  spec pixels = list_at(scene.machine.buffers, buffer)

  require trace.is_checked(),
    scene.world.is_for(trace.program),
    trace.memory.becomes(contents, trace.results)
  require 0 <= buffer < contents.size,
    scene.at == trace.code.shape.pixels(),
    trace.describes_buffer(scene, 0, buffer)

  claim trace.planned.get(buffer)?.bytes == 4 * pixels.size
  claim if contents[buffer] is some(content) {
    identical(pixels, scene.world.image(content).pixels)
  }

  line = trace.memory.written_at[buffer]
  if line != no_line and trace.code.body[line] is :total(_, _, span, _) {
    run_is_inside(span, trace.code.shape, 0)
  }
}

proof fn one_more_loop(trace: Trace, loops: [Loop], index: Int, contents: [Content?]) {
  require trace.is_checked(), trace.memory.becomes(contents, trace.results)
  require 0 <= index < loops.size, identical(loops[index], trace.code)
  require leaves(trace.program, loops, index, trace.planned, trace.memory.contents)
  claim leaves(trace.program, loops, index + 1, trace.planned, contents)

  (program, planned) = (trace.program, trace.planned)
  prove every inputs: List<List<F32>>, start: List<List<F32>> {
    if meaning.are_inputs(program, inputs) and meaning.are_buffers(planned, start) {
      world_for(program, inputs)
        .is_in(meaning.after_loops(loops, inputs, start, index + 1), planned, contents)
    }
  } by {
    has_results(program, inputs)
    one_loop(
      trace,
      world_for(program, inputs),
      meaning.after_loops(loops, inputs, start, index),
      contents,
    )
  }
}

proof fn has_results(program: Program, inputs: [List<F32>]) {
  require meaning.are_inputs(program, inputs)
  claim world_for(program, inputs).is_for(program)

  (world, count) = (world_for(program, inputs), program.instructions.size)
  prove every value in 0..count { is_result(program, inputs, world.images, value) } by {
    results_are_kept(program, inputs, count, value)
  }
}
