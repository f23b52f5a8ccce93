// Translates a loop's code for the machine that runs it. That machine has one accumulator, so a
// chain of steps stays in the processor's registers, and a result is only saved if it's needed
// later.

import ./bytecode { Binary, Shape, Tap, Total, Unary, scalar }
import ./loop_code { Array, Expression, Loop, Place, Statement }

// Where a loop's register is kept while it isn't in the accumulator.
pub type Slot = u32

// A Binary, or one with its operands swapped.
pub type Operator =
  | add
  | subtract
  | subtract_from
  | multiply
  | divide
  | divide_into
  | min
  | max
  | less
  | greater
  | equal

// An operation on the accumulator. Its u32 is an index into one of the Kernel's lists.
pub type Operation =
  | number(F32)
  | recall(Slot)
  | load(u32)    // From a source with the loop's shape.
  | window(u32)  // From a source that's cropped or repeated.
  | filter(u32)
  | reload(u32)  // From a target, before it's replaced.
  | unary(Unary)
  | square
  | with_slot(Operator, Slot)
  | with_number(Operator, F32)
  | select(Slot, Slot)  // The accumulator is the mask.
  | select_or_number(Slot, F32)

  // The rest leave the accumulator as it is.
  | fetch_source(u32)  // Asks the processor for pixels that a later strip will need.
  | fetch_target(u32)
  | save(Slot)
  | store(u32)
  | total(u32)
  | estimate(u32)  // Adds to a sum of the whole image, in any order.
  | count(u32)     // The same, for a mask.

// The loop's pixel (y, x) is the place's pixel `first + y * row_step + x * column_step`.
pub data Source {
  place: Place,
  first: Size = 0,
  row_step: Size,
  column_step: Size = 1,
  taps: List<Tap> = [],
}

pub fn Source.index_of(self, row: Size, column: Size) -> Int {
  @first + row * @row_step + column * @column_step
}

// A buffer that's written as the loop goes, with a number for each pixel or for each row.
pub data Target { buffer: Size, is_by_row: Bool }

// How many numbers a target gets from this many pixels.
pub fn Target.share_of(self, pixels: Size, shape: Shape) -> Size {
  if @is_by_row { pixels / shape.columns } else { pixels }
}

// A total of the whole image has no target, since it's written once the loop has ended.
pub data Tally { total: Total, buffer: Size, target: u32? }

pub data Kernel {
  shape: Shape,
  slot_count: Size = 0,
  fetch_count: Size = 0,
  operations: List<Operation> = [],
  sources: List<Source> = [],
  targets: List<Target> = [],
  tallies: List<Tally> = [],
}

// What a filter adds its taps to. Unlike 0, it leaves every number as it is, including -0.
pub const filter_start = F32(-0.0)

// A loop with fewer would be over before anything that it fetched arrived.
const fewest_pixels_to_fetch = 512

// Returns a kernel for those of the loop's stores and totals that are wanted, and what they need.
// `number_in` reads an array that has one pixel.
pub fn compile(
  code: Loop,
  is_wanted: fn(Statement) -> Bool,
  number_in: fn(Place) -> F32,
) -> Kernel {
  var nodes = nodes_of(code, number_in), target_of = Map<Size, u32>()
  var kernel = Kernel { shape: code.shape }
  for at, statement in reverse code.body {
    nodes[at].is_needed = if statement is :set(_, _) {
      nodes[at].uses_left > 0
    } else {
      is_wanted(statement)
    }

    node = nodes[at]
    if not node.is_needed { continue }
    for operand in node.operands[..node.operand_count] { nodes[operand].uses_left += 1 }
    if statement is :store(buffer, _) | :total(buffer, _, :each_row, _) {
      target_of[buffer] = u32(kernel.targets.size)
      kernel.targets.push(Target { buffer, is_by_row: statement is not :store(_, _) })
    }
  }

  var compiler = Compiler {
    body: code.body,
    kernel,
    nodes,
    target_of,
    slot_of: List.filled(code.register_count, none),
  }

  compiler.move_stores_up()
  for at in 0..code.body.size { compiler.translate(at) }
  if code.shape.pixels() >= fewest_pixels_to_fetch { compiler.kernel.add_fetches() }
  compiler.kernel
}

fn nodes_of(code: Loop, number_in: fn(Place) -> F32) -> List<Node> {
  var nodes = List<Node>(), node_in = List.filled(code.register_count, 0)
  for at, statement in code.body {
    var node = Node {}
    each_register(statement, operand => {
      node.operands[node.operand_count] = node_in[operand]
      node.operand_count += 1
    })

    if statement is :set(register, expression) {
      (node.register, node.number) = (register, number_from(expression, number_in))
      node_in[register] = at
    }

    nodes.push(node)
  }

  nodes
}

// Works out an expression that reads an array of one pixel.
fn number_from(expression: Expression, number_in: fn(Place) -> F32) -> F32? {
  match expression {
    :load(array) | :crop(array, _) if array.shape == scalar => number_in(array.place)
    :filter(array, taps) if array.shape == scalar => {
      var sum = filter_start
      for tap in taps { sum += tap.weight * number_in(array.place) }
      sum
    }
    else => none
  }
}

// Visits the registers that a statement reads.
fn each_register(statement: Statement, visit: fn(Size)) {
  match statement {
    :set(_, :load(_) | :crop(_, _) | :filter(_, _)) => {}
    :set(_, :unary(_, a)) | :store(_, a) | :total(_, _, _, a) => visit(a)
    :set(_, :binary(_, a, b)) => for register in [a, b] { visit(register) }
    :set(_, :select(mask, a, b)) => for register in [mask, a, b] { visit(register) }
  }
}

// Has the kernel fetch its arrays ahead of time. The fetches are spread among the other operations,
// so that memory is kept busy while those compute.
fn Kernel.add_fetches(edit self) {
  fetches = @operations.filter_map(operation => match operation {
    :load(source) | :window(source) | :filter(source) if @sources[source].column_step > 0 =>
      some(Operation.fetch_source(source))
    :store(target) => some(Operation.fetch_target(target))
    else => none
  })

  var operations = List<Operation>(), placed = 0
  for at, operation in @operations {
    if placed * @operations.size <= at * fetches.size and placed < fetches.size {
      operations.push(fetches[placed])
      placed += 1
    }

    operations.push(operation)
  }

  (@operations, @fetch_count) = (operations, fetches.size)
}

// Has its sums added up in order, which takes running all of it as one band.
pub fn Kernel.in_order(take self) -> Kernel {
  for edit operation in @operations {
    if operation is :estimate(tally) | :count(tally) { operation = :total(tally) }
  }

  self
}

// What's known of one statement. Its operands are the statements that set them.
type Node {
  operands: [Int; 3] = [0; 3],
  operand_count: Size = 0,
  is_needed: Bool = false,
  uses_left: Size = 0,
  register: Size = 0,
  slot: Slot? = none,        // Once it has been saved.
  number: F32? = none,       // If it's the same for every pixel.
  early_store: u32? = none,  // The target that it goes to as soon as it's computed.
}

type Compiler {
  body: [Statement],
  kernel: Kernel,
  nodes: List<Node>,
  target_of: Map<Size, u32>,
  slot_of: List<Slot?>,  // For each register that has needed one.
  held: Int? = none,     // The statement whose result is in the accumulator.
}

// Loop code stores its results last. That only matters until the buffer's old pixel has been read.
fn Compiler.move_stores_up(edit self) {
  var read_at = List.filled(@kernel.targets.size, -1)
  for at, statement in @body {
    if not @nodes[at].is_needed { continue }
    if statement is :set(_, :load(array)) and @target_in(array) is some(target) {
      read_at[target] = at
    } else if statement is :store(buffer, _) {
      (result, target) = (@nodes[at].operands[0], @target_of[buffer])
      edit node = @nodes[result]
      if read_at[target] < result and node.number is none { node.early_store = target }
    }
  }
}

// The target that would replace the array as the loop goes.
fn Compiler.target_in(self, array: Array) -> u32? {
  :buffer(buffer) = array.place else return none
  @target_of.get(buffer)
}

fn Compiler.translate(edit self, at: Size) {
  node = @nodes[at]
  if not node.is_needed or node.number is not none { return }
  match @body[at] {
    :set(_, expression) => {
      @emit(@operation_for(expression, node.operands))
      @held = at
      if node.early_store is some(target) { @store(at, target) }
    }
    :store(buffer, _) => if @nodes[node.operands[0]].early_store is none {
      @store(node.operands[0], @target_of[buffer])
    }
    :total(buffer, total, span, _) => {
      @bring(node.operands[0])
      tally = @add_tally(buffer, total)
      is_mask = @body[node.operands[0]] is :set(_, :binary(:less | :equal, _, _))
      @emit(match (total, span) {
        (:sum, :whole_image) => if is_mask { :count(tally) } else { :estimate(tally) }
        else => :total(tally)
      })
    }
  }
}

fn Compiler.store(edit self, result: Int, target: u32) {
  @bring(result)
  @emit(:store(target))
}

// Gets the operands ready, and returns the operation that replaces the accumulator with the result.
fn Compiler.operation_for(edit self, expression: Expression, operands: [Int; 3]) -> Operation {
  (a, b, c) = (operands[0], operands[1], operands[2])
  match expression {
    :load(array) => @load(array)
    :crop(array, window) => {
      first = window.top * array.shape.columns + window.left
      :window(@add_source(Source { place: array.place, first, row_step: array.shape.columns }))
    }
    :filter(array, taps) =>
      :filter(@add_source(Source { place: array.place, row_step: array.shape.columns, taps }))
    :unary(operator, _) => {
      @consume(a)
      :unary(operator)
    }
    :binary(:multiply, _, _) if a == b => {
      @bring(a)
      @consume(a)
      :square
    }
    :binary(binary, _, _) => {
      is_swapped = @held != a and (@held == b or @nodes[a].number is not none)
      (first, second) = if is_swapped { (b, a) } else { (a, b) }
      operator = operator_for(binary, is_swapped)
      operation: Operation = if @nodes[second].number is some(number) {
        :with_number(operator, number)
      } else {
        :with_slot(operator, @in_slot(second))
      }

      @consume(first)
      operation
    }
    :select(_, _, _) => {
      operation: Operation = if @nodes[c].number is some(number) {
        :select_or_number(@in_slot(b), number)
      } else {
        :select(@in_slot(b), @in_slot(c))
      }

      @consume(a)
      operation
    }
  }
}

table operator_for(binary: Binary, is_swapped: Bool) -> Operator {
  :add      | _     => :add
  :subtract | false => :subtract
  :subtract | true  => :subtract_from
  :multiply | _     => :multiply
  :divide   | false => :divide
  :divide   | true  => :divide_into
  :min      | _     => :min
  :max      | _     => :max
  :less     | false => :less
  :less     | true  => :greater
  :equal    | _     => :equal
}

fn Compiler.load(edit self, array: Array) -> Operation {
  if @target_in(array) is some(target) {
    @vacate()
    return :reload(target)
  }

  source = @add_source(Source {
    place: array.place,
    row_step: if array.shape.rows == 1 { 0 } else { array.shape.columns },
    column_step: Int(array.shape.columns > 1),
  })

  if array.shape == @kernel.shape { :load(source) } else { :window(source) }
}

// Adds a source that's about to be read into the accumulator.
fn Compiler.add_source(edit self, take source: Source) -> u32 {
  @vacate()
  @kernel.sources.push(source)
  u32(@kernel.sources.size - 1)
}

fn Compiler.add_tally(edit self, buffer: Size, total: Total) -> u32 {
  @kernel.tallies.push(Tally { total, buffer, target: @target_of.get(buffer) })
  u32(@kernel.tallies.size - 1)
}

// Uses a result from the accumulator, and leaves it there.
fn Compiler.bring(edit self, result: Int) {
  if @held != result {
    @vacate()
    node = @nodes[result]
    @emit(
      if node.number is some(number) {
        :number(number)
      } else {
        :recall(node.slot else panic("a result is saved before it's replaced"))
      }
    )
    @held = result
  }

  @nodes[result].uses_left -= 1
}

// Uses a result from the accumulator, which is then replaced.
fn Compiler.consume(edit self, result: Int) {
  @bring(result)
  @vacate()
}

// Uses a result from its slot.
fn Compiler.in_slot(edit self, result: Int) -> Slot {
  if @nodes[result].slot is some(slot) {
    @nodes[result].uses_left -= 1
    return slot
  }

  @bring(result)
  @save(result)
}

// Lets the accumulator be replaced.
fn Compiler.vacate(edit self) {
  result = @held.take() else return
  node = @nodes[result]
  if node.uses_left > 0 and node.slot is none and node.number is none { _ = @save(result) }
}

fn Compiler.save(edit self, result: Int) -> Slot {
  register = @nodes[result].register
  slot = @slot_of[register] else {
    @kernel.slot_count += 1
    Slot(@kernel.slot_count - 1)
  }

  (@slot_of[register], @nodes[result].slot) = (slot, slot)
  @emit(:save(slot))
  slot
}

fn Compiler.emit(edit self, operation: Operation) { @kernel.operations.push(operation) }
