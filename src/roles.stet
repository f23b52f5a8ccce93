// Decides which results may be dropped and computed again.
//
// An exposure's own images take few steps to rebuild, and have few readers. A stack takes many
// steps, and a flat field or an average has many readers. The product of the two tells them apart.

import ./bytecode { Program, Value, scalar }
import ./schedule { loop_shape, output_table, reads_same_pixel }

pub type Role =
  | kept       // It's computed once, and held until its last use. So is what isn't a step.
  | droppable  // It's held if there's room, and otherwise computed again.
  | transient  // It's never stored. Each loop that needs it computes it.

// Takes the steps that an output needs. One is kept if rebuilding it for each of its readers would
// take more than about `most_work` steps.
pub fn assign(program: Program, steps: [Value], most_work: Int) -> SideTable<Value, Role> {
  var casting = Casting { program, facts: SideTable.filled(program.instructions, Facts {}) }
  for step in steps { casting.count_reads(step) }

  is_output = output_table(program)
  for step in steps { casting.choose_role(step, is_output, most_work) }
  for step in reverse steps { casting.keep_running_results(step) }
  SideTable.filled_by(casting.facts.items, facts => facts.role)
}

// A result is needed once if it only goes into one stored result, which is itself computed once.
type Need = unknown | once_for(Value) | often

data Facts {
  role: Role = :kept,
  readers: Int = 0,
  needs_buffer: Bool = false,  // A reader can't share its loop.
  is_set_apart: Bool = false,
  need: Need = :unknown,

  // About how many steps it takes to compute from kept results. The second divides each
  // operand's steps among its readers.
  work: Int = 0,
  work_share: Int = 0,

  // The bytes that a loop reads to get it, counting just its share of an array with other readers.
  read_bytes: Int = 0,

  // The droppable images that a loop reads to get it.
  sources: List<Value> = [],
}

type Casting { program: read Program, facts: SideTable<Value, Facts> }

fn Casting.count_reads(edit self, step: Value) {
  if @program.is_total(step) { @facts[step].needs_buffer = true }
  for operand in arrays_read(@program, step) {
    edit facts = @facts[operand]
    facts.readers += 1
    facts.read_bytes = @program.shape(operand).bytes()
    if not reads_same_pixel(@program, step, operand) { facts.needs_buffer = true }
  }
}

fn Casting.choose_role(edit self, step: Value, is_output: SideTable<Value, Bool>, most_work: Int) {
  (operands, shape) = (arrays_read(@program, step), @program.shape(step))
  sources = @few_sources(step, operands)
  (work, work_share) = @work_from(operands)

  // Keeping it in place of an operand costs nothing, and carries on to the end of a stack.
  replaces_kept = operands.any(operand => {
    @facts[operand] is Facts { role: :kept, readers: 1, .. }
      and @program.is_step(operand)
      and not is_output[operand]
      and @program.shape(operand).bytes() >= shape.bytes()
  })

  readers = @facts[step].readers
  is_costly = work * readers > most_work and not @is_rescaled_input(step, operands)
  if is_output[step] or shape == scalar or replaces_kept or is_costly { return }

  // Storing a result takes a write and a read, so it may be cheaper not to even if there's room.
  read_bytes = operands.sum(operand => @facts[operand].read_bytes / @facts[operand].readers)
  edit facts = @facts[step]
  (facts.work, facts.work_share) = (work, work_share)
  if facts.needs_buffer or (readers > 1 and read_bytes / 2 >= shape.bytes()) {
    (facts.role, facts.sources) = (:droppable, [step])
  } else {
    (facts.role, facts.sources, facts.read_bytes) = (:transient, sources, read_bytes)
  }
}

// Such as a flat field divided by its mean. However many loops need it, they can as well read the
// input.
fn Casting.is_rescaled_input(self, step: Value, operands: [Value]) -> Bool {
  not @facts[step].needs_buffer
    and operands.filter(operand => @program.shape(operand) != scalar) is [image]
    and not @program.is_step(image)
    and reads_same_pixel(@program, step, image)
}

// Operands often come from the same steps, so adding up all of their work would be exponential.
// This returns the step's work, which is at least its longest chain, and its share of that of its
// operands.
fn Casting.work_from(self, operands: [Value]) -> (Int, Int) {
  var longest = 0, share = 1
  for operand in operands {
    facts = @facts[operand]
    longest = max(longest, facts.work)
    share += facts.work_share.ceil_div(facts.readers)
  }

  (max(longest + 1, share), share)
}

// A transient stack would need all of its exposures' images at once. So unless one operand already
// reads every source, all but the lightest are set apart, to be computed beforehand.
fn Casting.few_sources(edit self, step: Value, operands: [Value]) -> List<Value> {
  sources = @sources_of(step, operands)
  if operands.any(operand => @sources_of(step, [operand]).size == sources.size) { return sources }

  bearers = operands.filter(operand => not @sources_of(step, [operand]).is_empty())
  lightest = bearers.min_by(operand => @facts[operand].work)
  for operand in bearers {
    edit facts = @facts[operand]
    if not facts.needs_buffer and operand != lightest {
      (facts.role, facts.sources, facts.is_set_apart) = (:droppable, [operand], true)
    }
  }

  @sources_of(step, operands)
}

// Leaves out what's smaller than the step's loop, such as the totals of rows.
fn Casting.sources_of(self, step: Value, operands: [Value]) -> List<Value> {
  bytes = loop_shape(@program, step).bytes()
  var sources = List<Value>()
  for operand in operands {
    for source in @facts[operand].sources {
      if @program.shape(source).bytes() >= bytes { sources.push_unique(source) }
    }
  }

  sources
}

// Keeps the first links of a stack that's kept, so that they run at their own places in the order.
fn Casting.keep_running_results(edit self, step: Value) {
  edit facts = @facts[step]
  if facts.is_set_apart and facts.need is :once_for(_) { facts.role = :kept }

  is_own_work = facts.role is :kept or (facts.role is :droppable and facts.need is :once_for(_))
  need: Need = if is_own_work { :once_for(step) } else { facts.need }
  @program.instructions[step].each_operand(operand => {
    edit so_far = @facts[operand].need
    so_far = if so_far is :unknown or so_far == need { need } else { :often }
  })
}

fn arrays_read(program: Program, step: Value) -> List<Value> {
  var arrays = List<Value>()
  program.instructions[step].each_operand(operand => {
    if program.instructions[operand] is not :constant(_) { arrays.push_unique(operand) }
  })

  arrays
}
