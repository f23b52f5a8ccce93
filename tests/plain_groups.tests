// The plain version of src/groups.stet, which has to make exactly the same merges. It works out the
// memory of every group between the two from scratch, so it's slow when they're far apart.

import ../src/bytecode { Program, Shape, Value }
import ../src/schedule { Schedule, loop_shape, no_loop, output_table, reads_same_pixel }

// A group is named by one of its steps, its leader.
type Leader = Value

// A result of another group. Inputs aren't listed, since no group waits for them.
data Read { value: Value, is_same_pixel: Bool }

// What a group needs from memory, and what it leaves there.
type Footprint {
  reads: List<Read> = [],  // Each value once, in ascending order.
  stored_bytes: Int = 0,
  stored_images: Int = 0,  // How many of the stored results aren't totals.
}

type Group {
  shape: Shape,
  footprint: Footprint = Footprint {},
  usage: Usage = Usage {},

  // The order is a linked list, whose ranks rise along it.
  rank: Int = no_loop,
  previous: Leader? = none,
  next: Leader? = none,

  // The latest attempt to merge in which this group had to follow the pair, or to precede it.
  follows_in: Int = 0,
  precedes_in: Int = 0,
}

// The bytes in use while a group runs, and once it has ended.
data Usage { during: Int = 0, after: Int = 0 }

// How other groups use a step's result.
type Readers {
  is_output: Bool,
  count: Int = 0,       // Of groups, and not of steps.
  last: Value? = none,  // A step of the last one.
  seen_in: Int = 0,     // The latest estimate that has met one.
}

// A merge may not raise the peak above `ceiling`, nor noticeably above both `allowance` and what
// the groups that it disturbs need already.
pub data Budget { ceiling: Int, allowance: Int }

pub type Groups {
  program: read Program,
  groups: SideTable<Value, Group>,
  readers: SideTable<Value, Readers>,
  merged_into: SideTable<Value, Value>,  // A union-find forest, whose roots are the leaders.
  head: Leader? = none,
  attempt: Int = 0,
  estimates: Int = 0,
}

// Starts with a group for each of the steps, which have to be in the program's order.
pub fn Groups.new(program: Program, steps: [Value]) -> Groups {
  var groups = SideTable<Value, Group>(), merged_into = SideTable<Value, Value>()
  for value: Value, _ in program.instructions {
    groups.push(Group { shape: loop_shape(program, value) })
    merged_into.push(value)
  }

  var readers = SideTable<Value, Readers>.filled_by(
    output_table(program).items,
    is_output => Readers { is_output },
  )
  for step in steps {
    reads = reads_of(program, step)
    for read in reads {
      readers[read.value].count += 1
      readers[read.value].last = step
    }

    stored_images = Int(not program.is_total(step))
    groups[step].footprint = Footprint {
      reads,
      stored_bytes: program.shape(step).bytes(),
      stored_images,
    }
  }

  var result = Groups { program, groups, readers, merged_into }
  result.link(none, steps, none)
  if steps.last() is some(last) {
    result.groups[last].usage.after = program.outputs.sum(output => program.shape(output).bytes())
    result.record(result.estimate(steps, last, result.groups[last].footprint))
  }

  result
}

fn reads_of(program: Program, step: Value) -> List<Read> {
  var reads = List<Read>()
  program.instructions[step].each_operand(value => {
    if program.is_step(value) and not reads.any(read => read.value == value) {
      at = reads.count(read => read.value < value)
      reads.insert(at, Read { value, is_same_pixel: reads_same_pixel(program, step, value) })
    }
  })

  reads
}

pub fn Groups.are_together(edit self, a: Value, b: Value) -> Bool {
  leader_of(edit @merged_into, a) == leader_of(edit @merged_into, b)
}

// Whether the result wouldn't have to be stored, if its group were merged with one other.
pub fn Groups.has_one_reader(self, step: Value) -> Bool {
  @readers[step].count == 1 and not @readers[step].is_output
}

pub fn Groups.peak_bytes(self) -> Int {
  var peak = 0, current = @head
  while current is some(leader) {
    peak = max(peak, @groups[leader].usage.during)
    current = @groups[leader].next
  }

  peak
}

// Puts the groups of two steps in one loop if that's allowed, and says whether anything changed.
pub fn Groups.try_merge(edit self, a: Value, b: Value, budget: Budget) -> Bool {
  var first = leader_of(edit @merged_into, a), last = leader_of(edit @merged_into, b)
  if first == last or @groups[first].shape != @groups[last].shape { return false }
  if @groups[first].rank > @groups[last].rank { swap(edit first, edit last) }
  Joint { footprint, common } = @joint(first, last) else return false
  between = @groups_between(first, last) else return false
  best = @best_arrangement(between, last, footprint)
  if best.peak > @limit(first, between, last, budget) { return false }

  for value in common { @readers[value].count -= 1 }
  @merged_into[first] = last
  @groups[first].footprint = Footprint {}
  @groups[last].footprint = footprint
  @record(best)
  @link(@groups[first].previous, best.order, @groups[last].next)
  true
}

fn Groups.limit(self, first: Leader, between: [Leader], last: Leader, budget: Budget) -> Int {
  var peak = max(budget.allowance, max(@groups[first].usage.during, @groups[last].usage.during))
  for leader in between { peak = max(peak, @groups[leader].usage.during) }

  // Holding a few totals for longer is worth it, but holding another image isn't.
  peak + min(budget.ceiling - peak, @groups[last].shape.bytes() / 2)
}

// Two groups as one. Each value in `common` is used by both, and so would lose a reader.
type Joint { footprint: Footprint, common: List<Value> }

// Returns none if `last` needs `first` to have ended.
fn Groups.joint(edit self, first: Leader, last: Leader) -> Joint? {
  earlier = @groups[first].footprint
  later = @groups[last].footprint
  var reads = List<Read>(), common = List<Value>(), at = 0, dropped = 0
  for read in later.reads {
    while at < earlier.reads.size and earlier.reads[at].value < read.value {
      reads.push(earlier.reads[at])
      at += 1
    }

    if earlier.reads.get(at) is some(other) and other.value == read.value {
      reads.push(Read { ..read, is_same_pixel: read.is_same_pixel and other.is_same_pixel })
      common.push(read.value)
      at += 1
    } else if leader_of(edit @merged_into, read.value) != first {
      reads.push(read)
    } else if read.is_same_pixel and not @program.is_total(read.value) {
      common.push(read.value)
      if @has_one_reader(read.value) { dropped += 1 }
    } else {
      return none
    }
  }

  reads.extend(earlier.reads[at..])
  footprint = Footprint {
    reads,
    stored_bytes: earlier.stored_bytes + later.stored_bytes - dropped * @groups[last].shape.bytes(),
    stored_images: earlier.stored_images + later.stored_images - dropped,
  }

  Joint { footprint, common }
}

// Returns the groups between the two, and marks those that depend on `first`. Returns none if
// `last` depends on one of those in turn, since the merged loop would then wait for itself.
fn Groups.groups_between(edit self, first: Leader, last: Leader) -> List<Leader>? {
  @attempt += 1
  @groups[first].follows_in = @attempt
  var between = List<Leader>(), current = first
  loop {
    current = @groups[current].next else panic("a group of higher rank comes later")
    if current == last { break }
    between.push(current)
    if @reads_a_follower(current) { @groups[current].follows_in = @attempt }
  }

  @groups[first].follows_in = 0
  if @reads_a_follower(last) { none } else { between }
}

fn Groups.reads_a_follower(edit self, leader: Leader) -> Bool {
  for read in @groups[leader].footprint.reads {
    if @groups[leader_of(edit @merged_into, read.value)].follows_in == @attempt { return true }
  }

  false
}

// Marks the groups in between that `last` depends on.
fn Groups.mark_predecessors(edit self, between: [Leader], last: Leader) {
  @mark_sources(last)
  for leader in reverse between {
    if @groups[leader].precedes_in == @attempt { @mark_sources(leader) }
  }
}

fn Groups.mark_sources(edit self, leader: Leader) {
  for at in 0..@groups[leader].footprint.reads.size {
    source = leader_of(edit @merged_into, @groups[leader].footprint.reads[at].value)
    @groups[source].precedes_in = @attempt
  }
}

// Runs the merged group as late as it can or as early, whichever takes less memory.
fn Groups.best_arrangement(
  edit self,
  between: [Leader],
  last: Leader,
  merged: Footprint,
) -> Estimate {
  late = @estimate(@arrange(between, last, group => group.follows_in != @attempt), last, merged)
  if between.is_empty() { return late }

  @mark_predecessors(between, last)
  early = @estimate(@arrange(between, last, group => group.precedes_in == @attempt), last, merged)
  if (early.peak, early.total) < (late.peak, late.total) { early } else { late }
}

// Puts each of the groups on one side of the merged one, and keeps their order within each side.
fn Groups.arrange(
  self,
  between: [Leader],
  merged: Leader,
  goes_before: fn(Group) -> Bool,
) -> List<Leader> {
  var order = between.filter(leader => goes_before(@groups[leader]))
  order.push(merged)
  for leader in between {
    if not goes_before(@groups[leader]) { order.push(leader) }
  }

  order
}

// The memory that part of the list would use, if it were put in this order.
type Estimate {
  order: List<Leader>,
  usages: List<Usage>,
  last_readers: List<(Value, Leader)>,  // Of the values that nothing needs after this part.
  peak: Int,
  total: i128,
}

// The part ends where `last` is now, and `last` is taken to have the given footprint. This works
// backward, since what's in use at the end is the same in any order. It has to agree with what
// `buffers.with_reuse` will do.
fn Groups.estimate(
  edit self,
  take order: List<Leader>,
  last: Leader,
  footprint_of_last: Footprint,
) -> Estimate {
  @estimates += 1
  var usages = List.filled(order.size, Usage {}), last_readers = List<(Value, Leader)>()
  var after = @groups[last].usage.after, peak = 0, total = i128(0)
  for at, leader in reverse order {
    footprint = if leader == last { footprint_of_last } else { @groups[leader].footprint }
    var freed_bytes = 0, replaceable = 0
    for read in footprint.reads {
      edit readers = @readers[read.value]
      if readers.is_output or readers.seen_in == @estimates { continue }
      readers.seen_in = @estimates
      reader =
        leader_of(edit @merged_into, readers.last else panic("a value that's read has a reader"))
      if @groups[reader].rank > @groups[last].rank { continue }
      last_readers.push((read.value, leader))
      freed_bytes += @program.shape(read.value).bytes()
      replaceable += Int(read.is_same_pixel)
    }

    replaced_bytes = min(replaceable, footprint.stored_images) * @groups[leader].shape.bytes()
    during = after + freed_bytes - replaced_bytes
    usages[at] = Usage { during, after }
    peak = max(peak, during)
    total += during
    after += freed_bytes - footprint.stored_bytes
  }

  Estimate { order, usages, last_readers, peak, total }
}

fn Groups.record(edit self, estimate: Estimate) {
  for at, leader in estimate.order { @groups[leader].usage = estimate.usages[at] }
  for (value, reader) in estimate.last_readers { @readers[value].last = reader }
}

// Makes `order` the part of the list between two groups. It's never longer than what it replaces,
// so there are enough ranks for it.
fn Groups.link(edit self, before: Leader?, order: [Leader], after: Leader?) {
  var previous = before
  for leader in order {
    @join(previous, leader)
    @groups[leader].rank = if previous is some(other) { @groups[other].rank + 1 } else { 0 }
    previous = leader
  }

  @join(previous, after)
}

fn Groups.join(edit self, left: Leader?, right: Leader?) {
  if left is some(leader) { @groups[leader].next = right } else { @head = right }
  if right is some(leader) { @groups[leader].previous = left }
}

fn leader_of(edit merged_into: SideTable<Value, Value>, step: Value) -> Leader {
  var current = step
  while merged_into[current] != current {
    merged_into[current] = merged_into[merged_into[current]]
    current = merged_into[current]
  }

  current
}

pub fn Groups.into_schedule(take self, steps: [Value]) -> Schedule {
  var loops = List<List<Value>>(), current = @head
  while current is some(leader) {
    @groups[leader].rank = loops.size
    loops.push([])
    current = @groups[leader].next
  }

  for step in steps {
    loops[@groups[leader_of(edit @merged_into, step)].rank].push(step)
  }

  Schedule(@program, loops)
}
