// Groups of steps that will each become a loop, kept in an order that they could run in.
//
// Merging two groups only disturbs the groups between them, so it takes time in proportion to their
// distance, and not to the length of the program.

import ./bytecode { Program, Shape, Value }
import ./schedule { Schedule, loop_shape, no_loop, reads_same_pixel }

// A group is named by one of its steps, its leader.
type Leader = Value

// A result of another group. Inputs aren't listed, since no group waits for them.
data Read { value: Value, is_same_pixel: Bool }

type Group {
  shape: Shape,
  reads: List<Read> = [],  // Each value once, in ascending order.

  // The order is a linked list, whose ranks rise along it.
  rank: Int = no_loop,
  previous: Leader? = none,
  next: Leader? = none,

  // The latest attempt to merge in which this group had to follow the pair.
  follows_in: Int = 0,
}

pub type Groups {
  program: read Program,
  groups: SideTable<Value, Group>,
  merged_into: SideTable<Value, Value>,  // A union-find forest, whose roots are the leaders.
  head: Leader? = none,
  attempt: Int = 0,
}

// Starts with a group for each of the steps, which have to be in the program's order.
pub fn Groups.new(program: Program, steps: [Value]) -> Groups {
  var groups = SideTable<Value, Group>(), merged_into = SideTable<Value, Value>()
  for value: Value, _ in program.instructions {
    groups.push(Group { shape: loop_shape(program, value) })
    merged_into.push(value)
  }

  for step in steps { groups[step].reads = reads_of(program, step) }
  var result = Groups { program, groups, merged_into }
  result.link(none, steps, none)
  result
}

fn reads_of(program: Program, step: Value) -> List<Read> {
  var reads = List<Read>()
  program.instructions[step].each_operand(value => {
    if program.is_step(value) and not reads.any(read => read.value == value) {
      at = reads.count(read => read.value < value)
      reads.insert(at, Read { value, is_same_pixel: reads_same_pixel(program, step, value) })
    }
  })

  reads
}

pub fn Groups.are_together(edit self, a: Value, b: Value) -> Bool {
  leader_of(edit @merged_into, a) == leader_of(edit @merged_into, b)
}

// Puts the groups of two steps in one loop if that's allowed, and says whether anything changed.
pub fn Groups.try_merge(edit self, a: Value, b: Value) -> Bool {
  var first = leader_of(edit @merged_into, a), last = leader_of(edit @merged_into, b)
  if first == last or @groups[first].shape != @groups[last].shape { return false }
  if @groups[first].rank > @groups[last].rank { swap(edit first, edit last) }
  reads = @joint_reads(first, last) else return false
  between = @sort_out(first, last) else return false

  order = @arrange(between, last, group => group.follows_in != @attempt)
  @merged_into[first] = last
  @groups[first].reads = []
  @groups[last].reads = reads
  @link(@groups[first].previous, order, @groups[last].next)
  true
}

// Returns what the two would read as one group, or none if `last` needs `first` to have ended.
fn Groups.joint_reads(edit self, first: Leader, last: Leader) -> List<Read>? {
  earlier = @groups[first].reads
  var reads = List<Read>(), at = 0
  for read in @groups[last].reads {
    while at < earlier.size and earlier[at].value < read.value {
      reads.push(earlier[at])
      at += 1
    }

    if at < earlier.size and earlier[at].value == read.value {
      reads.push(Read { ..read, is_same_pixel: read.is_same_pixel and earlier[at].is_same_pixel })
      at += 1
    } else if leader_of(edit @merged_into, read.value) != first {
      reads.push(read)
    } else if not read.is_same_pixel or @program.is_total(read.value) {
      return none
    }
  }

  reads.extend(earlier[at..])
  reads
}

// Returns the groups between the two, and marks those that depend on `first`. Returns none if
// `last` depends on one of those in turn, since the merged loop would then wait for itself.
fn Groups.sort_out(edit self, first: Leader, last: Leader) -> List<Leader>? {
  @attempt += 1
  @groups[first].follows_in = @attempt
  var between = List<Leader>(), current = first
  loop {
    current = @groups[current].next else panic("a group of higher rank comes later")
    if current == last { break }
    between.push(current)
    if @reads_a_follower(current) { @groups[current].follows_in = @attempt }
  }

  @groups[first].follows_in = 0
  if @reads_a_follower(last) { none } else { between }
}

fn Groups.reads_a_follower(edit self, leader: Leader) -> Bool {
  for read in @groups[leader].reads {
    if @groups[leader_of(edit @merged_into, read.value)].follows_in == @attempt { return true }
  }

  false
}

// Puts each of the groups on one side of the merged one, and keeps their order within each side.
fn Groups.arrange(
  self,
  between: [Leader],
  merged: Leader,
  goes_before: fn(Group) -> Bool,
) -> List<Leader> {
  var order = between.filter(leader => goes_before(@groups[leader]))
  order.push(merged)
  for leader in between {
    if not goes_before(@groups[leader]) { order.push(leader) }
  }

  order
}

// Makes `order` the part of the list between two groups. It's never longer than what it replaces,
// so there are enough ranks for it.
fn Groups.link(edit self, before: Leader?, order: [Leader], after: Leader?) {
  var previous = before
  for leader in order {
    @join(previous, leader)
    @groups[leader].rank = if previous is some(other) { @groups[other].rank + 1 } else { 0 }
    previous = leader
  }

  @join(previous, after)
}

fn Groups.join(edit self, left: Leader?, right: Leader?) {
  if left is some(leader) { @groups[leader].next = right } else { @head = right }
  if right is some(leader) { @groups[leader].previous = left }
}

fn leader_of(edit merged_into: SideTable<Value, Value>, step: Value) -> Leader {
  var current = step
  while merged_into[current] != current {
    merged_into[current] = merged_into[merged_into[current]]
    current = merged_into[current]
  }

  current
}

pub fn Groups.into_schedule(take self, steps: [Value]) -> Schedule {
  var loops = List<List<Value>>(), current = @head
  while current is some(leader) {
    @groups[leader].rank = loops.size
    loops.push([])
    current = @groups[leader].next
  }

  for step in steps {
    loops[@groups[leader_of(edit @merged_into, step)].rank].push(step)
  }

  Schedule(@program, loops)
}
