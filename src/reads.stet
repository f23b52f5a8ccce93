// Which groups of steps read which results. Each read is in two linked lists, its reader's and its
// source's, so joining two groups takes time in proportion to the smaller one.

import ./bytecode { Program, Value }
import ./schedule { reads_same_pixel }

// A group is named by one of its steps, its leader.
pub type Leader = u32

// An index into `Reads.all`, or `no_read`.
pub type ReadId = u32

pub const no_read = u32.max_value()

// A group's inward reads are those that it makes, and its outward ones are those of its results.
pub type Direction = Int where 0 <= it <= 1

pub const inward = 0
pub const outward = 1

// A group with more reads than this finds one by a Map.
const longest_search = 16

// One group's use of another's result. Inputs aren't listed, since no group waits for them.
pub data Read {
  value: Value,
  is_same_pixel: Bool,
  is_live: Bool = true,
  next_of_value: ReadId,  // This list keeps the reads that are no longer live.

  // For each direction, whose list it's in, and its neighbors there.
  owner: [Leader; 2],
  next: [ReadId; 2] = [no_read; 2],
  previous: [ReadId; 2] = [no_read; 2],
}

pub fn Read.reader(self) -> Leader { @owner[inward] }

pub fn Read.source(self) -> Leader { @owner[outward] }

// The group that this read leads to, from the one whose list it's in.
pub fn Read.far_end(self, direction: Direction) -> Leader { @owner[1 - direction] }

// How other groups use a step's result.
pub data Readers {
  bytes: Int = 0,
  is_total: Bool = false,
  is_output: Bool = false,
  count: u32 = 0,  // Of groups, and not of steps.
  first: ReadId = no_read,
  last: ReadId = no_read,  // The read after which it's freed. An output has none.

  // These repeat that read's, to save fetching it.
  last_reader: Leader = 0,
  is_last_same_pixel: Bool = false,
}

const no_index = u32.max_value()

type Lists { first: [ReadId; 2] = [no_read; 2], size: [u32; 2] = [0; 2], index: u32 = no_index }

pub type Reads {
  pub readonly all: List<Read>,
  pub readonly readers: SideTable<Value, Readers>,
  lists: List<Lists>,
  made_before: List<ReadId> = [],          // How many reads the steps before each one made.
  indexes: List<Map<Value, ReadId>> = [],  // The inward reads of each group that has many.
}

// Starts with a group for each of the steps, which have to be in the program's order.
pub fn Reads.new(program: Program, steps: [Value]) -> Reads {
  var reads = Reads {
    all: [],
    readers: SideTable<Value, Readers>.filled(program.instructions, Readers {}),
    lists: List.filled(program.instructions.size, Lists {}),
  }

  reads.all.reserve(2 * steps.size)
  for output in program.outputs { reads.readers[output].is_output = true }
  for step in steps {
    reads.made_before.grow_to(Int(step) + 1, ReadId(reads.all.size))
    edit readers = reads.readers[step]
    (readers.bytes, readers.is_total) = (program.shape(step).bytes(), program.is_total(step))
    program.instructions[step].each_operand(value => {
      if program.is_step(value) {
        reads.add(step, value, reads_same_pixel(program, step, value))
      }
    })
  }

  reads.made_before.grow_to(program.instructions.size + 1, ReadId(reads.all.size))
  reads
}

fn Reads.add(edit self, step: Value, value: Value, is_same_pixel: Bool) {
  (id, reader, newest) = (ReadId(@all.size), Leader(step), @readers[value].first)
  if newest != no_read and @all[newest].reader() == reader { return }
  @all.push(Read { value, is_same_pixel, next_of_value: newest, owner: [reader, Leader(value)] })
  @attach(id, inward, reader)
  @attach(id, outward, Leader(value))

  edit readers = @readers[value]
  (readers.first, readers.count) = (id, readers.count + 1)
  if not readers.is_output { @make_last(id) }
}

pub fn Reads.count(self, group: Leader, direction: Direction) -> Int {
  @lists[group].size[direction]
}

pub fn Reads.degree(self, group: Leader) -> Int { @count(group, inward) + @count(group, outward) }

pub inline fn Reads.each(self, group: Leader, direction: Direction, visit: fn(ReadId)) {
  var id = @lists[group].first[direction]
  while id != no_read {
    visit(id)
    id = @all[id].next[direction]
  }
}

// The same as `each` for inward reads, but quicker if there are many, since each needn't wait for
// the one before it to arrive from memory.
pub inline fn Reads.each_inward(self, group: Leader, visit: fn(Value, ReadId)) {
  index = @lists[group].index
  if index == no_index {
    @each(group, inward, id => visit(@all[id].value, id))
  } else {
    for value, id in @indexes[index] { visit(value, id) }
  }
}

pub inline fn Reads.each_of_value(self, value: Value, visit: fn(ReadId)) {
  var id = @readers[value].first
  while id != no_read {
    if @all[id].is_live { visit(id) }
    id = @all[id].next_of_value
  }
}

// Returns a group's read of a result, or `no_read`.
pub fn Reads.find(self, group: Leader, value: Value) -> ReadId {
  index = @lists[group].index
  if index != no_index { return @indexes[index].get(value) else no_read }
  var id = @lists[group].first[inward]
  while id != no_read and @all[id].value != value { id = @all[id].next[inward] }
  id
}

// Whether a read needs the loop that computes its value to have ended.
pub fn Reads.must_wait(self, read: Read) -> Bool {
  not read.is_same_pixel or @readers[read.value].is_total
}

// Makes this the read after which its value is freed.
pub fn Reads.make_last(edit self, id: ReadId) {
  read = @all[id]
  edit readers = @readers[read.value]
  (readers.last, readers.last_reader, readers.is_last_same_pixel) =
    (id, read.reader(), read.is_same_pixel)
}

// The reads that two groups would no longer need if they were one.
pub data Overlap {
  between: List<ReadId> = [],           // The later group's, of the earlier one's results.
  common: List<(ReadId, ReadId)> = [],  // Each one's read of the same result, the earlier's first.
}

pub fn Reads.find_overlap(self, earlier: Leader, later: Leader, edit overlap: Overlap) {
  overlap.between.clear()
  overlap.common.clear()
  if @count(later, inward) <= @degree(earlier) {
    @each(later, inward, id => {
      if @all[id].source() == earlier {
        overlap.between.push(id)
      } else {
        other = @find(earlier, @all[id].value)
        if other != no_read { overlap.common.push((other, id)) }
      }
    })
  } else {
    @each(earlier, outward, id => {
      if @all[id].reader() == later { overlap.between.push(id) }
    })

    @each(earlier, inward, id => {
      other = @find(later, @all[id].value)
      if other != no_read { overlap.common.push((id, other)) }
    })
  }
}

// Makes two groups one, and returns which of them leads it.
pub fn Reads.unite(edit self, earlier: Leader, later: Leader, overlap: Overlap) -> Leader {
  keeps_earlier = @degree(earlier) >= @degree(later)
  (leader, other) = if keeps_earlier { (earlier, later) } else { (later, earlier) }
  if @lists[other].index != no_index { @indexes[@lists[other].index] = Map() }
  index = @lists[leader].index
  for id in overlap.between {
    if index != no_index { _ = @indexes[index].swap_remove(@all[id].value) }
    @remove(id)
  }

  for (a, b) in overlap.common {
    (kept, spare) = if keeps_earlier { (a, b) } else { (b, a) }
    if not @all[spare].is_same_pixel { @all[kept].is_same_pixel = false }
    if @readers[@all[b].value].last == b { @make_last(kept) }
    @remove(spare)
  }

  for direction in inward..=outward {
    var id = @lists[other].first[direction]
    while id != no_read {
      next = @all[id].next[direction]
      @attach(id, direction, leader)
      if direction == inward {
        value = @all[id].value
        if @readers[value].last == id { @make_last(id) }
        if index != no_index { @indexes[index][value] = id }
      }

      id = next
    }
  }

  if index == no_index and @count(leader, inward) > longest_search { @add_index(leader) }

  leader
}

fn Reads.add_index(edit self, group: Leader) {
  var index = Map<Value, ReadId>()
  @each(group, inward, id => { index[@all[id].value] = id })
  @lists[group].index = u32(@indexes.size)
  @indexes.push(index)
}

// Starts to fetch what's known of these steps into the cache.
pub fn Reads.prefetch(self, start: Int, end: Int) {
  for step in start..end by 2 {
    @lists.prefetch(step)
    @readers.items.prefetch(step)
  }

  for id in @made_before[start]..@made_before[end] { @all.prefetch(id) }
}

inline fn Reads.attach(edit self, id: ReadId, direction: Direction, group: Leader) {
  next = replace(edit @lists[group].first[direction], id)
  @lists[group].size[direction] += 1
  if next != no_read { @all[next].previous[direction] = id }
  edit read = @all[id]
  (read.owner[direction], read.next[direction], read.previous[direction]) = (group, next, no_read)
}

fn Reads.remove(edit self, id: ReadId) {
  @all[id].is_live = false
  @readers[@all[id].value].count -= 1
  for direction in inward..=outward {
    (next, previous) = (@all[id].next[direction], @all[id].previous[direction])
    edit lists = @lists[@all[id].owner[direction]]
    lists.size[direction] -= 1
    if previous == no_read {
      lists.first[direction] = next
    } else {
      @all[previous].next[direction] = next
    }

    if next != no_read { @all[next].previous[direction] = previous }
  }
}
