// The order that the groups run in, and the memory that's in use along it.

import ./bytecode { Program, Value }
import ./reads { Leader, Reads, inward }
import ./schedule { loop_shape }

pub const no_group = u32.max_value()

// What a group leaves in memory, and what it's the last to read. This has to agree with what
// `buffers.with_reuse` will do.
pub data Footprint {
  image_bytes: Int = 0,  // Of the shape that it passes over.
  stored_bytes: Int = 0,
  freed_bytes: Int = 0,
  stored_images: i32 = 0,  // How many of the stored results aren't totals.
  replaceable: i32 = 0,    // How many of the freed results it reads only at the same pixel.
}

// The bytes in use while the group runs, and before it starts, given those in use once it has
// ended.
pub fn Footprint.during(self, after: Int) -> Int {
  after + (@freed_bytes - min(@replaceable, @stored_images) * @image_bytes)
}

pub fn Footprint.before(self, after: Int) -> Int { after + (@freed_bytes - @stored_bytes) }

// Makes the group the last to read a result, or with a sign of -1 no longer so.
pub fn Footprint.free(edit self, sign: i32, bytes: Int, is_same_pixel: Bool) {
  @freed_bytes += sign * bytes
  if is_same_pixel { @replaceable += sign }
}

// The order is a linked list, whose ranks rise along it.
pub data Group {
  footprint: Footprint = Footprint {},
  after: Int = 0,
  rank: u32 = 0,
  previous: Leader = no_group,
  next: Leader = no_group,
  visit: Int = -1,  // When a Stretch last took it in.
}

pub data Order { groups: List<Group>, head: Leader = no_group }

pub fn Order.new(program: Program, steps: [Value], reads: Reads) -> Order {
  var order = Order { groups: List.filled(program.instructions.size, Group {}) }
  var previous = no_group, held = 0
  for rank, step in steps {
    var footprint = Footprint {
      image_bytes: loop_shape(program, step).bytes(),
      stored_bytes: program.shape(step).bytes(),
      stored_images: i32(Int(not program.is_total(step))),
    }

    reads.each(Leader(step), inward, id => {
      read = reads.all[id]
      if reads.readers[read.value].last == id {
        footprint.free(1, program.shape(read.value).bytes(), read.is_same_pixel)
      }
    })

    held += footprint.stored_bytes - footprint.freed_bytes
    order.groups[Int(step)] = Group { footprint, after: held, rank: u32(rank) }
    order.join(previous, Leader(step))
    previous = Leader(step)
  }

  order
}

pub fn Order.join(edit self, left: Leader, right: Leader) {
  if left == no_group { @head = right } else { @groups[left].next = right }
  if right != no_group { @groups[right].previous = left }
}

// Visits the groups in order.
pub inline fn Order.each(self, visit: fn(Leader)) {
  var leader = @head
  while leader != no_group {
    visit(leader)
    leader = @groups[leader].next
  }
}

pub fn Order.during(self, leader: Leader) -> Int {
  @groups[leader].footprint.during(@groups[leader].after)
}
