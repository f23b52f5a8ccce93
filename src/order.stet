// The order that the groups run in, and the memory that's in use along it.

import ./bytecode { Program, Value }
import ./reads { Leader, Reads, inward, outward }
import ./schedule { loop_shape }

pub const no_group = u32.max_value()
pub const no_bundle = u32.max_value()

// What a group leaves in memory, and what it's the last to read. This has to agree with what
// `buffers.with_reuse` will do.
pub data Footprint {
  image_bytes: Int = 0,  // Of the shape that it passes over.
  stored_bytes: Int = 0,
  freed_bytes: Int = 0,
  stored_images: i32 = 0,  // How many of the stored results aren't totals.
  replaceable: i32 = 0,    // How many of the freed results it reads only at the same pixel.
}

// The bytes in use while the group runs, and before it starts, given those in use once it has
// ended.
pub fn Footprint.during(self, after: Int) -> Int {
  after + (@freed_bytes - min(@replaceable, @stored_images) * @image_bytes)
}

pub fn Footprint.before(self, after: Int) -> Int { after + (@freed_bytes - @stored_bytes) }

// Makes the group the last to read a result, or with a sign of -1 no longer so.
pub fn Footprint.free(edit self, sign: i32, bytes: Int, is_same_pixel: Bool) {
  @freed_bytes += sign * bytes
  if is_same_pixel { @replaceable += sign }
}

// The order is a linked list, whose ranks rise along it. While a group is in a bundle, its `after`
// and `rank` are out of date.
pub data Group {
  footprint: Footprint = Footprint {},
  after: Int = 0,
  rank: u32 = 0,
  previous: Leader = no_group,
  next: Leader = no_group,
  bundle: u32 = no_bundle,
  visit: Int = -1,  // When a Stretch last took it in.
}

// Consecutive groups that merges elsewhere can pass over as if they were one, for as long as they
// stay together and each frees the same values.
pub data Bundle {
  // Its footprint gives the peak of its members, and its rank is the last one's.
  whole: Group = Group {},
  head: Leader = no_group,
  tail: Leader = no_group,
  size: Size = 0,

  // A step of each group outside that it reads from, and of each that reads from it.
  neighbors: [List<Leader>; 2] = [[], []],

  // A step of a group that all of its members depend on, and of one that depends on them all.
  // Either may be `no_group`.
  ancestor: Leader = no_group,
  descendant: Leader = no_group,
}

pub fn Group.during(self) -> Int { @footprint.during(@after) }

pub data Order {
  groups: List<Group>,
  bundles: List<Bundle> = [],
  unused_bundles: List<u32> = [],
  merged_into: List<Leader>,  // A union-find forest, whose roots are the leaders.
}

pub fn Order.new(program: Program, steps: [Value], reads: Reads) -> Order {
  size = program.instructions.size
  var order = Order {
    groups: List.filled(size, Group {}),
    merged_into: List.filled_by(size, at => Leader(at)),
  }

  var previous = no_group, held = 0
  for rank, step in steps {
    var footprint = Footprint {
      image_bytes: loop_shape(program, step).bytes(),
      stored_bytes: program.shape(step).bytes(),
      stored_images: i32(Int(not program.is_total(step))),
    }

    reads.each(Leader(step), inward, id => {
      read = reads.all[id]
      if reads.readers[read.value].last == id {
        footprint.free(1, reads.readers[read.value].bytes, read.is_same_pixel)
      }
    })

    held += footprint.stored_bytes - footprint.freed_bytes
    order.groups[Int(step)] = Group { footprint, after: held, rank: u32(rank) }
    order.join(previous, Leader(step))
    previous = Leader(step)
  }

  order
}

pub fn Order.join(edit self, left: Leader, right: Leader) {
  if left != no_group { @groups[left].next = right }
  if right != no_group { @groups[right].previous = left }
}

// Visits every group. Following the links would keep them in order, but wait for memory at each.
pub inline fn Order.each(edit self, steps: [Value], visit: fn(Group)) {
  for step in steps {
    leader = Leader(step)
    if @merged_into[leader] == leader {
      @unbundle(leader)
      visit(@groups[leader])
    }
  }
}

pub fn Order.leader_of(edit self, step: Leader) -> Leader {
  var current = step
  while @merged_into[current] != current {
    @merged_into[current] = @merged_into[@merged_into[current]]
    current = @merged_into[current]
  }

  current
}

// The group, or the bundle that stands for it.
pub fn Order.unit(self, leader: Leader) -> edit Group {
  if @groups[leader].bundle == no_bundle {
    @groups[leader]
  } else {
    @bundles[@groups[leader].bundle].whole
  }
}

// Visits the groups from `tail` back to `head`.
inline fn Order.each_member(edit self, head: Leader, tail: Leader, visit: fn(edit Group)) {
  var leader = tail
  loop {
    visit(edit @groups[leader])
    if leader == head { break }
    leader = @groups[leader].previous
  }
}

// Makes one bundle of consecutive groups and bundles, each given by its first group.
pub fn Order.bundle(
  edit self,
  reads: Reads,
  parts: [Leader],
  ancestor: Leader,
  descendant: Leader,
) {
  (first, last) = (@unit(parts[0]), @unit(parts[parts.size - 1]))
  peak = parts.map(part => @unit(part).during()).max() else panic("a bundle has parts")
  footprint = Footprint {
    stored_bytes: peak - first.footprint.before(first.after),
    freed_bytes: peak - last.after,
  }

  var bundle = Bundle {
    whole: Group { footprint, after: last.after, rank: last.rank },
    head: parts[0],
    ancestor,
    descendant,
  }

  // The largest part keeps its number, so that its members needn't be told.
  largest = parts.max_by(part => @size_of(part)) else panic("a bundle has parts")
  id = if @groups[largest].bundle != no_bundle { @groups[largest].bundle } else { @new_bundle() }
  for part in parts {
    inner = @groups[part].bundle
    bundle.size += @size_of(part)
    bundle.tail = @tail_of(part)
    for direction in inward..=outward {
      edit neighbors = bundle.neighbors[direction]
      if inner == no_bundle {
        reads.each(part, direction, read => neighbors.push(reads.all[read].far_end(direction)))
      } else {
        neighbors.append(@bundles[inner].neighbors[direction].take())
      }
    }

    if inner != id {
      @each_member(part, bundle.tail, (edit group) => { group.bundle = id })
      if inner != no_bundle { @unused_bundles.push(inner) }
    }
  }

  for edit neighbors in bundle.neighbors {
    for edit neighbor in neighbors { neighbor = @leader_of(neighbor) }
    neighbors.retain(neighbor => @groups[neighbor].bundle != id)
    neighbors.sort()
    neighbors.dedup()
  }

  @bundles[id] = bundle
}

pub fn Order.tail_of(self, leader: Leader) -> Leader {
  if @groups[leader].bundle == no_bundle { leader } else { @bundles[@groups[leader].bundle].tail }
}

pub fn Order.size_of(self, leader: Leader) -> Size {
  if @groups[leader].bundle == no_bundle { 1 } else { @bundles[@groups[leader].bundle].size }
}

fn Order.new_bundle(edit self) -> u32 {
  @unused_bundles.pop() else {
    @bundles.push(Bundle {})
    u32(@bundles.size - 1)
  }
}

// Breaks up the bundle that the group is in, if any.
pub fn Order.unbundle(edit self, leader: Leader) {
  id = @groups[leader].bundle
  if id == no_bundle { return }
  var after = @bundles[id].whole.after, rank = @bundles[id].whole.rank + 1
  @each_member(@bundles[id].head, @bundles[id].tail, (edit group) => {
    rank -= 1
    (group.bundle, group.after, group.rank) = (no_bundle, after, rank)
    after = group.footprint.before(after)
  })

  @bundles[id].neighbors = [[], []]
  @unused_bundles.push(id)
}
