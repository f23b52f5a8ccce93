// The part of the order from one group to another, and how it could run if those two were merged.

import ./bytecode { Program }
import ./order { Footprint, Order }
import ./reads { Leader, ReadId, Reads, inward, no_read, outward }

// A group of the stretch, and whether it depends on the first, or the last depends on it.
pub data Item {
  leader: Leader,
  footprint: Footprint,
  read_count: Int,
  follows: Bool = false,
  precedes: Bool = false,
}

// Whether the merged group runs as late as it can, or as early. Groups on the same side of it keep
// their order.
pub type Timing = late | early

// The first item counts as going after the merged group, and the last as going before it.
pub fn Item.goes_before(self, timing: Timing) -> Bool {
  if timing is :late { not @follows } else { @precedes }
}

// Its lists are kept from one attempt to the next, to save allocating them.
pub type Stretch {
  pub readonly items: List<Item> = [],
  pub readonly peak: Int = 0,  // As the groups run now.
  pub readonly after: Int = 0,
  edges: List<(u32, u32)> = [],  // From a source's position to its reader's, sorted by either.
  first_visit: Int = 0,
  outward_count: Int = 0,
}

pub fn Stretch.new() -> Stretch { Stretch {} }

pub fn Stretch.gather(edit self, edit order: Order, reads: Reads, first: Leader, last: Leader) {
  @first_visit += @items.size
  @items.clear()
  var leader = first, peak = 0, outward_count = 0
  loop {
    edit group = order.groups[leader]
    group.visit = @first_visit + @items.size
    @items.push(Item {
      leader,
      footprint: group.footprint,
      read_count: reads.count(leader, inward),
    })

    peak = max(peak, group.footprint.during(group.after))
    if leader == last { break }
    outward_count += reads.count(leader, outward)
    leader = group.next
  }

  (@peak, @after, @outward_count) = (peak, order.groups[last].after, outward_count)
}

// Returns a negative number for a group that isn't in the stretch.
fn Stretch.position_of(self, order: Order, leader: Leader) -> Int {
  order.groups[leader].visit - @first_visit
}

// Marks the items that follow and precede. Returns false if one does both, since the merged loop
// would then wait for itself.
pub fn Stretch.mark(edit self, order: Order, reads: Reads) -> Bool {
  @find_edges(order, reads)
  end = @items.size - 1
  @items[0].follows = true
  for (source, reader) in @edges {
    if @items[source].follows { @items[reader].follows = true }
  }

  if @items[end].follows { return false }
  @items[end].precedes = true
  for (source, reader) in reverse @edges {
    if @items[reader].precedes { @items[source].precedes = true }
  }

  true
}

// Lists the reads within the stretch, apart from the last group's of the first. A group may have
// thousands of reads in one direction, so this goes by whichever has fewer.
fn Stretch.find_edges(edit self, order: Order, reads: Reads) {
  var edges = @edges.take()
  edges.clear()
  end = @items.size - 1
  if @items[1..].sum(item => item.read_count) <= @outward_count {
    for at in 1..=end {
      reads.each(@items[at].leader, inward, id => {
        source = @position_of(order, reads.all[id].source())
        if source >= Int(at == end) { edges.push((u32(source), u32(at))) }
      })
    }
  } else {
    for at in 0..end {
      reads.each(@items[at].leader, outward, id => {
        reader = @position_of(order, reads.all[id].reader())
        if reader >= 0 and (at, reader) != (0, end) { edges.push((u32(at), u32(reader))) }
      })
    }
  }

  @edges = edges
}

// Whether some group could run on either side of the merged one.
pub fn Stretch.has_choice(self) -> Bool {
  @items.any(item => not item.follows and not item.precedes)
}

// The memory that a stretch would use with one timing.
pub type Estimate {
  pub readonly timing: Timing,
  pub readonly peak: Int = 0,
  pub readonly total: i128 = 0,
  footprints: List<Footprint> = [],  // For each item. The last is the merged group's.
  last_reads: List<ReadId> = [],  // The reads that would become their values' last.
  seen_in: List<Int>,  // For each value, the latest stretch in which a reader took it over.
}

pub fn Estimate.new(program: Program, timing: Timing) -> Estimate {
  Estimate { timing, seen_in: List.filled(program.instructions.size, 0) }
}

// `merged` is the footprint that the two groups would have if nothing were between them.
pub fn Estimate.update(
  edit self,
  stretch: Stretch,
  program: Program,
  order: Order,
  reads: Reads,
  merged: Footprint,
) {
  (items, timing) = (stretch.items[..], @timing)
  end = items.size - 1
  @last_reads.clear()
  @footprints.clear()
  var reads_before = 0, reads_after = 0
  for item in items {
    @footprints.push(item.footprint)
    if item.goes_before(timing) {
      reads_before += item.read_count
    } else {
      reads_after += item.read_count
    }
  }

  @footprints[end] = merged

  // A value is held for longer if its last reader goes before and another goes after. That can be
  // found from either side, and looking from the first takes about twice as long.
  if 2 * reads_before < reads_after {
    @search_before(stretch, program, order, reads)
  } else {
    @search_after(stretch, program, order, reads)
  }

  // This works backward, since what's in use at the end is the same in any order.
  var after = stretch.after, peak = 0, total = i128(0)
  stretch.each_backward(timing, at => {
    during = @footprints[at].during(after)
    (peak, total, after) = (max(peak, during), total + during, @footprints[at].before(after))
  })

  (@peak, @total) = (peak, total)
}

// Visits the items' positions in the reverse of their new order. The last stands for the first too.
inline fn Stretch.each_backward(self, timing: Timing, visit: fn(Int)) {
  for at in reverse 1..@items.size - 1 {
    if not @items[at].goes_before(timing) { visit(at) }
  }

  for at in reverse 1..@items.size {
    if @items[at].goes_before(timing) { visit(at) }
  }
}

fn Estimate.search_before(
  edit self,
  stretch: Stretch,
  program: Program,
  order: Order,
  reads: Reads,
) {
  for from, item in stretch.items {
    if not item.goes_before(@timing) { continue }
    reads.each(item.leader, inward, id => {
      value = reads.all[id].value
      if reads.readers[value].last != id { return }
      var to = -1, heir = no_read
      reads.each_of_value(value, other => {
        at = stretch.position_of(order, reads.all[other].reader())
        if at > to and not stretch.items[at].goes_before(@timing) { (to, heir) = (at, other) }
      })

      if heir != no_read { @hand_over(stretch, program, reads, heir, from, to) }
    })
  }
}

fn Estimate.search_after(
  edit self,
  stretch: Stretch,
  program: Program,
  order: Order,
  reads: Reads,
) {
  stamp = stretch.first_visit + 1
  for to, item in reverse stretch.items {
    if item.goes_before(@timing) { continue }
    reads.each(item.leader, inward, id => {
      value = reads.all[id].value
      last = reads.readers[value].last
      if last == id or last == no_read { return }
      from = stretch.position_of(order, reads.all[last].reader())
      if from >= 0
          and stretch.items[from].goes_before(@timing)
          and replace(edit @seen_in[Int(value)], stamp) != stamp {
        @hand_over(stretch, program, reads, id, from, to)
      }
    })
  }
}

// Has the item at `to` free a value by its read `heir`, in place of the item at `from`.
inline fn Estimate.hand_over(
  edit self,
  stretch: Stretch,
  program: Program,
  reads: Reads,
  heir: ReadId,
  from: Int,
  to: Int,
) {
  end = stretch.items.size - 1
  if to == 0 and from == end { return }
  value = reads.all[heir].value
  var was_same_pixel = reads.all[reads.readers[value].last].is_same_pixel
  if from == end and was_same_pixel {
    other = reads.find(stretch.items[0].leader, value)
    was_same_pixel = other == no_read or reads.all[other].is_same_pixel
  }

  bytes = program.shape(value).bytes()
  @footprints[from].free(-1, bytes, was_same_pixel)
  @footprints[if to == 0 { end } else { to }].free(1, bytes, reads.all[heir].is_same_pixel)
  @last_reads.push(heir)
}

// Has each value freed by the group that will now read it last.
pub fn Estimate.move_last_reads(self, edit reads: Reads) {
  for id in @last_reads { reads.make_last(id) }
}

// Puts the stretch in its new order, with `merged` in place of the first and last groups. It's no
// longer than it was, so there are enough ranks for it.
pub fn Stretch.rearrange(self, edit order: Order, estimate: Estimate, merged: Leader) {
  (first, last) = (order.groups[@items[0].leader], order.groups[@items[@items.size - 1].leader])
  var next = last.next, rank = last.rank + 1, after = @after
  @each_backward(estimate.timing, at => {
    leader = if at == @items.size - 1 { merged } else { @items[at].leader }
    rank -= 1
    edit group = order.groups[leader]
    (group.footprint, group.after, group.rank) = (estimate.footprints[at], after, rank)
    after = group.footprint.before(after)
    order.join(leader, next)
    next = leader
  })

  order.join(first.previous, next)
}
