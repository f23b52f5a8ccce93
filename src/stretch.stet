// The part of the order from one group to another, and how it could run if those two were merged.

import ./bytecode { Program, Value }
import ./order { Footprint, Order, no_bundle, no_group }
import ./reads { Direction, Leader, ReadId, Reads, inward, no_read, outward }

// Bundling pays only where many groups are passed over.
pub data Bundling {
  shortest_stretch: Size = 256,
  fewest_parts: Size = 12,
  full_size: Size = 512,  // A bundle stops growing at this size, so that it's cheap to break up.
  highest_degree: Size = 16,
}

// A group or a bundle, and whether it depends on the first group, or the last depends on it.
pub data Item {
  leader: Leader,  // A bundle's first.
  bundle: u32,
  footprint: Footprint,
  read_count: Int,
  follows: Bool = false,
  precedes: Bool = false,
}

fn Item.is_bundle(self) -> Bool { @bundle != no_bundle }

// Whether the merged group runs as late as it can, or as early. Groups on the same side of it keep
// their order.
pub type Timing = late | early

// The first item counts as going after the merged group, and the last as going before it.
pub fn Item.goes_before(self, timing: Timing) -> Bool {
  if timing is :late { not @follows } else { @precedes }
}

// Its lists are kept from one attempt to the next, to save allocating them.
pub type Stretch {
  pub readonly items: List<Item> = [],
  pub readonly peak: Int = 0,  // As the groups run now.
  pub readonly after: Int = 0,
  edges: List<(u32, u32)> = [],  // From a source's position to its reader's, sorted by either.
  first_visit: Int = 0,
  outward_count: Int = 0,
  group_count: Int = 0,
  has_bundles: Bool = false,
}

pub fn Stretch.new() -> Stretch { Stretch {} }

pub fn Stretch.gather(edit self, edit order: Order, reads: Reads, first: Leader, last: Leader) {
  @first_visit += @items.size
  @items.clear()
  @has_bundles = false
  var leader = first, peak = 0, outward_count = 0, group_count = 0
  loop {
    bundle = order.groups[leader].bundle
    edit unit = order.unit(leader)
    unit.visit = @first_visit + @items.size
    peak = max(peak, unit.during())
    footprint = unit.footprint
    if bundle == no_bundle {
      @items.push(Item { leader, bundle, footprint, read_count: reads.count(leader, inward) })
      if leader == last { break }
      outward_count += reads.count(leader, outward)
      group_count += 1
      leader = order.groups[leader].next
    } else {
      @has_bundles = true
      members = order.bundles[bundle]
      @items.push(Item { leader, bundle, footprint, read_count: members.neighbors[inward].size })
      outward_count += members.neighbors[outward].size
      group_count += members.size
      leader = order.groups[members.tail].next
    }
  }

  (@peak, @after) = (peak, order.groups[last].after)
  (@outward_count, @group_count) = (outward_count, group_count)
}

// Returns a negative number for a group that isn't in the stretch.
fn Stretch.position_of(self, order: Order, leader: Leader) -> Int {
  order.unit(leader).visit - @first_visit
}

// What marking a stretch has found.
pub type Marking =
  | ordered
  | circular  // A group both follows and precedes, so the merged loop would wait for itself.
  // It can't tell without looking inside a bundle, so the stretch has to be gathered again.
  | divided

// Marks the items that follow and precede.
pub fn Stretch.mark(edit self, edit order: Order, reads: Reads) -> Marking {
  @find_edges(edit order, reads)
  end = @items.size - 1
  @items[0].follows = true
  for (source, reader) in @edges {
    if @items[source].follows { @items[reader].follows = true }
  }

  if @break_divided_bundles(edit order) { return :divided }
  if @items[end].follows { return :circular }
  @items[end].precedes = true
  for (source, reader) in reverse @edges {
    if @items[reader].precedes { @items[source].precedes = true }
  }

  if @break_divided_bundles(edit order) { :divided } else { :ordered }
}

// In a circular stretch, returns the last group's read of one that depends on the first. It prefers
// one that has to wait, since no merge can undo that.
pub fn Stretch.closing_read(self, order: Order, reads: Reads) -> ReadId {
  var closing = no_read
  reads.each(@items[@items.size - 1].leader, inward, id => {
    at = @position_of(order, reads.all[id].source())
    if at > 0 and @items[at].follows and (closing == no_read or reads.must_wait(reads.all[id])) {
      closing = id
    }
  })

  closing
}

// A mark holds for all of a bundle if its ancestor or descendant has that mark too. This breaks up
// the others, and says whether there were any.
fn Stretch.break_divided_bundles(self, edit order: Order) -> Bool {
  if not @has_bundles { return false }
  divided = @items.filter(item => {
    if not item.is_bundle() { return false }
    (ancestor, descendant) =
      (order.bundles[item.bundle].ancestor, order.bundles[item.bundle].descendant)
    (item.follows and @item_with(edit order, ancestor)?.follows != true)
      or (item.precedes and @item_with(edit order, descendant)?.precedes != true)
  })

  for item in divided { order.unbundle(item.leader) }
  not divided.is_empty()
}

fn Stretch.item_with(self, edit order: Order, step: Leader) -> Item? {
  if step == no_group { return none }
  leader = order.leader_of(step)
  @items.get(@position_of(order, leader))
}

// Lists the reads within the stretch, apart from the last group's of the first. A group may have
// thousands of reads in one direction, so this goes by whichever has fewer.
fn Stretch.find_edges(edit self, edit order: Order, reads: Reads) {
  var edges = @edges.take()
  edges.clear()
  end = @items.size - 1
  if @items[1..].sum(item => item.read_count) <= @outward_count {
    for at in 1..=end {
      @each_neighbor(edit order, reads, at, inward, source => {
        if source >= Int(at == end) { edges.push((u32(source), u32(at))) }
      })
    }
  } else {
    for at in 0..end {
      @each_neighbor(edit order, reads, at, outward, reader => {
        if reader >= 0 and (at, reader) != (0, end) { edges.push((u32(at), u32(reader))) }
      })
    }
  }

  @edges = edges
}

// Visits the positions of the groups that an item reads from, or that read from it.
inline fn Stretch.each_neighbor(
  self,
  edit order: Order,
  reads: Reads,
  at: Int,
  direction: Direction,
  visit: fn(Int),
) {
  item = @items[at]
  if not item.is_bundle() {
    reads.each(
      item.leader,
      direction,
      id => visit(@position_of(order, reads.all[id].far_end(direction))),
    )
    return
  }

  for index in 0..order.bundles[item.bundle].neighbors[direction].size {
    leader = order.leader_of(order.bundles[item.bundle].neighbors[direction][index])
    visit(@position_of(order, leader))
  }
}

pub fn Stretch.unbundle(self, edit order: Order) {
  for item in @items { order.unbundle(item.leader) }
}

pub fn Stretch.is_long(self, bundling: Bundling) -> Bool {
  @group_count >= bundling.shortest_stretch
}

// Bundles each run of items that are marked alike, since the next stretch is likely to pass over
// much the same groups. Such a run is still together if the stretch has been rearranged.
pub fn Stretch.bundle(self, edit order: Order, reads: Reads, bundling: Bundling) {
  (first, last) = (@items[0].leader, @items[@items.size - 1].leader)
  var parts = List<Leader>(), size = 0
  for at in 1..@items.size - 1 {
    (item, next) = (@items[at], @items[at + 1])
    item_size = order.size_of(item.leader)
    stands_alone = if item.is_bundle() {
      item_size >= bundling.full_size
    } else {
      reads.degree(item.leader) > bundling.highest_degree
    }

    if not stands_alone {
      parts.push(item.leader)
      size += item_size
    }

    goes_on =
      at + 2 < @items.size and (item.follows, item.precedes) == (next.follows, next.precedes)
    if goes_on and not stands_alone and size < bundling.full_size { continue }
    if parts.size >= bundling.fewest_parts {
      ancestor = if item.follows { first } else { no_group }
      order.bundle(reads, parts, ancestor, descendant: if item.precedes { last } else { no_group })
    }

    parts.clear()
    size = 0
  }
}

// Whether some group could run on either side of the merged one.
pub fn Stretch.has_choice(self) -> Bool {
  @items.any(item => not item.follows and not item.precedes)
}

// The memory that a stretch would use with one timing.
pub type Estimate {
  pub readonly timing: Timing,
  pub readonly peak: Int = 0,
  // Of each group's peak, give or take an amount that timing can't change.
  pub readonly total: i128 = 0,
  pub readonly is_divided: Bool = false,  // Whether it failed, for want of seeing inside a bundle.
  footprints: List<Footprint> = [],  // For each item. The last is the merged group's.
  last_reads: List<ReadId> = [],  // The reads that would become their values' last.
  seen_in: List<Int>,  // For each value, the latest stretch in which a reader took it over.
}

pub fn Estimate.new(program: Program, timing: Timing) -> Estimate {
  Estimate { timing, seen_in: List.filled(program.instructions.size, 0) }
}

// `merged` is the footprint that the two groups would have if nothing were between them.
pub fn Estimate.update(edit self, stretch: Stretch, order: Order, reads: Reads, merged: Footprint) {
  (items, timing) = (stretch.items[..], @timing)
  end = items.size - 1
  @last_reads.clear()
  @footprints.clear()
  @is_divided = false
  var before = Side {}, behind = Side {}
  for item in items {
    @footprints.push(item.footprint)
    if item.goes_before(timing) { before.add(item) } else { behind.add(item) }
  }

  @footprints[end] = merged

  // A value is held for longer if its last reader goes before and another goes after. That can be
  // found from either side, and looking from the first takes about twice as long.
  if not before.has_hidden_reads
      and (behind.has_hidden_reads or 2 * before.read_count < behind.read_count) {
    @search_before(stretch, order, reads)
  } else if not behind.has_hidden_reads {
    @search_after(stretch, order, reads)
  } else {
    @is_divided = true
  }

  // This works backward, since what's in use at the end is the same in any order.
  var after = stretch.after, peak = 0, total = i128(0)
  stretch.each_backward(timing, at => {
    during = @footprints[at].during(after)
    total += if items[at].is_bundle() {
      i128(during) * order.bundles[items[at].bundle].size
    } else {
      i128(during)
    }

    (peak, after) = (max(peak, during), @footprints[at].before(after))
  })

  (@peak, @total) = (peak, total)
}

// The items on one side of the merged group. A bundle's reads can't be listed.
type Side { read_count: Int = 0, has_hidden_reads: Bool = false }

inline fn Side.add(edit self, item: Item) {
  @read_count += item.read_count
  if item.is_bundle() and item.read_count > 0 { @has_hidden_reads = true }
}

// Visits the items' positions in the reverse of their new order. The last stands for the first too.
inline fn Stretch.each_backward(self, timing: Timing, visit: fn(Int)) {
  for at in reverse 1..@items.size - 1 {
    if not @items[at].goes_before(timing) { visit(at) }
  }

  for at in reverse 1..@items.size {
    if @items[at].goes_before(timing) { visit(at) }
  }
}

fn Estimate.search_before(edit self, stretch: Stretch, order: Order, reads: Reads) {
  for from, item in stretch.items {
    if item.is_bundle() or not item.goes_before(@timing) { continue }
    reads.each_inward(item.leader, (value, id) => {
      if reads.readers[value].last != id { return }
      var to = -1, heir = no_read
      reads.each_of_value(value, other => {
        at = stretch.position_of(order, reads.all[other].reader())
        if at > to and not stretch.items[at].goes_before(@timing) { (to, heir) = (at, other) }
      })

      if heir != no_read { @hand_over(stretch, reads, value, heir, from, to) }
    })
  }
}

fn Estimate.search_after(edit self, stretch: Stretch, order: Order, reads: Reads) {
  stamp = stretch.first_visit + 1
  for to, item in reverse stretch.items {
    if item.is_bundle() or item.goes_before(@timing) { continue }
    reads.each_inward(item.leader, (value, id) => {
      last = reads.readers[value].last
      if last == id or last == no_read { return }
      from = stretch.position_of(order, reads.readers[value].last_reader)
      if from >= 0
          and stretch.items[from].goes_before(@timing)
          and (reads.readers[value].count == 2
            or replace(edit @seen_in[Int(value)], stamp) != stamp) {
        @hand_over(stretch, reads, value, id, from, to)
      }
    })
  }
}

// Has the item at `to` free a value by its read `heir`, in place of the item at `from`.
inline fn Estimate.hand_over(
  edit self,
  stretch: Stretch,
  reads: Reads,
  value: Value,
  heir: ReadId,
  from: Int,
  to: Int,
) {
  end = stretch.items.size - 1
  if to == 0 and from == end { return }
  if stretch.items[from].is_bundle() or stretch.items[to].is_bundle() {
    @is_divided = true
    return
  }

  var was_same_pixel = reads.readers[value].is_last_same_pixel
  if from == end and was_same_pixel {
    other = reads.find(stretch.items[0].leader, value)
    was_same_pixel = other == no_read or reads.all[other].is_same_pixel
  }

  bytes = reads.readers[value].bytes
  @footprints[from].free(-1, bytes, was_same_pixel)
  @footprints[if to == 0 { end } else { to }].free(1, bytes, reads.all[heir].is_same_pixel)
  @last_reads.push(heir)
}

// Has each value freed by the group that will now read it last.
pub fn Estimate.move_last_reads(self, edit reads: Reads) {
  for id in @last_reads { reads.make_last(id) }
}

// Puts the stretch in its new order, with `merged` in place of the first and last groups. It's no
// longer than it was, so there are enough ranks for it.
pub fn Stretch.rearrange(self, edit order: Order, estimate: Estimate, merged: Leader) {
  (first, last) = (order.groups[@items[0].leader], order.groups[@items[@items.size - 1].leader])
  var next = last.next, rank = Int(last.rank), after = @after
  @each_backward(estimate.timing, at => {
    leader = if at == @items.size - 1 { merged } else { @items[at].leader }
    edit unit = order.unit(leader)
    (unit.footprint, unit.after, unit.rank) = (estimate.footprints[at], after, u32(rank))
    after = unit.footprint.before(after)
    rank -= order.size_of(leader)
    order.join(order.tail_of(leader), next)
    next = leader
  })

  order.join(first.previous, next)
}
