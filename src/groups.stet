// Groups of steps that will each become a loop, kept in an order that they could run in.
//
// Merging two groups only disturbs the groups between them, so it takes time in proportion to their
// distance, and not to the length of the program.

import ./bytecode { Program, Value }
import ./order { Footprint, Order }
import ./reads { Leader, Overlap, Reads }
import ./refusals { Peaks, Ranks, Refusals }
import ./schedule { Schedule, loop_shape }
import ./stretch { Bundling, Estimate, Marking, Stretch }

// How many steps ahead of a merge their groups are fetched into the cache.
const lookahead = 128

// A merge may not raise the peak above `ceiling`, nor noticeably above both `allowance` and what
// the groups that it disturbs need already.
pub data Budget { ceiling: Int, allowance: Int }

fn Budget.allows(self, peaks: Peaks, image_bytes: Int) -> Bool {
  peak = max(@allowance, peaks.present)

  // Holding a few totals for longer is worth it, but holding another image isn't.
  peaks.merged <= peak + min(@ceiling - peak, image_bytes / 2)
}

pub type Outcome =
  | merged
  | refused
  | must_follow  // The second step's loop has to follow the first's, whatever else is merged.

pub type Groups {
  steps: List<Value>,
  shapes: List<(u32, u32)>,  // The one that each step passes over.
  fetched_to: Int = 0,
  reads: Reads,
  order: Order,
  bundling: Bundling,
  refusals: Refusals = Refusals(),

  // How many more groups distant merges may pass over. After that, only neighbors are merged.
  pub patience: Int = Int.max_value(),

  // These describe the latest attempt to merge.
  overlap: Overlap = Overlap {},
  stretch: Stretch = Stretch.new(),
  late: Estimate,
  early: Estimate,
}

// Starts with a group for each of the steps, which have to be in the program's order.
pub fn Groups.new(program: Program, steps: [Value], bundling: Bundling = Bundling {}) -> Groups {
  reads = Reads(program, steps)
  order = Order(program, steps, reads)
  Groups {
    steps,
    shapes: List.filled_by(program.instructions.size, at => {
      shape = loop_shape(program, Value(at))
      (u32(shape.rows), u32(shape.columns))
    }),
    reads,
    order,
    bundling,
    late: Estimate(program, :late),
    early: Estimate(program, :early),
  }
}

pub fn Groups.are_together(edit self, a: Value, b: Value) -> Bool { @leader_of(a) == @leader_of(b) }

// Whether the result wouldn't have to be stored, if its group were merged with one other.
pub fn Groups.has_one_reader(self, step: Value) -> Bool {
  @reads.readers[step].count == 1 and not @reads.readers[step].is_output
}

pub fn Groups.gave_up(self) -> Bool { @patience < 0 }

pub fn Groups.peak_bytes(edit self) -> Int {
  var peak = 0
  @order.each(@steps, group => { peak = max(peak, group.during()) })
  peak
}

// Says that merges are working forward through the program, and have reached this step. Most of an
// attempt's time would otherwise go on waiting for memory, one link of a list after another.
pub fn Groups.look_ahead(edit self, step: Value) {
  end = min(Int(step) + lookahead, @shapes.size)
  start = if Int(step) <= @fetched_to <= end + lookahead { @fetched_to } else { Int(step) }
  if start >= end { return }
  for at in start..end { @order.groups.prefetch(at) }
  @reads.prefetch(start, end)
  @fetched_to = end
}

// Puts the groups of two steps in one loop, if that's allowed and they aren't already.
pub fn Groups.try_merge(edit self, a: Value, b: Value, budget: Budget) -> Outcome {
  var first = @leader_of(a), last = @leader_of(b)
  if first == last or @shapes[Int(a)] != @shapes[Int(b)] { return :refused }
  are_neighbors = @order.groups[first].next == last or @order.groups[last].next == first
  if not are_neighbors and (@gave_up() or @is_still_refused(first, last, budget)) {
    return :refused
  }

  @order.unbundle(first)
  @order.unbundle(last)
  is_reversed = @order.groups[first].rank > @order.groups[last].rank
  if is_reversed { swap(edit first, edit last) }
  ranks = Ranks { first: @order.groups[first].rank, last: @order.groups[last].rank }
  outcome: Outcome = match @joint(first, last) {
    none => :must_follow
    some(merged) if are_neighbors => @merge_neighbors(first, last, merged, budget)
    some(merged) => @merge_across(first, last, ranks, merged, budget)
  }

  if outcome is :merged { @refusals.note_change(ranks) }
  if outcome is :must_follow and is_reversed { :refused } else { outcome }
}

fn Groups.is_still_refused(edit self, a: Leader, b: Leader, budget: Budget) -> Bool {
  match @refusals.get(a, b) {
    none => false
    some(:over_budget(peaks)) => not budget.allows(peaks, @order.groups[a].footprint.image_bytes)
    some(:obstacle(step)) => {
      obstacle = @order.leader_of(step)
      obstacle != a and obstacle != b
    }
  }
}

// Returns the footprint of the two groups as one, or none if `last` needs `first` to have ended.
fn Groups.joint(edit self, first: Leader, last: Leader) -> Footprint? {
  @reads.find_overlap(first, last, edit @overlap)
  earlier = @order.groups[first].footprint
  var joint = @order.groups[last].footprint
  joint.stored_images += earlier.stored_images
  joint.replaceable += earlier.replaceable
  for id in @overlap.between {
    read = @reads.all[id]
    if @reads.must_wait(read) { return none }
    if @has_one_reader(read.value) {
      joint.free(-1, joint.image_bytes, is_same_pixel: true)
      joint.stored_bytes -= joint.image_bytes
      joint.stored_images -= 1
    }
  }

  joint.stored_bytes += earlier.stored_bytes
  joint.freed_bytes += earlier.freed_bytes
  for (sooner, later) in @overlap.common {
    read = @reads.all[later]
    is_freed = @reads.readers[read.value].last == later
    if is_freed and read.is_same_pixel and not @reads.all[sooner].is_same_pixel {
      joint.replaceable -= 1
    }
  }

  joint
}

fn Groups.merge_neighbors(
  edit self,
  first: Leader,
  last: Leader,
  merged: Footprint,
  budget: Budget,
) -> Outcome {
  peaks = Peaks {
    present: max(@order.groups[first].during(), @order.groups[last].during()),
    merged: merged.during(@order.groups[last].after),
  }

  if not budget.allows(peaks, merged.image_bytes) { return :refused }

  (previous, later) = (@order.groups[first].previous, @order.groups[last])
  leader = unite(edit @reads, edit @order, first, last, @overlap)
  edit group = @order.groups[leader]
  (group.footprint, group.after, group.rank) = (merged, later.after, later.rank)
  @order.join(previous, leader)
  @order.join(leader, later.next)
  :merged
}

fn Groups.merge_across(
  edit self,
  first: Leader,
  last: Leader,
  ranks: Ranks,
  merged: Footprint,
  budget: Budget,
) -> Outcome {
  var marking = @survey(first, last, merged)
  if marking is :divided { marking = @survey(first, last, merged) }
  if marking is :divided {
    @stretch.unbundle(edit @order)
    marking = @survey(first, last, merged)
  }

  outcome = if marking is :circular {
    @refuse_cycle(first, last, ranks)
  } else {
    @merge_stretch(first, last, ranks, budget)
  }

  if @stretch.is_long(@bundling) {
    @stretch.bundle(edit @order, @reads, @bundling)
    @refusals.note_change(ranks)
  }

  outcome
}

fn Groups.refuse_cycle(edit self, first: Leader, last: Leader, ranks: Ranks) -> Outcome {
  read = @reads.all[@stretch.closing_read(@order, @reads)]
  if @reads.degree(first) + @reads.degree(last) > @bundling.highest_degree {
    @refusals.add(first, last, ranks, :obstacle(read.source()))
  }

  if @reads.must_wait(read) { :must_follow } else { :refused }
}

// Runs the merged group as late as it can or as early, whichever takes less memory.
fn Groups.merge_stretch(
  edit self,
  first: Leader,
  last: Leader,
  ranks: Ranks,
  budget: Budget,
) -> Outcome {
  is_early = @stretch.has_choice() and (@early.peak, @early.total) < (@late.peak, @late.total)
  best = if is_early { @early } else { @late }
  peaks = Peaks { present: @stretch.peak, merged: best.peak }
  if not budget.allows(peaks, @order.groups[last].footprint.image_bytes) {
    @refusals.add(first, last, ranks, :over_budget(peaks))
    return :refused
  }

  best.move_last_reads(edit @reads)
  leader = unite(edit @reads, edit @order, first, last, @overlap)
  @stretch.rearrange(edit @order, best, leader)
  :merged
}

// Marks the stretch between two groups, and estimates each timing that it allows.
fn Groups.survey(edit self, first: Leader, last: Leader, merged: Footprint) -> Marking {
  @stretch.gather(edit @order, @reads, first, last)
  @patience -= @stretch.items.size
  marking = @stretch.mark(edit @order, @reads)
  if marking is not :ordered { return marking }
  @late.update(@stretch, @order, @reads, merged)
  if @late.is_divided { return :divided }
  if not @stretch.has_choice() { return :ordered }
  @early.update(@stretch, @order, @reads, merged)
  if @early.is_divided { :divided } else { :ordered }
}

fn unite(
  edit reads: Reads,
  edit order: Order,
  first: Leader,
  last: Leader,
  overlap: Overlap,
) -> Leader {
  leader = reads.unite(first, last, overlap)
  (order.merged_into[first], order.merged_into[last]) = (leader, leader)
  leader
}

fn Groups.leader_of(edit self, step: Value) -> Leader { @order.leader_of(Leader(step)) }

pub fn Groups.into_schedule(take self, program: Program) -> Schedule {
  // Ranks have gaps, so a group's loop is the number of groups of lower rank.
  var loop_at = List.filled(@steps.size, u32(0)), count = u32(0)
  @order.each(@steps, group => { loop_at[group.rank] = 1 })
  for edit index in loop_at { count += replace(edit index, count) }

  var loops = List.filled(count, List<Value>())
  for step in @steps {
    leader = @order.leader_of(Leader(step))
    loops[loop_at[@order.groups[leader].rank]].push(step)
  }

  Schedule(program, loops)
}
