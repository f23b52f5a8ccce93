// Chooses the order to merge the steps in: the program's own, or one that holds fewer results.
// Merging is greedy, so the only way to tell which is better is to try both.

import ./baseline
import ./bytecode { Program, Value }
import ./cost { Cost }
import ./merging { Merged }
import ./reordering { Proposal, Reordered }
import ./schedule { Schedule, needed_steps }

// Returns the merged loops, and the cost of the program as it's written. They need no more memory
// than that.
pub fn best_schedule(program: Program) -> (Schedule, Cost) {
  claim baseline.is_cost_of(program, needed_steps(program), result.1)

  steps = needed_steps(program)
  image_bytes = image_bytes_of(program, steps)
  proposal = reordering.propose(program, steps, margin_for(image_bytes))
  own = merging.merge_steps(program, steps, patience: patience_given(proposal))
  if proposal is some(promising) and is_worth_merging(promising, own, image_bytes) {
    reordered = Reordered(program, promising.order)
    other =
      merging.merge_steps(reordered.program, needed_steps(reordered.program), newest_first: true)
    if is_better(other, own, image_bytes) {
      return (reordered.restore(program, other.schedule), own.before)
    }
  }

  (own.schedule, own.before)
}

// About how many bytes the better of the two orders holds, before any merging.
pub fn least_held(program: Program, image_bytes: Int) -> Int {
  steps = needed_steps(program)
  as_written = baseline.measure(program, steps).peak_bytes
  proposal = reordering.propose(program, steps, margin_for(image_bytes)) else return as_written
  min(as_written, proposal.most_held)
}

// An image more or less is within what merging itself may change.
fn margin_for(image_bytes: Int) -> Int { image_bytes + image_bytes / 2 }

pub fn image_bytes_of(program: Program, steps: [Value]) -> Int {
  usual_bytes(steps, step => program.shape(step).bytes())
}

// The size of an image, which is the size of array that accounts for the most bytes.
pub fn usual_bytes<T>(arrays: [T], bytes_of: fn(T) -> Int) -> Int {
  var totals = Map<Int, Int>()
  for array in arrays {
    bytes = bytes_of(array)
    totals.get_or_insert(bytes, 0) += bytes
  }

  totals.entry_list().max_by(entry => entry.value)?.key else 0
}

// Enough for about a third of a second of distant merges. Only thousands of steps use that up.
const short_patience = 4_000_000

// An order that holds many results has many distant merges to try, which takes quadratic time. That
// isn't worth waiting for if another order holds far less to begin with.
fn patience_given(proposal: Proposal?) -> Int {
  if proposal is some(other) and other.most_held <= other.most_held_as_written / 4 {
    short_patience
  } else {
    Int.max_value()
  }
}

// More than one exposure's own work is likely to hold.
pub const many_images = 64

// If the new order holds many images, it's because they're all needed later. Merging it would be
// slow, and wouldn't do away with them.
fn is_worth_merging(proposal: Proposal, own: Merged, image_bytes: Int) -> Bool {
  own.gave_up
    or own.peak_bytes / many_images < image_bytes
    or proposal.most_held < own.peak_bytes - image_bytes
}

// A few totals aren't worth the traffic that another order may add, but an image is. At the same
// peak, a merging that was finished is better than one that wasn't.
fn is_better(other: Merged, own: Merged, image_bytes: Int) -> Bool {
  saving = own.peak_bytes - other.peak_bytes
  saving > image_bytes / 2 or (own.gave_up and saving >= 0)
}
