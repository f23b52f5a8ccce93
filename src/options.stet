// Finds ways to run a program in less memory than its fused plan takes.
//
// Packing is greedy, so more room doesn't always do better. That's why this isn't told the caller's
// limit. Every limit chooses from the same options, so a higher one can't get a worse answer.

import parallel
import ./bytecode { Program, Value }
import ./cost { Cost }
import ./forecast
import ./gathering { gathered }
import ./packing { Packed, Room }
import ./pieces { Pieces }
import ./plan { Plan }
import ./planner { usual_bytes }
import ./roles
import ./schedule { needed_steps }
import ./sequence { Needs, depth_first, hastened }

// How to cut a program into pieces: in which of the orders, and which of its results to keep.
pub data Layout { order: Size, most_work: Int }

// `images` says how much room it has for droppable results.
pub data Option { layout: Layout, images: Int, cost: Cost }

// One of these should fall between the work of an exposure and that of a stack.
const work_levels = [4, 8, 16, 32, 64, 128, 256, 1_024, 4_096]

// Every layout is tried with room for up to this many images, and only the best ones with more.
const trial_images = 4

// Repeats can be exponential. This is how many steps are worth listing for each of the program's.
const patience_per_step = 128

pub type Search {
  program: read Program,
  steps: List<Value>,
  orders: List<List<Int>>,
  image_bytes: Int,
  fused_peak: Int,
}

pub fn Search.new(program: Program, fused: Plan) -> Search {
  steps = needed_steps(program)
  needs = Needs(program, steps)

  // What piles up may be far smaller than the arrays that never leave the registers.
  image_bytes = usual_bytes(fused.buffers, buffer => buffer.bytes)

  // Finishing one stack at a time holds the fewest sums, but stacks that run together share
  // repeats.
  apart = depth_first(needs.operands, needs.outputs)
  together = hastened(program, needs, gathered(program, needs, apart, image_bytes) else apart)
  var orders: List<List<Int>> = [apart, together]
  orders.dedup()
  Search { program, steps, orders, image_bytes, fused_peak: fused.after.peak_bytes }
}

pub fn Search.options(self) -> List<Option> {
  if @steps.is_empty() { return [] }

  var layouts = List<Layout>()
  for order in 0..@orders.size {
    for most_work in work_levels { layouts.push(Layout { order, most_work }) }
  }

  trials = parallel.map(layouts, layout => @climb(layout, 1, trial_images))
  finalists = unbeaten(trials.filter_map(options => options.last()), @image_bytes)
  most_images = @fused_peak / @image_bytes
  trials.join([])
    + parallel.map(finalists, best => @climb(best.layout, trial_images + 1, most_images)).join([])
}

// Returns each loop's steps.
pub fn Search.loops(self, option: Option) -> List<List<Value>> {
  parts = @cut(option.layout) else panic("an option's layout was cut before")
  @pack(parts, option.images)?.loops else panic("an option was packed before")
}

// Tries a layout with more and more room, about a quarter more each time.
fn Search.climb(self, layout: Layout, fewest: Int, most: Int) -> List<Option> {
  parts = @cut(layout) else return []
  var options = List<Option>(), images = fewest
  while images <= min(most, @fused_peak / @image_bytes) {
    if @pack(parts, images) is some(packed) {
      if forecast.cost_of(@program, packed.loops) is some(cost) {
        options.push(Option { layout, images, cost })
      }

      if not packed.was_cramped { break }
    }

    images += max(1, images / 4)
  }

  options
}

fn Search.cut(self, layout: Layout) -> Pieces? {
  assigned = roles.assign(@program, @steps, layout.most_work)
  order = @orders[layout.order].map(step => Value(step))
  pieces.cut(@program, order, assigned, patience_per_step * @steps.size)
}

// A batch of k exposures divides the traffic of the arrays that they share by k. So beyond about
// the square root of their number, room saves more if it's used to hold results for later.
fn Search.pack(self, parts: Pieces, images: Int) -> Packed? {
  batch = min(images, 2 + 2 * (@fused_peak / @image_bytes).isqrt())
  room = Room { bytes: @room_bytes(images), batch_bytes: @room_bytes(batch) }
  packing.pack(@program, parts, room, patience_per_step * @steps.size)
}

// The last image only counts as a half, which leaves that much for small results.
fn Search.room_bytes(self, images: Int) -> Int { images * @image_bytes - @image_bytes / 2 }

// The options that have less traffic than any other that needs no more images.
fn unbeaten(options: [Option], image_bytes: Int) -> List<Option> {
  var best = List<Option>()
  for option in options.sorted_by(it => (it.cost.peak_bytes / image_bytes, it.cost.traffic_bytes)) {
    if best.all(other => option.cost.traffic_bytes < other.cost.traffic_bytes) { best.push(option) }
  }

  best
}
