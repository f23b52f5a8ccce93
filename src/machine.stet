// Runs a kernel a strip of pixels at a time. The accumulator holds one strip, in vector registers.

import ./bytecode { Shape, Total }
import ./kernel { Kernel, Operator, Source, filter_start }
import ./sums { Part }

const lanes = 16

// A strip of this many vectors takes half of the registers that AVX-512 has.
const long_strip = 16

// About how many pixels are on their way into the cache, shared among a kernel's arrays.
const lookahead = 2048

type Vectors<n> = [[F32; lanes]; n]

// The pixels that the accumulator holds, which may span several rows.
data Strip { start: Size, size: Size, row: Size, column: Size }

// Some consecutive pixels of a loop. It holds whole rows if the kernel totals each row.
pub data Band { start: Size, end: Size }

// A `total` operation gives the first, and an `estimate` the second.
pub data Subtotal { in_order: F64, estimate: Part }

// Takes each of the kernel's sources, and a way to reach the band's part of each target. Returns
// the band's share of each tally.
pub fn run(
  kernel: Kernel,
  band: Band,
  sources: [[F32]],
  with_target: fn(u32, fn(edit [F32])),
) -> List<Subtotal> {
  if band.end - band.start < long_strip * lanes / 2 {
    run_strips<1>(kernel, band, sources, with_target)
  } else {
    run_strips<long_strip>(kernel, band, sources, with_target)
  }
}

// A Subtotal so far, with an estimate for each lane.
type Running {
  in_order: F64,
  sums: [F64; lanes] = [0.0; lanes],
  magnitudes: [F64; lanes] = [0.0; lanes],
}

// No vector register outlasts a call. So an operation that makes one goes through `spare`, and
// reads the accumulator back from there, or the compiler would keep it in memory throughout.
simd fn run_strips<n>(
  kernel: Kernel,
  band: Band,
  sources: [[F32]],
  with_target: fn(u32, fn(edit [F32])),
) -> List<Subtotal> {
  width = n * lanes
  (shape, end) = (kernel.shape, band.end)
  var slots = List.filled(kernel.slot_count * width, F32(0)), spare = List.filled(width, F32(0))
  var totals = kernel.tallies.map(tally => Running { in_order: start_of(tally.total) })
  var held: Vectors<n> = [[F32(0); lanes]; n]
  var row: Size = band.start / shape.columns, column: Size = band.start % shape.columns
  first_row = row
  ahead = (lookahead / max(kernel.fetch_count, 1)).round_up(width)
  for start in band.start..end by width {
    strip = Strip { start, size: min(width, end - start), row, column }
    (is_full, offset) = (strip.size == width, start - band.start)
    for operation in kernel.operations {
      match operation {
        :number(number) => update(edit held, (_, _) => number)
        :recall(slot) => load(slots[slot * width..], edit held)
        :load(index) => if is_full {
          load(sources[index][start..], edit held)
        } else {
          copy_start(sources[index][start..], strip.size, edit spare)
          load(spare, edit held)
        }
        :window(index) => {
          source = kernel.sources[index]
          if column + width > shape.columns {
            gather(source, sources[index], shape, strip, edit spare)
            load(spare, edit held)
          } else if source.column_step == 0 {
            number = sources[index][source.index_of(row, column)]
            update(edit held, (_, _) => number)
          } else {
            load(sources[index][source.index_of(row, column)..], edit held)
          }
        }
        :filter(index) => {
          (source, pixels) = (kernel.sources[index], sources[index])
          if column + width <= shape.columns
              and source.taps.all(tap => 0 <= column + tap.right <= shape.columns - width) {
            update(edit held, (_, _) => filter_start)
            for tap in source.taps {
              start_of_row = (row + tap.down).clamp(0, shape.rows - 1) * shape.columns
              neighbors = pixels[start_of_row + column + tap.right..][..width]
              update(edit held, (sum, at) => sum + tap.weight * neighbors[at])
            }
          } else {
            filter(source, pixels, shape, strip, edit spare)
            load(spare, edit held)
          }
        }
        :reload(index) => with_target(index, (edit target) => {
          if is_full {
            load(target[offset..], edit held)
          } else {
            copy_start(target[offset..], strip.size, edit spare)
            load(spare, edit held)
          }
        })
        :unary(:identity) => {}
        :unary(:negate) => update(edit held, (a, _) => -a)
        :unary(:abs) => update(edit held, (a, _) => a.abs())
        :unary(:sqrt) => update(edit held, (a, _) => a.sqrt())
        :square => update(edit held, (a, _) => a * a)
        :with_slot(operator, slot) => {
          other = slots[slot * width..][..width]
          combine(operator, edit held, at => other[at])
        }
        :with_number(operator, number) => combine(operator, edit held, _ => number)
        :select(a, b) => {
          (chosen, other) = (slots[a * width..][..width], slots[b * width..][..width])
          update(edit held, (mask, at) => select(mask, chosen[at], other[at]))
        }
        :select_or_number(a, number) => {
          chosen = slots[a * width..][..width]
          update(edit held, (mask, at) => select(mask, chosen[at], number))
        }
        :fetch_source(index) =>
          fetch<n>(sources[index], kernel.sources[index].index_of(row, column) + ahead)
        :fetch_target(index) =>
          with_target(index, (edit target) => fetch<n>(target, offset + ahead))
        :save(slot) => store(held, edit slots[slot * width..])
        :store(index) => with_target(index, (edit target) => {
          if is_full {
            store(held, edit target[offset..])
          } else {
            store(held, edit spare)
            copy_start(spare, strip.size, edit target[offset..])
            load(spare, edit held)
          }
        })
        :count(index) if is_full => count_lanes(held, edit totals[index])
        :estimate(index) | :count(index) => if is_full {
          add_lanes(held, edit totals[index])
        } else {
          store(held, edit spare)
          add_few(spare[..strip.size], edit totals[index])
          load(spare, edit held)
        }
        :total(index) => {
          store(held, edit spare)
          edit so_far = totals[index].in_order
          tally = kernel.tallies[index]
          if tally.target is some(target) {
            with_target(target, (edit rows) => {
              total_rows(
                tally.total,
                spare,
                shape,
                strip,
                edit so_far,
                edit rows[row - first_row..],
              )
            })
          } else {
            so_far = accumulate(tally.total, so_far, spare[..strip.size])
          }

          load(spare, edit held)
        }
      }
    }

    column += width
    if column >= shape.columns {
      (row, column) = (row + column / shape.columns, column % shape.columns)
    }
  }

  count = end - band.start
  totals.map(total => Subtotal {
    in_order: total.in_order,
    estimate: Part { count, sum: total.sums.sum(), magnitude: total.magnitudes.sum() },
  })
}

// Replaces each pixel, given its value and its position in the strip.
inline fn update<n>(edit held: Vectors<n>, pixel: fn(F32, Int) -> F32) {
  for vector in 0..n {
    for lane in 0..lanes {
      held[vector][lane] = pixel(held[vector][lane], vector * lanes + lane)
    }
  }
}

inline fn load<n>(pixels: [F32], edit held: Vectors<n>) {
  strip = pixels[..n * lanes]
  update(edit held, (_, at) => strip[at])
}

inline fn fetch<n>(pixels: [F32], start: Int) {
  for vector in 0..n { pixels.prefetch(start + vector * lanes) }
}

inline fn store<n>(held: Vectors<n>, edit pixels: [F32]) {
  edit strip = pixels[..n * lanes]
  for vector in 0..n {
    for lane in 0..lanes { strip[vector * lanes + lane] = held[vector][lane] }
  }
}

inline fn add_lanes<n>(held: Vectors<n>, edit total: Running) {
  var sums = [0.0; lanes], magnitudes = [F32(0); lanes]
  for vector in 0..n {
    for lane in 0..lanes { sums[lane] += F64(held[vector][lane]) }
    for lane in 0..lanes { magnitudes[lane] += held[vector][lane].abs() }
  }

  for lane in 0..lanes { total.sums[lane] += sums[lane] }
  for lane in 0..lanes { total.magnitudes[lane] += F64(magnitudes[lane]) }
}

// A strip's 1s add up exactly, even in an F32.
inline fn count_lanes<n>(held: Vectors<n>, edit total: Running) {
  var counts = [F32(0); lanes]
  for vector in 0..n {
    for lane in 0..lanes { counts[lane] += held[vector][lane] }
  }

  for lane in 0..lanes { total.sums[lane] += F64(counts[lane]) }
  for lane in 0..lanes { total.magnitudes[lane] += F64(counts[lane]) }
}

fn add_few(pixels: [F32], edit total: Running) {
  for pixel in pixels {
    total.sums[0] += F64(pixel)
    total.magnitudes[0] += F64(pixel.abs())
  }
}

inline fn combine<n>(operator: Operator, edit held: Vectors<n>, other: fn(Int) -> F32) {
  match operator {
    :add => update(edit held, (a, at) => a + other(at))
    :subtract => update(edit held, (a, at) => a - other(at))
    :subtract_from => update(edit held, (a, at) => other(at) - a)
    :multiply => update(edit held, (a, at) => a * other(at))
    :divide => update(edit held, (a, at) => a / other(at))
    :divide_into => update(edit held, (a, at) => other(at) / a)
    :min => update(edit held, (a, at) => min(a, other(at)))
    :max => update(edit held, (a, at) => max(a, other(at)))
    :less => update(edit held, (a, at) => mask_of(a < other(at)))
    :greater => update(edit held, (a, at) => mask_of(other(at) < a))
    :equal => update(edit held, (a, at) => mask_of(a == other(at)))
  }
}

inline fn mask_of(is_set: Bool) -> F32 {
  if is_set { 1.0 } else { 0.0 }
}

inline fn select(mask: F32, chosen: F32, other: F32) -> F32 {
  if mask != 0.0 { chosen } else { other }
}

fn copy_start(from: [F32], count: Size, edit to: [F32]) { to[..count].copy_from(from[..count]) }

// Visits the part of the strip that's in each row, with its `start` counted from the strip's.
inline fn Strip.each_row(self, shape: Shape, visit: fn(Strip)) {
  var start = 0, row = @row, column = @column
  while start < @size {
    size = min(shape.columns - column, @size - start)
    visit(Strip { start, size, row, column })
    (start, row, column) = (start + size, row + 1, 0)
  }
}

fn gather(source: Source, pixels: [F32], shape: Shape, strip: Strip, edit out: [F32]) {
  strip.each_row(shape, part => {
    first = source.index_of(part.row, part.column)
    edit to = out[part.start..][..part.size]
    if source.column_step == 0 {
      to.fill(pixels[first])
    } else {
      to.copy_from(pixels[first..][..part.size])
    }
  })
}

fn filter(source: Source, pixels: [F32], shape: Shape, strip: Strip, edit out: [F32]) {
  out.fill(filter_start)
  strip.each_row(shape, part => {
    for tap in source.taps {
      row = pixels.chunk((part.row + tap.down).clamp(0, shape.rows - 1), shape.columns)
      add_tap(row, part.column + tap.right, tap.weight, edit out[part.start..][..part.size])
    }
  })
}

// Adds the weighted pixels of a row from `start` on, where the row's ends repeat without limit.
simd fn add_tap(row: [F32], start: Int, weight: F32, edit out: [F32]) {
  inside = (-start).clamp(0, out.size)
  beyond = (row.size - start).clamp(0, out.size)
  for i in 0..inside { out[i] += weight * row[0] }
  for i in beyond..out.size { out[i] += weight * row[row.size - 1] }
  if inside < beyond {
    edit sums = out[inside..beyond]
    pixels = row[start + inside..][..sums.size]
    for i in 0..sums.size { sums[i] += weight * pixels[i] }
  }
}

// Writes the total of each row that ends in the strip, and keeps that of one that doesn't.
fn total_rows(
  total: Total,
  pixels: [F32],
  shape: Shape,
  strip: Strip,
  edit so_far: F64,
  edit out: [F32],
) {
  strip.each_row(shape, part => {
    so_far = accumulate(total, so_far, pixels[part.start..][..part.size])
    if part.column + part.size == shape.columns {
      out[part.row - strip.row] = F32(replace(edit so_far, start_of(total)))
    }
  })
}

fn start_of(total: Total) -> F64 {
  match total {
    :sum => 0.0
    :min => F64.infinity()
    :max => -F64.infinity()
  }
}

// An F32 would stop growing after some millions of pixels, so a total is kept as an F64.
fn accumulate(total: Total, so_far: F64, pixels: [F32]) -> F64 {
  var result = so_far
  match total {
    :sum => for pixel in pixels { result += F64(pixel) }
    :min => for pixel in pixels { result = min(result, F64(pixel)) }
    :max => for pixel in pixels { result = max(result, F64(pixel)) }
  }

  result
}
