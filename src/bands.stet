// Cuts a kernel's pixels into bands, and runs them on all cores.

import parallel
import ./kernel { Kernel }
import ./machine { Band, Subtotal }

// A parallel loop can only edit the lists that it names, so a kernel with more targets than this
// runs on one core.
pub const most_parallel_targets = 4

// In pixels.
pub type BandSize = Size where it > 0

// Each band's subtotals are kept until its loop ends. This many take 4 MB.
const most_subtotals = 1 << 17

// This many keep the cores busy, so they're allowed however many totals a kernel has.
const enough_bands = 64

// Whether the subtotals stay within a limit that doesn't depend on the size of the image.
pub spec fn has_few_subtotals(kernel: Kernel, band_size: BandSize) -> Bool {
  count = kernel.shape.pixels().ceil_div(band_size)
  count <= enough_bands or count * max(kernel.tallies.size, 1) <= most_subtotals
}

// Returns `usual`, unless the kernel has too many totals for that, or totals each row.
pub fn size_for(kernel: Kernel, usual: BandSize) -> BandSize {
  claim has_few_subtotals(kernel, result)

  most_bands = max(enough_bands, most_subtotals / max(kernel.tallies.size, 1))
  var size = kernel.shape.pixels().ceil_div(most_bands).round_up(usual)
  has_row_totals = kernel.tallies.any(tally => tally.target is not none)
  if has_row_totals { size = size.round_up(kernel.shape.columns) }
  prove kernel.shape.pixels().ceil_div(size) <= most_bands
  size
}

// Takes the pixels of each of the kernel's sources and targets, and returns each band's subtotals.
pub fn run(
  kernel: Kernel,
  band_size: BandSize,
  sources: [[F32]],
  edit targets: [List<F32>],
) -> List<List<Subtotal>> {
  proved require has_few_subtotals(kernel, band_size)
  claim every at in 0..targets.size { targets[at].size == (old targets)[at].size }

  count = kernel.shape.pixels().ceil_div(band_size)
  shares = kernel.targets.map(target => target.share_of(band_size, kernel.shape))
  if count == 1 or targets.size > most_parallel_targets {
    return List.filled_by(count, k => {
      machine.run(kernel, band_at(kernel, k, band_size), sources, (index, use) => {
        use(edit targets[index].chunk_up_to(k, shares[index]))
      })
    })
  }

  // Stand-ins make up the four.
  var lists = List.filled_by(most_parallel_targets, at => {
    if at < targets.size { targets[at].take() } else { List.filled(count, F32(0)) }
  })

  sizes = List.filled_by(most_parallel_targets, at => shares.get(at) else 1)
  var (a, b, c, d) = (lists[0].take(), lists[1].take(), lists[2].take(), lists[3].take())
  (a_size, b_size, c_size, d_size) = (sizes[0], sizes[1], sizes[2], sizes[3])
  var subtotals = List.filled(count, List<Subtotal>())
  parallel.each_index(count, k => {
    edit first = a.chunk_up_to(k, a_size)
    edit second = b.chunk_up_to(k, b_size)
    edit third = c.chunk_up_to(k, c_size)
    edit fourth = d.chunk_up_to(k, d_size)
    subtotals[k] = machine.run(kernel, band_at(kernel, k, band_size), sources, (index, use) => {
      edit target = if index == 0 {
        first
      } else if index == 1 {
        second
      } else if index == 2 {
        third
      } else {
        fourth
      }

      use(edit target)
    })
  })

  lists = [a, b, c, d]
  for at, edit target in targets { target = lists[at].take() }
  subtotals
}

fn band_at(kernel: Kernel, index: Int, size: Size) -> Band {
  Band { start: index * size, end: min((index + 1) * size, kernel.shape.pixels()) }
}
