# Reviews

## 2027-01-08, of b776e73

Arrays are 4096x4096, and an "image" is 67,108,864 bytes. `c` is `(raw - dark) / flat`. Sums across
exposures run first to last. Times are for a built program on four cores, and "before twins" is
765f1d4.

### What was tried
- About 105,000 random programs, most with twins and half shuffled, fused and within limits from the
  smallest up. Shapes ran from 1x1 to 2^27 rows, with long thin ones too. All but the huge ones were
  run against the plain model, half of them on NaNs, infinities, zeros and tiny numbers.
- 300 survey jobs made from helpers, in three orders, at 50 and 200 exposures and most at 2,000,
  compared with the build before twins. 150 were also run on small images.
- 468 ways to stack and revisit exposures, to see whether the smallest limit grows. It did in one,
  where repeats would pass the traffic of "before", as README.md warns.
- README.md's two examples and the demo.

None gave a wrong pixel, a panic, a plan over its limit, or a step left out with no earlier twin.

### Bugs

**1. A masked average that's written with `select` needs an image for every exposure.**
- *Input:* For each of 1,000 exposures, `x` is `c - mean(c)` shifted by (1, 1), and `good` is
  `less(x, 1000)`. From a constant 0, `sum = select(good, sum + x, sum)` and
  `count = select(good, count + 1, count)`. The output is `sum / count`. Write every `x` first, then
  all of `sum`, then all of `count`. Or write it a stage at a time.
- *Right answer:* A peak of at most 5 images. Written an exposure at a time, it's 4. Each exposure is
  worked on alone, and added into two stacks in the same order, so the aim in NOTES.md applies.
  README.md doesn't list it as work that needs an image for every exposure, and its worst miss for
  exposures that are treated alike is 7 images.
- *What it did:* `fuse` gave a peak of 1,000 images (67 GB), or 1,001 by stage. With 200 exposures it
  was 200 or 201, and 151 in a random order. A pixel-wise maximum and minimum that are each kept by
  `select(less(…), …)` do the same. With `count = count + good` the peak is 4 in each of those orders.

**2. A few twins make a job that planned in a second take minutes.**
- *Input:* A weighted average. `x` is `c - mean(c)` shifted by (1, 1), and a helper gives
  `weight(x) = 1 / mean(x * x)`. An exposure at a time, add `x * weight(x)` to a stack. Then add up
  `weight(x)` for every exposure, calling the helper again on the same `x`. Output the first sum
  divided by the second.
- *Right answer:* About a second, as before twins. The fused peak is 3 images. README.md allows for
  planning such a program up to four more times, and gives 8 s as the worst for 10,000 exposures that
  are each read twice.
- *What it did:* `fuse` took as long as below, for the same peak and the same number of images of
  traffic as before. If `flat` is also divided by its mean for each exposure, 10,000 take 88 s,
  against 0.5 s.

| Exposures | Before twins | Now |
|-|-|-|
| 3,000 | 0.4 s | 4 s |
| 10,000 | 0.8 s | 50 s |
| 20,000 | 1.5 s | 319 s |

**3. A clipped stack that calibrates each exposure again for each pass takes minutes to plan.**
- *Input:* A helper gives `x`, which is `c - mean(c)` shifted by (1, 1). It's called afresh for each
  exposure in each of three passes. The first finds `average`, the sum of the `x` over their number.
  The second finds `spread`, the square root of the average of `d * d`, where `d` is `x - average`.
  In the third, `keep` is `less(abs(x - average), spread * 3)`, and the output is the sum of
  `keep * x` divided by the sum of `keep`.
- *Right answer:* Seconds. This is the aligned clipped stack with its repeats written by hand, and it
  holds just 7 images as written. README.md warns of slow planning when many arrays are read far
  apart, but gives at most 7 s for 3,000 exposures.
- *What it did:* `fuse` took 4 s for 1,000 exposures, 60 s for 3,000 and 189 s for 5,000. Before twins
  it took 3, 39 and 117 s. If the helper divides `flat` by its mean, and subtracts the mean of each
  row instead, 3,000 take 101 s, against 16 s before twins.

### For the owner to decide
These follow the rules as they're written, but could hurt.
- **More memory can cost several times the traffic.** Take the ticket's case 5, and have the helper
  also smooth the dark and subtract `mean(c)`. `fuse`, or a limit of 100 images, gives a peak of 3
  images and traffic of 2,596. A limit of 2.5 images gives 2 and 412. The worst seen was 6 and 6,376
  against 3 and 217. Should a limit that the fused plan fits still take a plan that's better on both?
- **The ticket's smoothed flat isn't shared once each exposure is shifted.** Case 5 with each `c`
  shifted by (1, 1) leaves out 398 steps of 995, and has traffic of 1,797 images at a peak of 3, even
  within 100 images. Shared by hand, it's 1,004 at a peak of 4. This is NOTES.md's open question.
- **A mean can be infinite though every pixel is finite.** An image that's all 1e32 has an infinite
  mean, with no warning. That could happen where a huge number marks bad pixels.
- **Another program's value is silently taken for one of this program's.** You've already accepted
  this one, and README.md warns of it.

## 2027-01-08, a second review, of 4bbab38

The sizes, `c` and the times are as above. "By stage" puts each step as early as its operands allow.

### What was tried
- 27 other kinds of job, such as photometry on small crops, sliding windows, medians, deconvolution
  and exposures of different sizes. Each was planned in several orders for 50 to 20,000 exposures,
  stars or rounds. Each was also run, for its time and memory, and on one, three and four cores.
- Mosaics, and other stacks that each take only some of the exposures.
- 4,800 random jobs that do the same work on each exposure, with several sizes of array. They were
  run against the plain model, fused and within four limits from the smallest up.
- An empty program, the lowest and highest limits, totals of 4.9 billion pixels, loops with thousands
  of totals, and about 20,000 constants read back from the listing.

None gave a wrong pixel, a panic or an inexact constant.

### Bugs

**1. Light curves that are output a star at a time need an image for every exposure, and their
smallest limit grows too.**
- *Input:* Write `c` for every exposure. Then for each star `s` from 0 to 4, and within that for each
  exposure, output the sum of the 16x16 crop of `c` at (100 * s, 100 * s). Every output is one number.
- *Right answer:* A peak of at most 2 images and the totals, and a smallest limit no higher. The very
  same instructions need 1 image, with no repeats, if just the `output` calls go an exposure at a
  time. Each exposure is worked on alone, and README.md says that any order will do. NOTES.md says
  that the smallest limit doesn't grow with the exposures if each can be rebuilt in a few steps. Rule
  6 is no obstacle: for 1,000 exposures the 1-image plan moves 4,000 images, and "before" moves 6,000.
- *What it did:* As below, so a limit of 8 images is refused even for 50 exposures. 4 or 20 stars give
  the same figures. 3 stars give the same fused peak, with a smallest limit of 2. A run of 100
  exposures at 2048x2048 really took 1,685 MB, against 18 MB. By stage, planning is slow too: 27 s
  for 3,000 exposures and 77 s for 5,000, against 0.6 s with the outputs in the other order.

| Exposures | Fused peak, in images | Smallest limit |
|-|-|-|
| 50 | 50 | 15 |
| 200 | 200 | 29 |
| 1,000 | 1,000 | 63 |
| 3,000 | 3,000 | 109 |

**2. A mosaic that's written a tile at a time holds a third or more of its exposures.**
- *Input:* There are 16 tiles in a 4x4 grid, each with a stack that's an output. Exposure `e` falls on
  the 2x2 block of tiles whose top left is in row `(e % 9) / 3` and column `e % 3`. Write `c` for every
  exposure. Then for each tile, a row at a time, add up the `c` that fall on it, each shifted by the
  tile's (row, column). Or write it by stage.
- *Right answer:* A peak of at most 19 images, since it's 18 when written an exposure at a time. Each
  exposure is worked on alone, and every stack takes its exposures first to last, so the aim in
  NOTES.md applies. README.md gives misses only for up to four stacks, and doesn't warn of one that
  grows with the exposures when they're treated alike.
- *What it did:* `fuse` gave a peak of 99 images for 200 exposures, 455 (31 GB) for 1,000 and 1,341
  for 3,000. It isn't a rare miss: all 27 mosaics of 4x4, 5x5 and 8x8 tiles missed by 21 images or
  more, with the blocks taken in turn or at random. No 3x3 one did. `fuse_within` accepts 18 images.

**3. Two fading averages need an image for every exposure.** This is like the first review's bug 1,
but has no `select`.
- *Input:* For each of 1,000 exposures, `x` is `c - mean(c)` shifted by (1, 1). From a constant 0,
  `a = a * 0.9 + x` and `b = b * 0.9 + x * x`. The outputs are `a` and `b`. Write every `x` first, then
  all of `a`, then all of `b`. Or write it by stage.
- *Right answer:* A peak of at most 5 images, by the same aim. Written an exposure at a time, it's 4.
- *What it did:* `fuse` gave a peak of 1,001 images.

### For the owner to decide
- **`run` can take tens of MB more than a limit when the images differ in size.** Exposure `e` of 60
  has `2048 + e % 37` rows and `2048 + e % 41` columns. Subtract its mean, smooth it, crop it to
  2048x2048, and stack it and its square. Within 70 MB the peak is 68 MB, but the process grew by
  103 MB beyond its inputs. Smoothing 200 windows of random sizes took 196 MB for a peak of 132.
  README.md says to leave room only for the inputs and the registers.
- **A search for the offset between two images runs mostly on one core.** `a` and `b` are noise with
  its mean subtracted. Output the sum of `a * shift(b)` for each shift up to 32 pixels either way,
  down and across. `run` took 103 s, or 8 s if the means are left in. README.md warns that sums which
  cancel are added again on one core, but here nearly every sum cancels. As 65 programs, one for each
  row of shifts, it took 50 s.
- **Compensated sums that are written by stage plan slowly.** Kahan sums of that `x` and of `x * x`
  took 13 s to fuse for 10,000 exposures and 52 s for 20,000, though the peak is 6 images. An exposure
  at a time, 20,000 took 3.6 s.
