# Reviews

## 2027-01-08, of b776e73

Arrays are 4096x4096, and an "image" is 67,108,864 bytes. `c` is `(raw - dark) / flat`. Sums across
exposures run first to last. Times are for a built program on four cores, and "before twins" is
765f1d4.

### What was tried
- About 105,000 random programs, most with twins and half shuffled, fused and within limits from the
  smallest up. Shapes ran from 1x1 to 2^27 rows, with long thin ones too. All but the huge ones were
  run against the plain model, half of them on NaNs, infinities, zeros and tiny numbers.
- 300 survey jobs made from helpers, in three orders, at 50 and 200 exposures and most at 2,000,
  compared with the build before twins. 150 were also run on small images.
- 468 ways to stack and revisit exposures, to see whether the smallest limit grows. It did in one,
  where repeats would pass the traffic of "before", as README.md warns.
- README.md's two examples and the demo.

None gave a wrong pixel, a panic, a plan over its limit, or a step left out with no earlier twin.

### Bugs

**1. A masked average that's written with `select` needs an image for every exposure.**
- *Input:* For each of 1,000 exposures, `x` is `c - mean(c)` shifted by (1, 1), and `good` is
  `less(x, 1000)`. From a constant 0, `sum = select(good, sum + x, sum)` and
  `count = select(good, count + 1, count)`. The output is `sum / count`. Write every `x` first, then
  all of `sum`, then all of `count`. Or write it a stage at a time.
- *Right answer:* A peak of at most 5 images. Written an exposure at a time, it's 4. Each exposure is
  worked on alone, and added into two stacks in the same order, so the aim in NOTES.md applies.
  README.md doesn't list it as work that needs an image for every exposure, and its worst miss for
  exposures that are treated alike is 7 images.
- *What it did:* `fuse` gave a peak of 1,000 images (67 GB), or 1,001 by stage. With 200 exposures it
  was 200 or 201, and 151 in a random order. A pixel-wise maximum and minimum that are each kept by
  `select(less(…), …)` do the same. With `count = count + good` the peak is 4 in each of those orders.

**2. A few twins make a job that planned in a second take minutes.**
- *Input:* A weighted average. `x` is `c - mean(c)` shifted by (1, 1), and a helper gives
  `weight(x) = 1 / mean(x * x)`. An exposure at a time, add `x * weight(x)` to a stack. Then add up
  `weight(x)` for every exposure, calling the helper again on the same `x`. Output the first sum
  divided by the second.
- *Right answer:* About a second, as before twins. The fused peak is 3 images. README.md allows for
  planning such a program up to four more times, and gives 8 s as the worst for 10,000 exposures that
  are each read twice.
- *What it did:* `fuse` took as long as below, for the same peak and the same number of images of
  traffic as before. If `flat` is also divided by its mean for each exposure, 10,000 take 88 s,
  against 0.5 s.

| Exposures | Before twins | Now |
|-|-|-|
| 3,000 | 0.4 s | 4 s |
| 10,000 | 0.8 s | 50 s |
| 20,000 | 1.5 s | 319 s |

**3. A clipped stack that calibrates each exposure again for each pass takes minutes to plan.**
- *Input:* A helper gives `x`, which is `c - mean(c)` shifted by (1, 1). It's called afresh for each
  exposure in each of three passes. The first finds `average`, the sum of the `x` over their number.
  The second finds `spread`, the square root of the average of `d * d`, where `d` is `x - average`.
  In the third, `keep` is `less(abs(x - average), spread * 3)`, and the output is the sum of
  `keep * x` divided by the sum of `keep`.
- *Right answer:* Seconds. This is the aligned clipped stack with its repeats written by hand, and it
  holds just 7 images as written. README.md warns of slow planning when many arrays are read far
  apart, but gives at most 7 s for 3,000 exposures.
- *What it did:* `fuse` took 4 s for 1,000 exposures, 60 s for 3,000 and 189 s for 5,000. Before twins
  it took 3, 39 and 117 s. If the helper divides `flat` by its mean, and subtracts the mean of each
  row instead, 3,000 take 101 s, against 16 s before twins.

### For the owner to decide
These follow the rules as they're written, but could hurt.
- **More memory can cost several times the traffic.** Take the ticket's case 5, and have the helper
  also smooth the dark and subtract `mean(c)`. `fuse`, or a limit of 100 images, gives a peak of 3
  images and traffic of 2,596. A limit of 2.5 images gives 2 and 412. The worst seen was 6 and 6,376
  against 3 and 217. Should a limit that the fused plan fits still take a plan that's better on both?
- **The ticket's smoothed flat isn't shared once each exposure is shifted.** Case 5 with each `c`
  shifted by (1, 1) leaves out 398 steps of 995, and has traffic of 1,797 images at a peak of 3, even
  within 100 images. Shared by hand, it's 1,004 at a peak of 4. This is NOTES.md's open question.
- **A mean can be infinite though every pixel is finite.** An image that's all 1e32 has an infinite
  mean, with no warning. That could happen where a huge number marks bad pixels.
- **Another program's value is silently taken for one of this program's.** You've already accepted
  this one, and README.md warns of it.
