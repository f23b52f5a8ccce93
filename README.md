# fusion

A Stet package that merges whole-image operations into shared loops and reuses dead buffers, so a
long calculation needs few full-size temporaries. It takes array bytecode, and returns loop code and
a buffer plan, with the memory traffic and peak bytes before and after. If you've written the same
step twice, it can use the result that it already has. Given a memory limit, it can also compute
results again instead of holding them.

## Using it

Add it to your project with `stet add DIR sky/fusion`, where DIR is this folder.

```stet
import sky/fusion { Program }

fn main() {
  var program = Program()
  (raw, dark, flat) = (program.input(2, 3), program.input(2, 3), program.input(2, 3))
  even = program.divide(program.subtract(raw, dark), flat)
  program.output(program.subtract(even, program.mean(even)))

  plan = fusion.fuse(program)
  Console.print(fusion.listing(plan))
  Console.print("traffic {plan.before.traffic_bytes} -> {plan.after.traffic_bytes} bytes")
  Console.print("peak {plan.before.peak_bytes} -> {plan.after.peak_bytes} bytes")

  inputs: List<List<F32>> = [
    [3.0, 3.0, 3.0, 3.0, 15.0, 3.0],
    List.filled(6, F32(1)),
    List.filled(6, F32(2)),
  ]

  Console.print("{fusion.run(plan, inputs)}")
}
```

It prints:

```
allocate b0, 24 bytes
allocate b1, 4 bytes
for y, x in 2x3
  r0 = in0[y, x]
  r1 = in1[y, x]
  r2 = subtract(r0, r1)
  r1 = in2[y, x]
  r0 = divide(r2, r1)
  b1[0, 0] = sum of r0 over y, x
  b0[y, x] = r0
for y, x in 1x1
  r0 = b1[0, 0]
  r1 = 6
  r2 = divide(r0, r1)
  b1[y, x] = r2
for y, x in 2x3
  r0 = b0[y, x]
  r1 = b1[0, 0]
  r2 = subtract(r0, r1)
  b0[y, x] = r2
free b1
out0 is b0, 2x3
traffic 232 -> 160 bytes
peak 52 -> 28 bytes
[[-1, -1, -1, -1, 5, -1]]
```

For a whole survey's calibration and stacking, run `stet run demo/main.stet`. Its 62 steps become 21
loops, its traffic falls from 392 MB to 105 MB, and its peak from 21 MB to 12.6 MB.

## The bytecode

Pixels are F32. `program.emit` adds any of these, and fails if the shapes don't fit. The common ones
have shorthands, in [src/bytecode.stet](src/bytecode.stet).

| Instruction | Result |
|-|-|
| `:input(shape)`, `:constant(number)` | An array of yours, or one number |
| `:unary(op, a)` | identity, negate, abs or sqrt |
| `:binary(op, a, b)` | add, subtract, multiply, divide, min, max, less or equal |
| `:select(mask, a, b)` | a where the mask isn't 0, and otherwise b |
| `:filter(a, taps)` | A weighted sum of each pixel's neighbors |
| `:crop(a, window)` | A rectangle of a |
| `:total(op, span, a)` | The sum, min or max of the image or of each row |

An operand with one row or one column is repeated to fit the others. A step can't share a loop with
a total that it uses, or with a result that it filters, crops or repeats.

To generate code from a plan, walk `plan.loops` ([src/loop_code.stet](src/loop_code.stet)), with
`plan.allocations()` before each loop and `plan.releases()` after it. `fusion.run` interprets a plan
in that way, on all cores, and `fusion.unfused` gives the plan with one loop for each step.

**Don't give one program another's values.** A value is just a number, so it's refused only if that
number is out of range. Otherwise it's taken for whichever of this program's values has the number.

## Reordering

You can write a job an exposure at a time, a stage at a time, or in any other order. If it saves
memory, `fuse` finishes with each exposure before it begins the next. So 1,000 exposures that are
calibrated, shifted and stacked a stage at a time need 2 images, and not 1,001. No addition is
regrouped, values keep their numbers, and `before` and `unfused` describe the program as you wrote it.

`fuse` repeats no step, so without a limit some work **still needs an image for every exposure:**
- Each calibrated image is used again after something that needs them all, such as the average of
  their means, or the per-pixel mean and spread that a clipped stack compares them with.
- Two stacks take the same images in different orders.
- Each exposure has an image among the outputs.

Adding in pairs, and then those sums in pairs, needs an image for each level.

Where each exposure is worked on alone, and then goes into stacks that take the exposures in the same
order, the aim is at most one image more than the job needs when it's written an exposure at a time.
But `fuse` has to guess which steps belong to which exposure, and **it sometimes misses.** Most misses
are by one more image. These are for shuffled random jobs of up to four stacks:

| Exposures | Jobs that miss | Most extra images |
|-|-|-|
| 2 to 5 | 1% | 4 |
| 6 to 12 | 0.5% | 7 |
| 13 to 50 | 0.1% | 4 |

If each exposure is given quite different work, it's about 2%, and a miss can be much larger. Writing
such a job an exposure at a time avoids that, since a new order is never used at a higher peak.

## Twins

Two steps are twins if they have the same operation, the same taps, window or span, and the same
operands in the same order.
- Operands that are twins count as the same, so a whole calculation can be the twin of another.
- Constants and weights are the same if their bits are. So 0 and -0 differ, though every NaN is alike.
- Two inputs are never the same. Nor are `a + b` and `b + a`, or filters with their taps in different
  orders.
- A step that no output needs is dropped, and is no one's twin.

`fuse` and `fuse_within` leave twins out by themselves. One that's left out is in no loop, and its
readers use the earliest twin's result. Inputs, outputs and values keep their numbers.
`plan.left_out` counts those steps, so the loops list `before.loops - left_out + repeats` in all.
`before` and `unfused` describe the program as you wrote it, twins and all.

The first job in [bench/helpers.stet](bench/helpers.stet) smooths the flat field and divides it by its
mean for each of 200 exposures. 995 steps are left out, and its traffic is 207 images, not 1,795.

A result that's used again may have to be stored and held, so **a twin stays** in these cases, and
isn't counted as a repeat:
- It's the earliest, or it's an output, which needs a buffer of its own.
- The peak would pass `before`, even by one number.
- The peak would be more than half an image above that of fusing with every twin. So exposures that
  you calibrate again for a second pass don't pile up. But that smoothed flat isn't shared either if
  each exposure also has its mean subtracted and is shifted, since that would take 4 images, not 3.
- The traffic would be higher than with every twin, as when `raw * raw` is needed in two loops.
- Before any merging, 64 or more extra images would be held. `fuse` doesn't try that, as it's slow.

Twins aren't judged one at a time, so **one may stay because another of its kind has to.** The kinds
are single numbers, arrays that are written many times, and arrays that are written a few times.
"Many" is more than the square root of the most that any step is written. `fuse` takes the first of
these that works: all three kinds, the numbers and the many, the numbers and the few, or just the
numbers.

If the fused plan doesn't fit a limit, each of those is searched, and so is keeping every twin. You
get the plan with the least traffic that fits, so leaving out twins never raises the smallest limit.

## Planning within a limit

`fusion.fuse_within` takes a limit in bytes, and returns a plan whose peak is no higher. Otherwise it
fails with `LimitTooLow`, which gives the smallest limit that it accepts for that program.

```stet
import sky/fusion { Program }

fn main() {
  // Scales 1,000 exposures to the average of their means, and adds them up.
  var program = Program()
  (dark, flat) = (program.input(4096, 4096), program.input(4096, 4096))
  raws = List.filled_by(1_000, _ => program.input(4096, 4096))
  frames = raws.map(raw => program.divide(program.subtract(raw, dark), flat))
  means = frames.map(frame => program.mean(frame))

  var total = program.constant(0.0), stack = program.constant(0.0)
  for mean in means { total = program.add(total, mean) }
  level = program.divide(total, program.constant(1_000.0))
  for at, frame in frames {
    stack = program.add(stack, program.multiply(frame, program.divide(level, means[at])))
  }

  program.output(stack)

  for limit in [100_000_000_000, 200_000_000, 50_000_000] {
    plan = fusion.fuse_within(program, limit) catch refusal {
      Console.print("ask for a machine with {refusal.smallest_limit.with_commas()} bytes to spare")
      continue
    }

    Console.print("peak {plan.after.peak_bytes.with_commas()} bytes, {plan.repeats} repeats")
  }
}
```

It prints:

```
peak 67,108,868,000 bytes, 0 repeats
peak 67,112,864 bytes, 2000 repeats
ask for a machine with 67,112,864 bytes to spare
```

The limit is on the peak, so **leave room for your inputs,** and for `run`'s registers (see Speed).

If the plan from `fuse` fits, you get that one. Otherwise results may be dropped and computed again,
except for totals of a whole image. A repeated step is listed under its own number in each loop that
computes it. `plan.repeats` counts the extra times, and `plan.after` includes their traffic.

Spare memory is used to work on several exposures in one loop, and to hold some of them for later.
These are in images, for 200 exposures of the jobs in [bench/revisiting.stet](bench/revisiting.stet):

| Job | Fused peak | Smallest limit | Traffic at that | Within 8 | Within 100 |
|-|-|-|-|-|-|
| Levelled stack | 200 | 1, and the totals | 405 | 405 | 405 |
| Aligned clipped stack | 200 | 5, and the totals | 5,411 | 3,147 | 1,702 |
| Two stacks in opposite orders | 201 | 3, and the totals | 2,990 | 1,703 | 1,228 |

The smallest limit is the least that this planner finds. Some work **still can't be made small:**
- Outputs are held to the end, so an image among them for each exposure needs room for them all.
- Repeats can't take the traffic above `before`. 200 shifts of one image, added from last to first,
  need 25 images. Many filters on each exposure are costly too, and more so with many rounds. A
  clipped stack of 200 needs 6 images with three filters, 10 with six, and 79 with ten. With six
  filters and five rounds of clipping, it needs 66.
- A stack, or a result that many exposures share, is held until the last repeat that needs it. So is
  each total of a whole image. Adding in pairs needs an image or more for each level.
- So is a result that takes thousands of steps to rebuild, counted once for each step that reads it.
  If each exposure has one of those, they pile up.

## What you can rely on

**Proved,** for every program:
- `plan.after` is exact. Its peak is the most that the plan's buffers hold during any loop, and its
  traffic is what the loop code reads and writes, counted as [NOTES.md](NOTES.md) says.
- `plan.before` is exact too. It counts the steps that an output needs, each with its own loop and
  array.
- `fuse_within` returns exactly the plan from `fuse` if that fits.
- A refusal's figure is the smallest limit that isn't refused, and is at most the fused peak. Every
  lower limit is refused with that same figure, and no higher one is refused.
- The loops list `before.loops - left_out` different steps, and `repeats` more in all. That the steps
  left out are twins is only tested.
- Leaving out twins never adds traffic to the plan from `fuse`.
- `allocations()` lists each buffer once, before its first loop. `releases()` lists each once, after
  its last, and leaves out the outputs. No two outputs share a buffer.
- `run` refuses inputs if their number or a size is wrong, and for no other reason.
- As `run` starts each loop, its buffers have no more pixels than the reported peak allows. The number
  of partial totals that it keeps has a limit that doesn't depend on the size of the image.
- `emit` gives each result the right shape, and refuses shapes and windows that don't fit. It
  refuses a valid instruction only as `too_many_bytes`, and where that limit falls is only tested.
- `output` adds the value that it's given, or a copy of it.
- A call that's refused leaves the program as it was, and no instruction depends on itself or on a
  later one.

**Checked on every call,** by checks that are proved to let no violation through. `fuse`,
`fuse_within` and `unfused` panic instead of returning a plan that breaks one of these. The loops are
checked in the order that the plan lists them, so don't run them in another.
- The loop code gives each output exactly the pixels that your program does, whatever the inputs are
  and whatever a new buffer happens to hold. So fusing, reordering, repeating and leaving out twins
  change no pixel. That's bit for bit, with every NaN alike, for loops that run a pixel at a time as
  [src/meaning.stet](src/meaning.stet) defines. `run` works another way, and is only tested.
- The loop code only uses a buffer while it's allocated, and as an array of its size. Each output's
  buffer lasts to the end.
- The steps of a loop pass over the same shape, and no loop needs a later one. No step is listed
  twice, unless it's a repeat, or before a result that it reads.
- A total, or a neighboring pixel, is read only after the loop that computes it has ended.
- Each output, and each result that a later loop reads, has a buffer of its size, which isn't freed
  or overwritten while it's needed.
- The peak and the traffic are no higher after than before, and the peak is within any limit.
- A total of a whole image is never repeated in another loop. A twin of it may still stay.

**Only tested,** mostly on random programs:
- Those checks never fail, and nothing else panics or runs forever.
- The shorthands, such as `mean` and `shift`, add the right instructions.
- `run` gives the same pixels as a plain model of the bytecode, and as src/meaning.stet, however a
  loop is shared among cores.
- That includes sums, which it adds up in any order when a bound on the rounding shows that the
  order can't matter. The bound is tried on sums whose roundings all go the same way, and with
  magnitudes that are a little short.
- The memory that a run really takes is close to the reported peak, which
  [test/memory.stet](test/memory.stet) measures.
- A plan has no step that isn't needed, no loop computes a step twice, and no statement reads the
  register that it sets. `fuse` and `unfused` report no repeats.
- Which steps are twins, and which of them stay. `unfused` leaves none out. Leaving them out adds at
  most half an image to the fused peak, and nothing to the smallest limit.
- How small a limit is accepted, and how much traffic spare memory saves. Below the fused peak, a
  higher limit never gives more traffic. But a limit that the fused plan fits may give several times
  the traffic of a lower one.
- Merging makes exactly the same choices as its plain version, which is kept in tests/, unless
  it gives up on distant merges.
- How much gets fused, and how much reordering saves. Both are greedy, so a plan isn't always the best
  one possible.
- Reordering never gives a higher peak than merging the steps in the order that you wrote them.
- The listing.

## Speed

Measured on four cores with AVX-512, by [bench/main.stet](bench/main.stet). Its two stacking jobs
calibrate 4096x4096 exposures. One subtracts a clipped sky level from each and adds them up, and the
other averages each pixel without its outliers.

| | Clipped sky | Clipped stack |
|-|-|-|
| Build and fuse for 3,000 exposures | 120 ms | 80 ms |
| Build, fuse and run for 16 | 290 ms | 85 ms |

- Running is mostly limited by memory. It can take two to four times as long when the system is busy
  or slow to supply new pages, and takes about four times as long on one core.
- Apart from the inputs, those jobs take within 20 MB of the reported peak, and so does a histogram
  of 4,096 levels. A register takes up to 1 KB on each core, so a loop that has 10,000 results in
  use at once takes 35 MB more than its peak.
- Planning takes under a second and about 550 MB for a million steps, if each result is used soon
  after it's computed. A stack that's written a stage at a time takes 0.3 seconds for 3,000 exposures
  with a clipped sky level, or 0.6 in a random order, and 1.4 for 24,000, which is a million steps.
- Planning is quadratic or worse when many arrays are each read far apart in any order, as in work
  that needs an image for every exposure. For 10,000 exposures that are each read twice, that's from
  0.2 to 8 seconds. In a random order, 3,000 take up to 7. The slowest random program of 20,000 steps
  that was tried took 17.
- Looking for twins adds a few percent. A program that has some is planned with all of them, and then
  up to four more times, so it's never planned faster for leaving them out. The smoothed flat takes
  50 ms for 3,000 exposures, or up to 0.8 seconds in other orders, and 2.6 seconds for 125,000.
- `fuse_within` begins with `fuse`, so it's as slow as that on such work. If that plan doesn't fit,
  searching adds about 0.3 seconds for 3,000 exposures, and a few seconds for a million steps. The
  aligned clipped stack of 3,000 takes 0.4 seconds in all, or 2 if it's written a stage at a time,
  and up to 7 in a random order. 70,000 take a minute or two.
- About one sum in a hundred is too close to call, as are most that cancel to nearly 0. Each is added
  up again on one core, which takes about 10 ms for an image of that size. It's more likely in a loop
  with hundreds of totals, whose pixels are shared out in larger parts.

[bench/unusual.stet](bench/unusual.stet) times tiny programs and odd shapes.
