# Notes

## Open questions
- Should `fuse` spend an image of memory to leave out twins, where rule 6 allows it? For now it doesn't, since memory comes before traffic. So a shared result, such as a smoothed flat, may still be computed for every exposure.

## Rules that must always hold
1. Fusing, reordering, repeating and leaving out twins never change a pixel of my results, or which output is which, whatever my limit.
2. Steps share a loop only if they pass over the same shape, and no loop waits for itself or for a later one.
3. In whatever order the loops run, nothing reads a total, or a neighboring pixel, before the loop that computes it has ended.
4. In whatever order the loops run, no buffer is overwritten or freed while its contents are needed, even if only by a later repeat.
5. The reported peak is exactly the most that the plan's buffers hold at once, and the reported traffic is exact too, with every repeat's reads and writes.
6. No plan costs me more memory or more traffic than I started with.
7. A plan never holds more than my limit.
8. The steps that a plan's loops list are exactly as many as "before" has, less those that it reports left out, plus its repeats.

## Other rules
- The inputs don't count toward the peak. They belong to the caller, and a plan never writes to them or frees them.
- "Before" is one loop and one new array for each step, twins and all, in the order written, with each array freed after its last use. `unfused` is that plan.
- Where each exposure is worked on alone, and then added into stacks that take the exposures in the same order, the aim is a peak at most one image above that of merging the same work written an exposure at a time, in whatever order the instructions and outputs were added. It's enough that nearly every job meets it, and README.md gives the misses. There's to be no way to mark exposures.
- Reordering computes each step that stays once, from the same operands or their twins, and doesn't regroup additions. Inputs, outputs and values keep their numbers.
- Without a limit, a new order is used only if it lowers the peak by more than half an image, and its traffic may then be higher. An image is the size of result that accounts for the most bytes.
- Planning gives up on the distant merges of a long program's own order, if a new order holds a quarter as much or less before merging. The new order is then used unless its peak is higher.
- A step that no output needs is dropped. It doesn't count before, after or as left out, and is no one's twin.
- Two steps are twins if they have the same operation, the same taps, window or span, and the same operands in the same order. Operands that are twins count as the same, and so do constants and weights with the same bits. Two inputs never do.
- Twins are left out with or without a limit, though not every one has to go. One that's left out is in no loop, and its readers use an earlier twin's result. One that stays isn't a repeat.
- The earliest twin always stays, and so does one that's an output. Every NaN counts as having the same bits.
- Without a limit, twins are left out only if that adds no traffic, and at most half an image to the peak, compared with fusing them all.
- Leaving out twins never raises the smallest limit that's accepted.
- Without a limit, no step is repeated.
- If the fused plan fits a limit, that's the plan, even if repeats would have less traffic. A peak equal to the limit fits.
- Otherwise any step may be repeated, with the same operation, operands and number each time, except a total of a whole image. A step that's computed three times is two repeats.
- A refusal gives the smallest limit that's accepted. That depends only on the program, and is never above the fused peak. Every limit from it upward is accepted, and every one below it is refused.
- That figure doesn't grow with the number of exposures, apart from their totals, if each can be rebuilt from its inputs in a few steps. Rule 6 comes first, and README.md says what can't be made small.
- A plan isn't offered if the program's bytes, with its repeats written out, would no longer fit in an Int.
- Below the fused peak, spare memory is used to save traffic, and a higher limit never gives more traffic.
- Without a limit, memory comes before traffic. A merge is refused if it would add more than half of an array to the peak.
- Without a limit, loops that share no array aren't merged, since that saves nothing.
- A dead buffer is reused only for a result of the same size, and is freed instead if keeping it would raise the peak.
- Registers, running totals and constants count toward neither the peak nor the traffic.
- A loop's traffic counts each array that it reads once, however many steps or taps read it. Crops are counted apart from that, each as its whole window, even if it overlaps another.
- Each output has a buffer of its own. One that's an input, a constant or already an output is copied.
- A sum is exactly what adding each pixel in turn to an F64, a row at a time, rounds to as an F32.
- A mean is that F32 divided by the count of pixels as an F32. So it's infinite if the sum is, and its last digit can be off.
- A filter is exactly its taps' products, added in order as F32s. So a shift changes no pixel's value, even -0.
- `run` uses all cores, and its results don't depend on how many there are.
- `run` holds just the plan's buffers, but may pass over a loop's pixels more than once: to check a sum, or if the loop writes more than four buffers. The reported traffic doesn't count that.
- `min` and `max` give NaN if any pixel is NaN, and count -0 as less than 0.
- The listing's constants and weights are exact, including -0.
- Beyond an image's edge, a filter reads the nearest pixel inside.
- An array has 1 to 2^30 rows and columns. An instruction is refused if the program's bytes would no longer fit in an Int.
- A refused instruction, mean or output leaves the program as it was.
- A value belongs to the program that made it. Another program refuses it only if it has no value of that number.
