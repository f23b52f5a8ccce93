# Notes

## Open questions
- **Do the inputs count toward the peak?** Here they don't. They belong to the caller, and a plan never writes to them or frees them. The peak counts temporaries and outputs.
- **What does "before" mean?** Here it's one loop and one new array for each step, with each array freed after its last use. Never freeing anything would make the savings look larger.
- **Should the pass reorder loops just to save memory?** Here it only moves loops in order to merge two. So 1,000 exposures that are each calibrated, sky-subtracted, shifted and stacked in turn need 3 images. Written a stage at a time for all exposures, they need 1,001, before fusing and after. A step that reorders first would find the 3, but would change existing plans.
- **Should planning give up on distant merges?** Here it doesn't, so some programs of 20,000 steps take many seconds (README.md, Speed). A limit on the distance would make them quick, and lose some merges.
- **Should overlapping crops share their traffic?** Here each crop counts its whole window, so two 100x99 crops of a 100x100 image in one loop count as reading it nearly twice. Counting each pixel once would lower `after.traffic_bytes`, and be a reason to merge such crops.
- **Should a program refuse every value of another program?** Here a value is just a number, so one that's in range is taken for this program's own. Telling them apart needs an identity for each program, and a rule for its copies.

## Rules that must always hold
1. Fusing never changes a pixel of my results.
2. Steps share a loop only if they pass over the same shape, and no loop waits for itself or for a later one.
3. Nothing reads a total, or a neighboring pixel, before the loop that computes it has ended.
4. No buffer is overwritten or freed while its contents are needed.
5. The reported peak is exactly the most that the plan's buffers hold at once.
6. Fusing never costs me more memory or more traffic than I started with.

## Other rules
- A step that no output needs is dropped, and doesn't count before or after.
- Nothing is computed twice to save a temporary.
- Memory comes before traffic. A merge is refused if it would add more than half of an array to the peak.
- Loops that share no array aren't merged, since that saves nothing.
- A dead buffer is reused only for a result of the same size, and is freed instead if keeping it would raise the peak.
- Registers, running totals and constants count toward neither the peak nor the traffic.
- A loop's traffic counts each array that it reads once, however many steps or taps read it. Crops are counted apart from that, each as its window.
- Each output has a buffer of its own. One that's an input, a constant or already an output is copied.
- A sum is exactly what adding each pixel in turn to an F64, a row at a time, rounds to as an F32.
- A mean is that F32 divided by the count of pixels as an F32. So it's infinite if the sum is, and its last digit can be off.
- A filter is exactly its taps' products, added in order as F32s. So a shift changes no pixel's value, even -0.
- `run` uses all cores, and its results don't depend on how many there are.
- `run` holds just the plan's buffers, but may pass over a loop's pixels more than once: to check a sum, or if the loop writes more than four buffers. The reported traffic doesn't count that.
- `min` and `max` give NaN if any pixel is NaN, and count -0 as less than 0.
- The listing's constants and weights are exact, including -0.
- Beyond an image's edge, a filter reads the nearest pixel inside.
- An array has 1 to 2^30 rows and columns. An instruction is refused if the program's bytes would no longer fit in an Int.
- A refused instruction, mean or output leaves the program as it was.
- A value belongs to the program that made it. Another program refuses it only if it has no value of that number.
