# Notes

## Open questions
- **Do the inputs count toward the peak?** Here they don't. They belong to the caller, and a plan never writes to them or frees them. The peak counts temporaries and outputs.
- **What does "before" mean?** Here it's one loop and one new array for each step, with each array freed after its last use. Never freeing anything would make the savings look larger.

## Rules that must always hold
1. Fusing never changes a pixel of my results.
2. Steps share a loop only if they pass over the same shape, and no loop waits for itself or for a later one.
3. Nothing reads a total, or a neighboring pixel, before the loop that computes it has ended.
4. No buffer is overwritten or freed while its contents are needed.
5. The reported peak is exactly the most that the plan's buffers hold at once.
6. Fusing never costs me more memory or more traffic than I started with.
