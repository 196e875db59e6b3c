# Notes

## Open questions
- **Should a strand round the same wherever it lies in the array?** The spec asks for a tree within
  fixed-size blocks, and such a tree groups a strand's bends by their positions. So a strand that
  moves, as it does when an earlier one is trimmed, may change in its last bits. Trimming one
  segment of the first of a million strands changed 28% of the other F32 angles, by up to 5e-7.
  Every machine still agrees on those bits. We take that to be what's wanted. The alternative is to
  start each strand's tree at its root.
- **Does "bit for bit" cover a NaN's sign and payload?** Stet code sees one pattern for all NaNs,
  but a host in C can read the raw bits, and those differ between a development build and an
  optimized one. We leave them. The alternative is to test every sum, and store a standard NaN.
- **What does an integer scan do where the left-to-right loop would overflow?** The spec doesn't
  say. It fails, and names the element at which the loop would have.

## Rules that must always hold
1. The same bends give the same angles, bit for bit, on one thread or sixty.
2. An integer scan gives exactly what a left-to-right loop gives.
3. No bend leaks into a neighbouring strand, even across a block boundary or after a trim.
4. Every angle has each of its strand's bends so far, once.
5. Compaction keeps exactly the chosen elements, in order.
6. Ten million strands take seconds at most, and little memory beyond the output.

## Other rules
- The first element always starts a strand, whether or not it's marked.
- A strand with no elements, or none that survive a trim, is left out of the layout and its count.
- A float sum that's too large becomes an infinity, as in ordinary arithmetic, and isn't a failure.
  That includes the sum of a run inside a strand, so `[-max, 0, max, max]` ends on an infinity,
  though a loop wouldn't.
- The block size and the order of additions are part of the interface. Machines that render
  together need versions of the package that agree on them.
