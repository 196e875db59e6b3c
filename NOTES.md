# Notes

## Open questions
- **Should a refresh whose range ends inside a strand go on to that strand's tip?** The ticket says
  that the angles outside the range are left as they were. But the rest of that strand's angles add
  up the combed bends too, so leaving them would break rules 4 and 7, and kink the strand. We keep
  the rules, and write those angles as well. The alternatives are to leave them stale, or to panic.
  A range that's empty, or ends where a strand does, isn't affected.

## Rules that must always hold
1. The same bends give the same angles, bit for bit, on one thread or sixty.
2. An integer scan gives exactly what a left-to-right loop gives.
3. No bend leaks into a neighbouring strand, even across a block boundary or after a trim.
4. Every angle has each of its strand's bends so far, once.
5. Compaction keeps exactly the chosen elements, in order.
6. Ten million strands take seconds at most, and little memory beyond the output.
7. A steady scan gives each strand the bits that the ordinary scan gives it alone. So a steady
   angle's bits depend only on its own strand's bends from the root up to it, and never on the
   strand's place, the other strands or the number of threads. Rules 3 and 4 hold for it too.
8. A steady scan of ten million short strands, or of one strand of fifty million, takes well under
   a second, is spread over the threads, and needs as little scratch memory as an ordinary one.
9. The shares of a layout have every strand whole, once and in order, and their steady scans,
   joined, are bit for bit the whole coat's.
10. If the angles were the steady ones before a stroke, then after a refresh of the combed range
    they're bit for bit those of a new steady scan of the whole coat.
11. Refreshing a few short strands takes about as long in a coat of ten million as in a small one.

## Other rules
- The first element always starts a strand, whether or not it's marked.
- A strand with no elements, or none that survive a trim, is left out of the layout and its count.
- A float sum that's too large becomes an infinity, as in ordinary arithmetic, and isn't a failure.
  That includes the sum of a run inside a strand, so `[-max, 0, max, max]` ends on an infinity,
  though a loop wouldn't.
- The block size and the order of additions are part of the interface. Machines that render
  together need versions of the package that agree on them.
