# Notes

## Open questions
- **Is a slower `compact` of types without a `where` a fair price for the promise about memory?**
  The ticket asks for both that promise and every call's old speed. On four threads, a large
  `compact` of such a type takes 25 to 30% longer than it did, and one of a type with a `where`
  about a quarter less. Stet's only way to fill a new list on several threads makes the heap keep
  60 MB for a `where`, and code for any plain type can't tell which kind it has. We keep the promise
  about memory. The alternatives are a second, quicker call for numbers, or a trait on `compact`'s
  type, which callers' generic functions would have to add. `compact_in_place` isn't affected.

## Rules that must always hold
1. The same bends give the same angles, bit for bit, on one thread or sixty.
2. An integer scan gives exactly what a left-to-right loop gives.
3. No bend leaks into a neighbouring strand, even across a block boundary or after a trim.
4. Every angle has each of its strand's bends so far, once.
5. Compaction keeps exactly the chosen elements, in order.
6. Ten million strands take seconds at most, and little memory beyond the output.
7. A steady scan gives each strand the bits that the ordinary scan gives it alone. So a steady
   angle's bits depend only on its own strand's bends from the root up to it, and never on the
   strand's place, the other strands or the number of threads. Rules 3 and 4 hold for it too.
8. A steady scan of ten million short strands, or of one strand of fifty million, takes well under
   a second, is spread over the threads, and needs as little scratch memory as an ordinary one.
9. The shares of a layout have every strand whole, once and in order, and their steady scans,
   joined, are bit for bit the whole coat's.
10. If the angles were the steady ones before a stroke, then after a refresh of the combed range
    they're bit for bit those of a new steady scan of the whole coat.
11. Refreshing a few short strands takes about as long in a coat of ten million as in a small one.
12. What README.md promises about proofs and memory is true in a program that adds the package,
    frame after frame.
13. A refresh writes just the angles from the start of its range up to the place that `refresh_end`
    gives. That's the tip of the range's last strand, or an empty range's own end. Getting it costs
    no more than the refresh.

## Other rules
- The first element always starts a strand, whether or not it's marked.
- A strand with no elements, or none that survive a trim, is left out of the layout and its count.
- A float sum that's too large becomes an infinity, as in ordinary arithmetic, and isn't a failure.
  That includes the sum of a run inside a strand, so `[-max, 0, max, max]` ends on an infinity,
  though a loop wouldn't.
- The block size and the order of additions are part of the interface. Machines that render
  together need versions of the package that agree on them.
