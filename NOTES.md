# Notes

## Rules that must always hold
1. The same bends give the same angles, bit for bit, on one thread or sixty.
2. An integer scan gives exactly what a left-to-right loop gives.
3. An angle has each of its own strand's bends so far, once, and no other strand's, even across a
   block boundary or after a trim. A steady scan also gives each strand the bits that the ordinary
   scan gives it alone, so its place and the other strands never change them.
4. Compaction keeps exactly the chosen elements, in order.
5. The shares of a layout have every strand whole, once and in order, and their steady scans,
   joined, are bit for bit the whole coat's.
6. A refresh writes just the angles from the start of its range up to `refresh_end`, which is the
   tip of the range's last strand, or an empty range's own end. If the angles were the steady ones
   before a stroke, then after a refresh of the combed range they're bit for bit a new steady
   scan's.
7. Calls are quick, and need little memory beyond their output. Ten million strands take seconds at
   most. A steady scan of ten million short strands, or of one of fifty million, is spread over the
   threads, takes well under a second, and needs as little scratch memory as an ordinary one.
   Refreshing a few short strands takes about as long in a coat of ten million as in a small one,
   and `refresh_end` costs no more than the refresh.
8. What README.md promises about proofs and memory is true in a program that adds the package,
   frame after frame.
