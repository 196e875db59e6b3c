# Reviews

## 2027-01-07, after "Refresh just the patch that I combed"

**No bug found.**

### What I tried
All of it ran from a separate program that had added the package with `stet add`.
- 1,500 random layouts and a trim of each, with lengths from 0 to 70,000 that sit on the edges of
  rows, words and blocks. Steady scans, refreshes and refreshed shares of F32s and F64s matched a
  textbook Brent–Kung scan bit for bit, with NaNs, infinities, −0 and subnormals. Each refresh wrote
  just the angles that README.md says. Scans of i8s, their overflows and both compactions matched
  plain loops, and `combine` only got neighbouring runs of one strand. That ran on one and four
  threads, and on three without AVX-512.
- Empty, backwards and outside ranges, arrays of the wrong size, the last of 2^63 − 1 shares, a layout
  of 8.6 billion elements, and scans called from inside a parallel loop.
- Elements that are empty records, optionals, records with a `where`, quaternions, 4×4 matrices and
  arrays of up to 16 KB.
- Times for 33 to 51 million elements, in strands of 1, 5, 17, 33, 2,049, 4,097 and fifty million. No
  scan, refresh or `compact_in_place` took over 0.14 s on four threads.
- README.md's three examples print what they say. A caller's `claim never panics` on a refresh, and
  on a scan and a compaction of its own quaternions, was proved in under four minutes.

### For the owner to decide
README.md or NOTES.md names each of these, so none is counted as a bug.
1. **A refresh can write past its range.** With lengths 3, 2 and 4, every bend 0.5 and angles of 7,
   refreshing 6 to 7 gives six 7s and then 1, 1.5, 2. The ticket says that the other angles are left
   as they were, which would give 1, 7, 7 there. A caller that copies only `from..to` to its renderer
   would show a kinked strand, and `refresh` doesn't return where it stopped. This is the open
   question in NOTES.md.
2. **Refreshing one bend of a very long strand costs a scan of all of it.** The last bend of a strand
   of fifty million takes 39 ms on four threads, though one angle is written. On a strand of 4,097
   it takes 14 µs, so real fur isn't affected.
3. **A NaN's raw bytes depend on the build.** Called from C on bends with assorted NaNs, a `--dev`
   build gave other NaN bytes than an optimized one. The number of threads and AVX-512 made no
   difference, and every other angle was the same. It only matters if machines compare frames by
   hashing their bytes.
