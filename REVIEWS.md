# Reviews

## 2027-01-07, a second review, of what the first left out

**Two bugs found.** Neither gives a wrong angle or loses an element. Both were seen from a separate
program that had added the package with `stet add`.

### Bugs
1. **A caller can't prove `claim never panics` if it calls `strands.compact`, and so can't release.**
   This is the whole of src/main.stet, in a new `tool` project:

   ```stet
   import studio/furscan { Marks, Strands }

   fn trim(strands: Strands, chosen: Marks) -> Strands {
     require chosen.size == strands.size()
     claim never panics

     strands.compact(chosen)
   }

   fn main() {
     Console.print("{trim(Strands.of_lengths([2, 1]), Marks.of([false, true, true])).count()}")
   }
   ```

   - **The right answer:** `stet prove` passes. README.md says that this call is proved not to panic,
     and tells callers to "write `claim never panics` on your own function". None of the caller's own
     types or functions is involved.
   - **What it did:** `stet prove` says "the claim at deps/studio.furscan/marks.stet:284 isn't
     proved", for `Marks.in_parts<Move>`, and `stet release` builds nothing. It's the same with
     `--thorough --fresh`, and with the package's proofs/found/ copied in. The line is in the
     package, so the caller has to drop its claim, and then the release passes.
   - The gate doesn't see it, since `stet prove --thorough --fresh` passes in the package itself. A
     caller's same claim is proved for `Strands.of_lengths`, `share`, `Marks.by`, `scan_in_place`,
     `steady_scan`, `scan_integers` and `compact_in_place`.
2. **Called every frame, `compact` of a type with a `where` takes about seven times the extra memory
   that README.md allows.** Take 55 million of checks/footprint.stet's `Piece`, which has 12 bytes.
   In each frame, make `Marks.by(size, i => i % 100 < 80)`, call `compact`, and drop the result.
   - **The right answer:** a peak of "up to about 9 MB more than its output, on four threads".
     test/footprint.sh allows 12 MB, but only measures a process's first call.
   - **What it did:** beyond the inputs and one output of 504 MB, the peak was 2 MB after one or two
     frames, 53 MB after three, and 62 MB after 24 or 200. One thread is about the same. Without
     the `where`, it stays under 1 MB.
   - It levels off, so it's no leak, but it weighs more on a small coat. Two million 64-byte records,
     with a trim that changed each frame, took 45 MB beyond an output of 98 MB in 400 frames.

### What else I tried
- Real arrays of 4.3 billion bytes, with strands across 2^31 and 2^32. Both scans with a `combine`, an
  overflow's index and all three compactions matched plain loops, and three shares ended where they
  should.
- A caller built for Python, Wasm and JavaScript. All three gave the same bits for both kinds of scan
  of 893,000 F32s, and scanned 16 KB elements. In Python, so did eight threads at once, between
  calls whose `combine` panicked, and a forked child. slow/other_targets.sh passes.
- Dual numbers as the `Float`, Durations, and lists of ranged integers and floats whose sums leave
  that range.
- Times for refreshes through a record's fields and a share's slices, which copy no array, for trims
  that drop almost nothing, for subnormals and NaNs, and for up to ten million shares.
- The demo's picture, which is well formed and the same on one thread and four, and the benchmarks
  with no strands, no frames, and trims that keep nothing or everything.

### For the owner to decide
The three points in the review below still stand. These are new, and neither is counted as a bug.
1. **A caller's `export fn` can't pass `Overflow` on to Python.** The build refuses it, as a type from
   a private module, so the caller has to catch it. Wasm and JavaScript builds accept it.
2. **Asking for every share of one huge strand is slow.** Each takes about 1.5 ms on a strand of fifty
   million, even if it's empty, so 10,000 take 14 s. Sixty take 90 ms, and real fur isn't affected.

## 2027-01-07, after "Refresh just the patch that I combed"

**No bug found.**

### What I tried
All of it ran from a separate program that had added the package with `stet add`.
- 1,500 random layouts and a trim of each, with lengths from 0 to 70,000 that sit on the edges of
  rows, words and blocks. Steady scans, refreshes and refreshed shares of F32s and F64s matched a
  textbook Brent–Kung scan bit for bit, with NaNs, infinities, −0 and subnormals. Each refresh wrote
  just the angles that README.md says. Scans of i8s, their overflows and both compactions matched
  plain loops, and `combine` only got neighbouring runs of one strand. That ran on one and four
  threads, and on three without AVX-512.
- Empty, backwards and outside ranges, arrays of the wrong size, the last of 2^63 − 1 shares, a layout
  of 8.6 billion elements, and scans called from inside a parallel loop.
- Elements that are empty records, optionals, records with a `where`, quaternions, 4×4 matrices and
  arrays of up to 16 KB.
- Times for 33 to 51 million elements, in strands of 1, 5, 17, 33, 2,049, 4,097 and fifty million. No
  scan, refresh or `compact_in_place` took over 0.14 s on four threads.
- README.md's three examples print what they say. A caller's `claim never panics` on a refresh, and
  on a scan and a compaction of its own quaternions, was proved in under four minutes.

### For the owner to decide
README.md or NOTES.md names each of these, so none is counted as a bug.
1. **A refresh can write past its range.** With lengths 3, 2 and 4, every bend 0.5 and angles of 7,
   refreshing 6 to 7 gives six 7s and then 1, 1.5, 2. The ticket says that the other angles are left
   as they were, which would give 1, 7, 7 there. A caller that copies only `from..to` to its renderer
   would show a kinked strand, and `refresh` doesn't return where it stopped. This is the open
   question in NOTES.md.
2. **Refreshing one bend of a very long strand costs a scan of all of it.** The last bend of a strand
   of fifty million takes 39 ms on four threads, though one angle is written. On a strand of 4,097
   it takes 14 µs, so real fur isn't affected.
3. **A NaN's raw bytes depend on the build.** Called from C on bends with assorted NaNs, a `--dev`
   build gave other NaN bytes than an optimized one. The number of threads and AVX-512 made no
   difference, and every other angle was the same. It only matters if machines compare frames by
   hashing their bytes.
