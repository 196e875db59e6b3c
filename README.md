# furscan

Parallel segmented prefix sums and compaction for fur, as a Stet package. Strands lie end to end in
one array, with their starts marked. A scan turns each strand's bends into running angles, with the
same bits on any number of cores. A compaction keeps the elements that survive a trim.

Add it to a program with `stet add PATH/TO/THIS/FOLDER studio/furscan`. It needs no permissions.

```stet
import studio/furscan { Marks, Strands }

fn main() {
  strands = Strands.of_lengths([3, 2])
  bends: List<F32> = [0.5, 0.25, 0.25, -1.0, 0.5]
  angles = furscan.scan(bends, strands)
  Console.print("{angles}")  // [0.5, 0.75, 1, -1, -0.5]

  // A trim compacts the elements, and the layout with them.
  chosen = Marks.by(angles.size, i => angles[i].abs() < 1.0)
  kept = furscan.compact(bends, chosen)
  trimmed = strands.compact(chosen)
  Console.print("{furscan.scan(kept, trimmed)}")  // [0.5, 0.75, 0.5]
}
```

| Call | What it does |
|-|-|
| `Marks.of(flags)`, `Marks.by(size, test)` | Makes one bit for each element. It has `size`, `has(i)` and `count()`. |
| `Strands.of_lengths(lengths)`, `Strands.of_starts(marks)` | Makes a layout. It has `starts`, `size()` for its elements and `count()` for its strands. |
| `scan(bends, strands)` | Returns the running sums of F32s or F64s. Each includes its own element. |
| `scan_in_place(edit bends, strands)` | Gives the same bits without a new array, which suits a buffer that's refilled every frame. |
| `scan_integers(values, strands)` | Returns a left-to-right loop's sums, for integers of 8 to 64 bits. Where that loop would overflow, it fails with `Overflow { index }`. |
| `scan_in_place_with(edit values, strands, combine)` | Scans with your own associative operation, as for vectors or rotations. |
| `compact(values, chosen)` | Returns the chosen elements in order. They may be any plain type. |
| `compact_in_place(edit values, chosen)` | Moves them to the front of `values` instead, and returns their count. It's about three times as fast, if you don't need the untrimmed array again. |
| `strands.compact(chosen)` | Returns the layout of those elements. A strand that loses its root starts at its first survivor. |

An array has to have as many elements as its `Strands` or `Marks`, or the call panics. So does
`Strands.of_lengths` if the lengths add up to more than 2^56.

## The demo

demo/main.stet grows a shaggy creature, gives it a haircut, and draws both.

    stet build demo/main.stet -o tmp/demo && tmp/demo > tmp/creature.svg

## How floats round

1. Each block of 4,096 elements is swept up and down a binary tree (a Brent–Kung scan).
2. The totals of a strand that crosses blocks are added from left to right.
3. That carry is added to each of the strand's sums in the next block.

Threads only decide who handles which block. So an angle's bits depend on its own strand's bends and
on where that strand starts in its block, and on nothing else. They may differ from a loop's, and a
strand that a trim has moved may round differently than it did. A NaN or an infinity stays in its
own strand.

## Speed and memory

    stet build bench/frames.stet -o tmp/frames && tmp/frames

That animates ten million strands for 24 frames. Most have 3 to 8 segments and one in a thousand has
30 to 300, which makes 57 million elements. These are a frame's times on a shared Xeon with AVX-512,
whose speed drifts by a fifth or so. `STET_CORES` limits the threads.

| | 1 thread | 4 threads |
|-|-:|-:|
| `Strands.of_lengths` | 15 ms | 6 ms |
| `scan` of F32s | 92 ms | 47 ms |
| `scan_in_place_with` of points, which are three F32s | 119 ms | 36 ms |
| `scan_integers` of i32s | 97 ms | 49 ms |
| `Marks.by`, keeping two thirds | 36 ms | 12 ms |
| `strands.compact` | 7 ms | 3 ms |
| `compact` of the F32s | 87 ms | 45 ms |
| `compact` of the points | 240 ms | 129 ms |
| `compact_in_place` of the F32s, with `--in-place` | 41 ms | 15 ms |
| `compact_in_place` of the points | 122 ms | 43 ms |

Most of that is waiting for memory, and for the system to clear the pages of each new array, so
prefer the calls that work in place. With only AVX2, the scan of points takes over twice as long,
the other scans a quarter longer, and the rest about the same. `compact_in_place` gets less from
threads if a trim drops very little.

Scratch memory is a few numbers for each block, which is under 1 MB at this size. A `Strands` or a
`Marks` takes 7 MB. `compact` grows its output once, which on Linux needs no second copy. If its
elements' type has a `where`, it takes up to about 9 MB more than its output, on four threads.

## What's proved and what's tested

### Proved, for arrays of any size and any layout

- **Each angle has its own strand's bends so far, once each, in the order above.** order.stet writes
  that order down, and `scan`, `scan_in_place` and `scan_in_place_with` give just its bits.
- **No bend leaks.** An angle has the same bits whatever the other strands hold, NaNs and infinities
  included, and however they're laid out, as long as its own strand stays in its place.
- **An integer scan gives the exact running sums, or fails at the first that doesn't fit.** That's
  for each of the eight types.
- **`compact` and `compact_in_place` give just the chosen elements, in order.**
- **After `strands.compact`, two neighbouring survivors share a strand just if they did before.**
- **`Strands.of_lengths` puts each element in the strand that the lengths say.** `Strands.of_starts`
  starts strands at just the marked elements and the first. `Marks.of` and `Marks.by` mark just what
  they're told to, and each `count()` is right.
- **The scans, the compactions, `Marks.of` and the calls that make a layout always end, and don't
  panic,** apart from the two cases above, running out of memory, and what a function of yours does.

`stet add` still reports 16 guards that could panic, and one `panic`. The `panic` is the limit of
2^56. The guards stay in the build, since the compiler only removes one that has a short proof, but
the last claim shows that none of them can fail. A program's `must not panic` line doesn't use that
claim, and rejects the scans, the compactions and `Strands.of_lengths`. Write `claim never panics`
on your own function instead.

The claims are on the functions themselves, and their lemmas are in proofs/. With an empty cache,
`stet prove` takes about five minutes on four cores.

### Where the proofs stop

- **Threads and vectors.** The proofs are about the source. They take a parallel loop to have the
  result of an ordinary one, and std's vector operations to do what they claim. That the built code
  gives the same bits on any threads and any vectors is only tested.
- **Your own types and functions.** Generic code is proved for the types and functions that this
  folder gives it: the scans for F32, F64 and the eight integer types, and `scan_in_place_with`, the
  compactions and `Marks.by` for those in proved.stet, bench/, checks/ and demo/. Yours run the
  same code, but no proof here covers them. If a claim of yours relies on a call, `stet prove`
  proves that call again for your types, which takes a few minutes.
- **What `combine` is given.** The claims are about the results. That it's only ever called on
  neighbouring runs of one strand is only tested.
- **Associativity.** Nothing checks that your `combine` is associative. If it is, the lemma
  `is_a_loop_if_associative` shows that the scan gives a left-to-right loop's results.
- **NaNs** all count as one value, as they do in `bits()`. Nothing is said of a NaN's sign or payload.
- **Time and memory** are only tested.

### Tested

The .tests files compare the scans, the compactions and the layouts with plain versions
(plain.tests), which share no code with the package or its claims. The scripts in test/ run built
programs:

| Script | What it checks |
|-|-|
| threads.sh | At ten million strands, the benchmarks give fixed digests with `STET_CORES` at 1, 2, 3, 4 and 60. |
| vectors.sh | Whole frames have the same digests with the widest vectors, with `--no-avx512` and with no vectors. |
| hard_inputs.sh | Those three builds, on those thread counts, give fixed digests or a plain loop's results for F32s and F64s with NaNs, infinities and subnormals, for two operations that aren't commutative, for integers that overflow in several blocks, and for trims. |
| sixty_threads.sh | Called from C, the same inputs give the same results on sixty real threads, though the caller rounds upward and flushes subnormals. It's skipped without Linux and a C compiler. |
| footprint.sh | At four sizes up to 12.4 million strands, each call takes under 5 s, and no more memory than its output and 4 MB, or 12 MB for a type with a `where`. It's skipped on a machine without GNU time. |

Stet uses no more threads than there are CPUs, so sixty_threads.sh tells it that there are sixty. So
far these have only run on x86-64 machines with four. They haven't run on arm64.

slow/other_targets.sh runs the .tests files as Wasm and as JavaScript. The gate leaves it out.
