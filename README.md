# furscan

Parallel segmented prefix sums and compaction for fur, as a Stet package. Strands lie end to end in
one array, with their starts marked. A scan turns each strand's bends into running angles, with the
same bits on any number of cores. A compaction keeps the elements that survive a trim.

Add it to a program with `stet add PATH/TO/THIS/FOLDER studio/furscan`. It needs no permissions.

```stet
import studio/furscan { Marks, Strands }

fn main() {
  strands = Strands.of_lengths([3, 2])
  bends: List<F32> = [0.5, 0.25, 0.25, -1.0, 0.5]
  angles = furscan.scan(bends, strands)
  Console.print("{angles}")  // [0.5, 0.75, 1, -1, -0.5]

  // A trim compacts the elements, and the layout with them.
  chosen = Marks.by(angles.size, i => angles[i].abs() < 1.0)
  kept = furscan.compact(bends, chosen)
  trimmed = strands.compact(chosen)
  Console.print("{furscan.scan(kept, trimmed)}")  // [0.5, 0.75, 0.5]
}
```

| Call | What it does |
|-|-|
| `Marks.of(flags)`, `Marks.by(size, test)` | Makes one bit for each element. It has `size`, `has(i)` and `count()`. |
| `Strands.of_lengths(lengths)`, `Strands.of_starts(marks)` | Makes a layout. It has `starts`, `size()` for its elements and `count()` for its strands. |
| `scan(bends, strands)` | Returns the running sums of F32s or F64s. Each includes its own element. |
| `scan_in_place(edit bends, strands)` | Gives the same bits without a new array, which suits a buffer that's refilled every frame. |
| `scan_integers(values, strands)` | Returns a left-to-right loop's sums, for integers of 8 to 64 bits. Where that loop would overflow, it fails with `Overflow { index }`. |
| `scan_in_place_with(edit values, strands, combine)` | Scans with your own associative operation, as for vectors or rotations. |
| `compact(values, chosen)` | Returns the chosen elements in order. They may be any plain type. |
| `compact_in_place(edit values, chosen)` | Moves them to the front of `values` instead, and returns their count. It's about three times as fast, if you don't need the untrimmed array again. |
| `strands.compact(chosen)` | Returns the layout of those elements. A strand that loses its root starts at its first survivor. |

An array has to have as many elements as its `Strands` or `Marks`, or the call panics.

## The demo

demo/main.stet grows a shaggy creature, gives it a haircut, and draws both.

    stet build demo/main.stet -o tmp/demo && tmp/demo > tmp/creature.svg

## How floats round

1. Each block of 4,096 elements is swept up and down a binary tree (a Brent–Kung scan).
2. The totals of a strand that crosses blocks are added from left to right.
3. That carry is added to each of the strand's sums in the next block.

Threads only decide who handles which block. So an angle's bits depend on its own strand's bends and
on where that strand starts in its block, and on nothing else. They may differ from a loop's, and a
strand that a trim has moved may round differently than it did. A NaN or an infinity stays in its
own strand.

## Speed and memory

    stet build bench/frames.stet -o tmp/frames && tmp/frames

That animates ten million strands for 24 frames. Most have 3 to 8 segments and one in a thousand has
30 to 300, which makes 57 million elements. These are a frame's times on a shared Xeon with AVX-512,
whose speed drifts by a fifth or so. `STET_CORES` limits the threads.

| | 1 thread | 4 threads |
|-|-:|-:|
| `Strands.of_lengths` | 15 ms | 6 ms |
| `scan` of F32s | 92 ms | 47 ms |
| `scan_in_place_with` of points, which are three F32s | 119 ms | 36 ms |
| `scan_integers` of i32s | 97 ms | 49 ms |
| `Marks.by`, keeping two thirds | 36 ms | 12 ms |
| `strands.compact` | 7 ms | 3 ms |
| `compact` of the F32s | 87 ms | 45 ms |
| `compact` of the points | 240 ms | 129 ms |
| `compact_in_place` of the F32s, with `--in-place` | 41 ms | 15 ms |
| `compact_in_place` of the points | 122 ms | 43 ms |

Most of that is waiting for memory, and for the system to clear the pages of each new array, so
prefer the calls that work in place. With only AVX2, the scan of points takes over twice as long,
the other scans a quarter longer, and the rest about the same. `compact_in_place` gets less from
threads if a trim drops very little.

Scratch memory is a few numbers for each block, which is under 1 MB at this size. A `Strands` or a
`Marks` takes 7 MB. `compact` grows its output once, which on Linux needs no second copy.

## What's proved and what's tested

Proved:
- `Marks.of` marks just the flags that are true. `Strands.of_starts` starts strands at just the
  marked elements and the first, and no layout has an element outside a strand.
- The test for overflow is right for any one addition of Ints or u32s. Applying it along an array,
  and to the other integer types, is only tested.
- Within each word of 64 elements, a trim moves a dropped start to the next survivor, or passes it
  on to the next word. Joining and packing those words is only tested.

The scans and compaction themselves aren't proved. Their indexes are checked at run time wherever
the compiler can't show that they're safe, and they're tested against plain versions (plain.tests):
- Each sum has just its own strand's elements so far, once and in order. That's tried on every
  layout of up to 12 elements, on every layout of a vector's 16, and on generated ones that crowd
  the block boundaries.
- Floats round exactly in the order above, and a strand of NaNs or infinities changes no bit of its
  neighbours.
- Integer scans give the loop's sums or its first overflow. Compaction gives the loop's elements,
  in a new array or in place, and survivors stay in their own strands. `Strands.of_lengths` gives
  the loop's starts.
- At ten million strands, the built benchmarks give fixed digests with `STET_CORES` at 1, 2, 3, 4
  and 60 (test/threads.sh). Stet uses no more threads than there are CPUs, and so far this has only
  run on an x86-64 machine with four. Beyond that, it rests on the language's rule that a parallel
  loop has the result of an ordinary one.
