# furscan

furscan is a Stet package for animating fur. It adds up the small bends along millions of strands to
give each segment its angle, and it drops the segments that a trim cuts off. It does both on all
cores, and gives the same bits however many there are.

The same bits matter because a float sum rounds differently when it's added in another order. If the
order followed the number of cores, two machines that render neighbouring frames would disagree
slightly about each hair, and the fur would shimmer. Here the order is fixed.

## Getting started

Run these commands to make a program and add the package, which needs no permissions.

    stet new coat tool empty
    cd coat
    stet add PATH/TO/THIS/FOLDER studio/furscan

Put this in src/main.stet, and run `stet run src/main.stet`. It prints the two lines in its
comments.

```stet
import studio/furscan { Marks, Strands }

fn main() {
  // A strand of three segments and a strand of two lie end to end.
  strands = Strands.of_lengths([3, 2])
  bends: List<F32> = [0.5, 0.25, 0.25, -1.0, 0.5]
  angles = furscan.steady_scan(bends, strands)
  Console.print("{angles}")  // [0.5, 0.75, 1, -1, -0.5]

  // A trim compacts the elements, and the layout with them.
  chosen = Marks.by(angles.size, i => angles[i].abs() < 1.0)
  kept = furscan.compact(bends, chosen)
  trimmed = strands.compact(chosen)
  Console.print("{furscan.steady_scan(kept, trimmed)}")  // [0.5, 0.75, 0.5]
}
```

A *coat* is one array that holds all the strands, and its *layout*, a `Strands`, says where each one
starts. A *scan* gives each element the sum of its strand up to and including it. A *compaction*
keeps just the elements that a `Marks` chooses.

To draw a shaggy creature before and after a haircut, run this in the package's own folder.

    stet build demo/main.stet -o tmp/demo && tmp/demo > tmp/creature.svg

## The calls

| Call | What it does |
|-|-|
| `Marks.of(flags)`, `Marks.by(size, test)` | Makes one bit for each element. It has `size`, `has(i)` and `count()`. |
| `Strands.of_lengths(lengths)`, `Strands.of_starts(marks)` | Makes a layout. It has `starts`, `size()` for its elements and `count()` for its strands. |
| `scan(bends, strands)` | Returns the running sums of F32s or F64s. |
| `scan_in_place(edit bends, strands)` | Gives the same bits without a new array. |
| `scan_in_place_with(edit values, strands, combine)` | Scans with your own associative operation, as for vectors or rotations. It's only given neighbouring stretches of one strand, the earlier first. |
| `steady_scan`, `steady_scan_in_place`, `steady_scan_in_place_with` | Give each strand the bits that the three scans above would if it were alone in the array. |
| `scan_integers(values, strands)` | Returns a left-to-right loop's sums, for integers of 8 to 64 bits. Where that loop would overflow, it fails with `Overflow { index }`, which your `export fn` can pass on to another language. |
| `compact(values, chosen)` | Returns the chosen elements in order. They may be of any plain type. |
| `compact_in_place(edit values, chosen)` | Moves them to the front of `values` instead, and returns their count. |
| `strands.compact(chosen)` | Returns the layout of those elements. A strand that loses its root starts at its first survivor. |
| `refresh(bends, strands, edit angles, from, to)` | Updates steady angles of F32s or F64s, after the bends in `from..to` have changed. |
| `strands.refresh_end(from, to)` | Returns the place just after the last angle that such a refresh writes. |
| `strands.share(k, p)` | Returns share k of p, counting from 0. It has the elements in `from..to`, and its `strands` is a layout of just those. |

The first element always starts a strand, whether or not it's marked. A strand with no elements, or
none that survive a trim, is left out of the layout and its count.

A wrong argument panics. An array or a `Marks` has to have as many elements as the layout or marks
that it's used with, and `has` has to be asked about one of them. Lengths may add up to 2^56 at
most. A share needs 0 ≤ k < p, and a refresh or its end needs 0 ≤ from ≤ to ≤ the array's size.

### Which scan to choose

Use a **steady scan** for anything that rounds and is animated, trimmed or shared out. Adding,
removing, reordering or trimming other strands changes none of a strand's angles, and cutting off
its tip changes none that remain. If it loses its root or a middle segment, it's scanned as a new
strand of the survivors.

Use an **ordinary scan** if the layout never changes and the coat is always scanned whole, or if
your operation is exact. It's two to five times as fast on short strands, but a strand that moves in
the array may change in its last bits. Don't mix the two kinds on one coat, since they round
differently. `scan_integers` is exact, and so needs no steady form.

### Combing a patch

After a stroke, give `refresh` the range that you combed, from `from` up to but not including `to`.
If the angles were the steady ones before, they come out bit for bit as a new `steady_scan`'s.

```stet
import studio/furscan { Strands }

fn main() {
  strands = Strands.of_lengths([3, 2, 4])
  var bends = List.filled(strands.size(), F32(0.5))
  var angles = furscan.steady_scan(bends, strands)

  // Combing one bend of the third strand turns the rest of that strand too.
  bends[6] = 2.5
  furscan.refresh(bends, strands, edit angles, 6, 7)
  changed = angles[6..strands.refresh_end(6, 7)]
  Console.print("{changed}")  // [3, 3.5, 4]
}
```

A refresh writes on to the tip of the range's last strand, so the angles to send to a renderer are
those in `from..strands.refresh_end(from, to)`. It leaves the others as they were. An empty range
changes nothing, and its end is `to`. If the range begins inside a strand, that strand's earlier
bends still count, and what's written never depends on the old angles. To refresh a share, give it
the share's bends, angles and layout, and count from the share's first element.

### Sharing out a coat

Each machine asks the same layout for its own share, and only needs that share's bends. The shares'
steady angles, joined, are bit for bit the whole coat's.

```stet
import studio/furscan { Strands }

fn main() {
  strands = Strands.of_lengths([3, 2, 4, 1])
  bends = List.filled(strands.size(), F32(0.5))
  for machine in 0..3 {
    share = strands.share(machine, 3)
    angles = furscan.steady_scan(bends[share.from..share.to], share.strands)
    Console.print("{share.from} to {share.to}: {angles}")
  }

  // 0 to 3: [0.5, 1, 1.5]
  // 3 to 9: [0.5, 1, 0.5, 1, 1.5, 2]
  // 9 to 10: [0.5]
}
```

With n elements, share k begins at the first strand start at or after k × n / p, rounded down, or at
n if there's none. It ends where the next begins. So no strand is split, and a share may be empty.
A share's layout can be scanned, trimmed or shared like any other. `from` and `to` are places in the
layout that you asked, so for a share of a share, add the outer `from` to find them in the coat.

## How floats round

1. Each block of 4,096 elements is swept up and down a binary tree (a Brent–Kung scan).
2. The totals of a strand that crosses blocks are added from left to right.
3. That carry is added to each of the strand's sums in the next block.

An ordinary scan counts its blocks from the start of the array, and a steady scan from each strand's
root. Threads only decide who handles which block. The block size and this order are part of the
interface, so machines that render together need versions of the package that agree on them.

The results may differ from a left-to-right loop's. A sum that's too large becomes an infinity and
isn't a failure, even if it's only the sum of a stretch inside a strand. So `[-max, 0, max, max]`
ends on an infinity, though a loop wouldn't. A NaN or an infinity stays in its own strand. A NaN's
sign and payload may differ between builds, which shows if you hash the angles' raw bytes.

## Speed and memory

On four threads, a scan or a compaction of ten million short strands takes about a tenth of a second
or less, and so does a scan of one strand of fifty million. `STET_CORES` limits the threads. The
calls that work in place are quicker, and `compact_in_place` is about three times as fast as
`compact`.

Refreshing a few short strands takes microseconds in a coat of any size. But a refresh scans the
whole of each strand that it touches, so one bend of a very long strand costs a scan of that strand.

At that size, a call needs under 1 MB of scratch memory, and a `Strands` or a `Marks` takes 7 MB. If
you call `compact` or a scan in each frame and drop the result, the peak is at most 9 MB beyond the
inputs and the largest output, over any number of frames. That holds when the trim changes from
frame to frame, and for elements whose type has a `where`.

## What's proved and what's only tested

Stet proves these for arrays of any size and any layout. All NaNs count as one value.

- **An angle has its own strand's bends so far, once each,** added in the order above. So no bend
  leaks, and its bits are the same whatever the other strands hold, while its own stays in place.
- **A steady scan gives each strand the bits that the ordinary scan gives it alone.** So a steady
  angle depends only on its own strand's bends, from the root up to it.
- **An integer scan gives the exact running sums,** or fails at the first that doesn't fit.
- **Both compactions keep just the chosen elements, in order.** After `strands.compact`, two
  neighbouring survivors share a strand just if they did before.
- **A refresh writes just the steady angles from `from` up to `refresh_end`,** and leaves none stale
  if only the bends in its range have changed since a steady scan.
- **Shares begin and end as described above,** keep their strands whole and cover the layout. A
  share's steady angles have the same bits as in the whole coat.
- **Layouts and marks hold just what they were given,** and `count()` counts the strands or marks.
- **The scans, refreshes, compactions, `Marks.of` and the calls that make a layout always end, and
  don't panic,** unless memory runs out or an argument is wrong. For the two scans that take a
  `combine`, that's only proved with one sample operation.

The proofs cover F32, F64 and all eight integer types. The scans that take a `combine`, the
compactions and `Marks.by` are only proved for the sample types and functions in this folder. Yours
run the same code, and if a claim of yours relies on a call, `stet prove` proves it again for your
types, which takes a few minutes.

Nothing checks that your `combine` is associative. If it's exactly so, either scan gives a
left-to-right loop's results. If it rounds, as floats do, nothing says how close to those they come.

These are only tested:

- **The built code gives the same bits on any threads and any vectors.** The proofs are about the
  source, and assume that a parallel loop has an ordinary loop's result and that std's vector
  operations do what they claim. Scripts compare the bits on 1 to 60 threads, and with three widths
  of vector. So far they've only run on x86-64 machines with four CPUs, and not on arm64.
- **`combine` is only given neighbouring stretches of one strand.**
- **A wrong argument panics.**
- **Time and memory** stay within their limits.

The tests also compare the calls with plain, slow versions, which share no code with the package.

`stet add` reports one `panic`, which is the limit of 2^56, and 37 guards, which are checks that
stay in the build. The proof that the calls don't panic covers them. But a program's
`must not panic` line doesn't use that proof, and rejects the scans, `refresh`, the compactions and
`Strands.of_lengths`. Write `claim never panics` on your own function instead.

To change the package or to time it, read [DEVELOPING.md](DEVELOPING.md).
