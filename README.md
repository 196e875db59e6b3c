# furscan

Parallel segmented prefix sums and compaction for fur, as a Stet package. Strands lie end to end in
one array, with their starts marked. A scan turns each strand's bends into running angles, with the
same bits on any number of cores. A steady scan also gives a strand the same bits wherever it lies,
and whichever machine has it. A refresh scans again just the patch that you combed. A compaction
keeps the elements that survive a trim.

Add it to a program with `stet add PATH/TO/THIS/FOLDER studio/furscan`. It needs no permissions.

```stet
import studio/furscan { Marks, Strands }

fn main() {
  strands = Strands.of_lengths([3, 2])
  bends: List<F32> = [0.5, 0.25, 0.25, -1.0, 0.5]
  angles = furscan.steady_scan(bends, strands)
  Console.print("{angles}")  // [0.5, 0.75, 1, -1, -0.5]

  // A trim compacts the elements, and the layout with them.
  chosen = Marks.by(angles.size, i => angles[i].abs() < 1.0)
  kept = furscan.compact(bends, chosen)
  trimmed = strands.compact(chosen)
  Console.print("{furscan.steady_scan(kept, trimmed)}")  // [0.5, 0.75, 0.5]
}
```

| Call | What it does |
|-|-|
| `Marks.of(flags)`, `Marks.by(size, test)` | Makes one bit for each element. It has `size`, `has(i)` and `count()`. |
| `Strands.of_lengths(lengths)`, `Strands.of_starts(marks)` | Makes a layout. It has `starts`, `size()` for its elements and `count()` for its strands. |
| `scan(bends, strands)` | Returns the running sums of F32s or F64s. Each includes its own element. |
| `scan_in_place(edit bends, strands)` | Gives the same bits without a new array, which suits a buffer that's refilled every frame. |
| `scan_integers(values, strands)` | Returns a left-to-right loop's sums, for integers of 8 to 64 bits. Where that loop would overflow, it fails with `Overflow { index }`, which your `export fn` can pass on to Python or another language. |
| `scan_in_place_with(edit values, strands, combine)` | Scans with your own associative operation, as for vectors or rotations. |
| `steady_scan`, `steady_scan_in_place`, `steady_scan_in_place_with` | Take the same arguments as `scan`, `scan_in_place` and `scan_in_place_with`, and give each strand the bits that those would if it were alone in the array. |
| `refresh(bends, strands, edit angles, from, to)` | Brings steady angles of F32s or F64s up to date, after the bends in `from..to` have changed. |
| `strands.refresh_end(from, to)` | Returns the place just after the last angle that a refresh of that range writes. |
| `compact(values, chosen)` | Returns the chosen elements in order. They may be any plain type. |
| `compact_in_place(edit values, chosen)` | Moves them to the front of `values` instead, and returns their count. It's about three times as fast, if you don't need the untrimmed array again. |
| `strands.compact(chosen)` | Returns the layout of those elements. A strand that loses its root starts at its first survivor. |
| `strands.share(k, p)` | Returns share k of p, counting from 0. That `Share` has the elements in `from..to`, and `strands` is a layout of just those. |

An array has to have as many elements as its `Strands` or `Marks`, or the call panics. So does
`Strands.of_lengths` if the lengths add up to more than 2^56, `share` unless 0 ≤ k < p, and
`refresh` or `refresh_end` unless 0 ≤ from ≤ to ≤ the array's size.

## Which scan to choose

- **Use a steady scan for anything that rounds and is animated, trimmed or shared out.** Adding,
  removing, reordering or trimming other strands changes none of a strand's angles, and cutting off
  its tip changes none that remain. If it loses its root or a middle segment, it's scanned as a new
  strand of the survivors.
- **Use an ordinary scan if the layout never changes and the coat is always scanned whole,** or if
  your operation is exact. It's two to five times as fast on short strands. But a strand that moves
  in the array may change in its last bits.
- **Use `scan_integers` for integers.** It's exact, and so needs no steady form.

Don't mix the two kinds on one coat, since they round differently.

## Combing a patch

After a stroke, give `refresh` the range that you combed, from `from` up to but not including `to`.
If the angles were the steady ones before the stroke, they come out bit for bit as a new
`steady_scan` of the whole coat would give them.

```stet
import studio/furscan { Strands }

fn main() {
  strands = Strands.of_lengths([3, 2, 4])
  var bends = List.filled(strands.size(), F32(0.5))
  var angles = furscan.steady_scan(bends, strands)

  // Comb the second strand.
  (bends[3], bends[4]) = (1.0, -3.0)
  furscan.refresh(bends, strands, edit angles, 3, 5)
  Console.print("{angles}")  // [0.5, 1, 1.5, 1, -2, 0.5, 1, 1.5, 2]

  // Comb one bend of the third, which turns the rest of that strand too.
  var rendered = copy angles
  bends[6] = 2.5
  furscan.refresh(bends, strands, edit angles, 6, 7)
  Console.print("{angles}")  // [0.5, 1, 1.5, 1, -2, 0.5, 3, 3.5, 4]

  // Copy just the changed angles to the renderer.
  end = strands.refresh_end(6, 7)  // 9
  rendered[6..end].copy_from(angles[6..end])
  Console.print("{rendered == angles}")  // true
}
```

- **If the range ends inside a strand, the angles are written on to that strand's tip,** since they
  add up the combed bends too. So the ones to copy are `from..strands.refresh_end(from, to)`. For an
  empty range, that end is `to`.
- If it begins inside a strand, that strand's earlier bends still count.
- Every other angle is left as it was, and an empty range changes nothing. What's written depends
  only on the bends, and never on the old angles.

It works on any layout. With a share's, give it the share's bends and angles, and count the range
and its end from the share's first element.

## Sharing out a coat

Each machine asks the same layout for its own share, and only needs that share's bends. The shares'
steady angles, joined, are bit for bit the whole coat's.

```stet
import studio/furscan { Strands }

fn main() {
  strands = Strands.of_lengths([3, 2, 4, 1])
  bends = List.filled(strands.size(), F32(0.5))
  for machine in 0..3 {
    share = strands.share(machine, 3)
    angles = furscan.steady_scan(bends[share.from..share.to], share.strands)
    Console.print("{share.from} to {share.to}: {angles}")
  }

  // 0 to 3: [0.5, 1, 1.5]
  // 3 to 9: [0.5, 1, 0.5, 1, 1.5, 2]
  // 9 to 10: [0.5]
}
```

With n elements, share k begins at the first strand start at or after k × n / p, rounded down, or at
n if there's none. It ends where the next begins. So no strand is split, and a share may be empty.
A share's layout can be scanned, trimmed or shared like any other. `from` and `to` are places in the
layout that you asked, so for a share of a share, add the outer `from` to find them in the coat.

## The demo

demo/main.stet grows a shaggy creature with the steady scans, gives it a haircut, and draws both.

    stet build demo/main.stet -o tmp/demo && tmp/demo > tmp/creature.svg

## How floats round

1. Each block of 4,096 elements is swept up and down a binary tree (a Brent–Kung scan).
2. The totals of a strand that crosses blocks are added from left to right.
3. That carry is added to each of the strand's sums in the next block.

An ordinary scan counts its blocks from the start of the array, and a steady scan from each strand's
root. Threads only decide who handles which block. So a steady angle's bits depend only on its own
strand's bends up to it, and an ordinary one's also on where that strand starts in its block. Either
may differ from a loop's. A NaN or an infinity stays in its own strand.

## Speed and memory

    stet build bench/frames.stet -o tmp/frames && tmp/frames

That animates ten million strands for 24 frames. Most have 3 to 8 segments and one in a thousand has
30 to 300, which makes 57 million elements. These are a frame's times on a shared Xeon with AVX-512,
whose speed drifts by a fifth or so. `STET_CORES` limits the threads.

| | 1 thread | 4 threads |
|-|-:|-:|
| `Strands.of_lengths` | 12 ms | 4 ms |
| `scan` of F32s | 69 ms | 35 ms |
| `scan_in_place_with` of points, which are three F32s | 90 ms | 29 ms |
| `scan_integers` of i32s | 74 ms | 38 ms |
| `Marks.by`, keeping two thirds | 26 ms | 9 ms |
| `strands.compact` | 6 ms | 3 ms |
| `compact` of the F32s | 59 ms | 42 ms |
| `compact` of the points | 176 ms | 125 ms |
| `compact_in_place` of the F32s, with `--in-place` | 32 ms | 13 ms |
| `compact_in_place` of the points | 94 ms | 37 ms |

Most of that is waiting for memory, and for the system to clear the pages of each new array, so
prefer the calls that work in place. With only AVX2, the scan of points takes over twice as long,
the other scans a quarter longer, and the rest about the same. `compact_in_place` gets less from
threads if a trim drops very little.

Scratch memory is a few numbers for each block, which is under 1 MB at this size, for the steady
scans too. A `Strands` or a `Marks` takes 7 MB.

If you call `compact` or a scan in each frame and drop the result, the peak is at most 9 MB beyond
the inputs and the largest output, over any number of frames. That holds when the trim changes from
frame to frame, and for elements whose type has a `where`.

### Ordinary and steady scans

    stet build bench/steady.stet -o tmp/steady && tmp/steady
    tmp/steady --strands 1 --shortest 50000000 --longest 50000000

Those time both kinds on ten million strands of 3 to 8 segments, and on one strand of fifty million.
These are the quickest of 12 frames, on the same kind of machine.

| | Short strands, 1 thread | 4 threads | One strand, 1 thread | 4 threads |
|-|-:|-:|-:|-:|
| `scan` of F32s | 102 ms | 49 ms | 146 ms | 57 ms |
| `steady_scan` | 324 ms | 93 ms | 193 ms | 66 ms |
| `scan_in_place` | 49 ms | 16 ms | 96 ms | 29 ms |
| `steady_scan_in_place` | 237 ms | 63 ms | 105 ms | 39 ms |
| `scan_in_place_with` of points | 131 ms | 41 ms | 226 ms | 72 ms |
| `steady_scan_in_place_with` | 253 ms | 77 ms | 230 ms | 77 ms |

A steady scan takes short strands one at a time, where an ordinary one fits several in a vector.
`strands.share` takes up to 3 ms on these coats.

### Refreshes

    stet build bench/strokes.stet -o tmp/comb && tmp/comb

That combs and refreshes 100 neighbouring strands ten thousand times, all over a coat of ten million,
which takes about 35 ms in all. If the comb stays within a thousand strands, whose bends are then in
the cache, it takes about 12 ms, and so it does in a coat of just a thousand.

A refresh's time follows the whole length of the strands that it touches, so one bend of a very long
strand costs a scan of that strand. Refreshing the whole coat takes about as long as `steady_scan`.
Either is spread over the threads, and needs under 1 MB of scratch memory. `refresh_end` only
searches the layout for the next start, as the refresh itself does.

## What's proved and what's tested

### Proved, for arrays of any size and any layout

- **Each angle has its own strand's bends so far, once each.** `scan`, `scan_in_place` and
  `scan_in_place_with` add them in just the order under "How floats round", which order.stet writes
  down.
- **No bend leaks.** An angle has the same bits whatever the other strands hold, NaNs and infinities
  included, and however they're laid out, as long as its own strand stays in its place.
- **A steady scan gives each strand the bits that `scan` or `scan_in_place_with` gives it alone.** So
  it too has each of the strand's bends so far once, and no others.
- **A steady angle depends only on its own strand's bends, from the root up to it.** Two elements
  that have those in common get the same bits, wherever they lie and whatever else their coats hold.
- **A share begins and ends where "Sharing out a coat" says,** however many shares there are, and
  has its strands whole. The shares lie end to end, and cover the layout.
- **`steady_scan` of a share gives the same bits as it gives those elements in the whole coat.**
- **`refresh` writes the steady angles from `from` to the tip of the range's last strand, and no
  others.** An empty range changes nothing.
- **Those are just the angles from `from` up to `refresh_end(from, to)`.**
- **A refresh leaves no angle stale.** If the angles came from `steady_scan`, and only bends in the
  range have changed since, then they come out with the bits of a new `steady_scan`.
- **An integer scan gives the exact running sums, or fails at the first that doesn't fit.** That's
  for each of the eight types.
- **`compact` and `compact_in_place` give just the chosen elements, in order.**
- **After `strands.compact`, two neighbouring survivors share a strand just if they did before.**
- **`Strands.of_lengths` puts each element in the strand that the lengths say.** `Strands.of_starts`
  starts strands at just the marked elements and the first. `Marks.of` and `Marks.by` mark just what
  they're told to.
- **`count()` gives the number of marks, or of strands that have an element.** A strand of length 0,
  or one that's trimmed away, isn't counted.
- **The scans, `refresh`, `refresh_end`, the compactions, `Marks.of` and the calls that make a layout
  always end, and don't panic,** unless memory runs out or an argument is wrong. The wrong ones are
  sizes that don't match, lengths that add up to more than 2^56, a share that doesn't exist, and a
  range that runs backwards or leaves the array. For the two scans that take a `combine`, this is
  only proved with one sample operation, in proved.stet.

`stet add` still reports one `panic`, which is the limit of 2^56, and 42 guards that could panic.
Those are checks that stay in the build, since the compiler only removes one that has a short proof.
The proof that the calls don't panic covers them. But a program's `must not panic` line doesn't use
that proof, and rejects the scans, `refresh`, the compactions, `Strands.of_lengths` and `share`.
Write `claim never panics` on your own function instead. Its first proof can take a few minutes.

The claims are on the functions themselves, and their lemmas are in proofs/. With an empty cache,
`stet prove` takes about a quarter of an hour on four cores.

### Where the proofs stop

- **Threads and vectors.** The proofs are about the source. They take a parallel loop to have the
  result of an ordinary one, and std's vector operations to do what they claim. That the built code
  gives the same bits on any threads and any vectors is only tested.
- **Your own types and functions.** The float scans and `refresh` are proved for F32 and F64, and
  `scan_integers` for its eight types. The scans that take a `combine`, the compactions and
  `Marks.by` are only proved for the types and functions that proved.stet, bench/, checks/ and demo/
  give them. Yours run the same code, but no proof here covers them. If a claim of yours relies on a
  call, `stet prove` proves that call again for your types, which takes a few minutes.
- **What `combine` is given.** The claims are about the results. That it's only ever called on
  neighbouring runs of one strand is only tested.
- **Associativity.** Nothing checks that your `combine` is associative. If it's exactly so, with no
  rounding, the lemmas `is_a_loop_if_associative` and `alone_is_a_loop_if_associative` show that the
  ordinary scan and the steady one give a left-to-right loop's results. For one that rounds, as
  floats do, nothing says how close to a loop's they come.
- **NaNs** all count as one value, as they do in `bits()`. A NaN's sign and payload may differ from
  one build to another, which shows if you hash or compare the angles' raw bytes.
- **Time and memory** are only tested.

### Tested

The .tests files compare the scans, `refresh`, the compactions and the layouts with plain versions
(plain.tests), which share no code with the package or its claims. The scripts in test/ run built
programs:

| Script | What it checks |
|-|-|
| threads.sh | At ten million strands, the benchmarks give fixed digests with `STET_CORES` at 1, 2, 3, 4 and 60. |
| vectors.sh | Whole frames have the same digests with the widest vectors, with `--no-avx512` and with no vectors. |
| hard_inputs.sh | Those three builds, on those thread counts, give fixed digests or a plain loop's results for F32s and F64s with NaNs, infinities and subnormals, for two operations that aren't commutative, for integers that overflow in several blocks, and for trims. The steady scans and `refresh` match the ordinary scan of each strand alone. |
| large_coat.sh | On those thread counts, the steady angles of ten million strands have a fixed digest, and are the same in 1, 7 or 60 shares and after the first tip is cut. A strand of fifty million matches the ordinary scan of it alone. Refreshes of both coats match a new scan. |
| sixty_threads.sh | Called from C, the inputs of those two scripts give the same results on sixty real threads, though the caller rounds upward and flushes subnormals. It's skipped without Linux and a C compiler. |
| footprint.sh | At four sizes up to 12.4 million strands, each call takes under 5 s, and no more memory than its output and 4 MB. It's skipped on a machine without GNU time. |
| steady_footprint.sh | The same for `share`, and for the steady scans and `refresh`, which have to take under 1 s, and also on one strand of 55 million. |
| trim_frames.sh | Over up to 400 frames, `compact` of elements of 4 to 1,024 bytes, and the three scans of a trimmed coat, peak at most 9 MB beyond their inputs and their largest output. It needs GNU time too. |
| exports.sh | A new package that has added this one can export an integer scan, and a handle that holds the other types, to every language. A Python script gets the overflow's index and message. It's skipped without Python 3.11. |
| strokes.sh | Ten thousand refreshes of 100 strands take under half a second in a coat of ten million. Within a thousand of its strands, they take at most three times as long as in a coat of a thousand. |

Stet uses no more threads than there are CPUs, so sixty_threads.sh tells it that there are sixty. So
far these have only run on x86-64 machines with four. They haven't run on arm64.

The gate leaves out the scripts in slow/, which take minutes. Run them from the project's top. Run
the first two after any change to the package, since a caller's proof can fail where its own passes.

| Script | What it checks |
|-|-|
| callers_claims.sh | For each call that's proved not to panic, apart from the two that take a `combine`, a new program that has added the package proves `never panics` and `terminates` of a function that makes it. That's for every float and integer type, and for eight compacted types. |
| released_trims.sh | Two such programs that trim a layout are released, and print the right answers. |
| trim_frames.sh | The check of memory in test/trim_frames.sh, at six sizes, and for 100 frames of 55 million records. |
| other_targets.sh | The .tests files pass as Wasm and as JavaScript. |
