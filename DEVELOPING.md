# Working on furscan

README.md says what the package promises, and what's proved and tested. NOTES.md has the rules that
no change may break.

## Where things are

| Files | What's there |
|-|-|
| furscan.stet | The calls, with their claims. |
| marks.stet, strands.stet | The set of bits, and the layout that's made of one. |
| marking.stet | Writing marks on all cores. laying_out.stet does that from lengths, and trimming.stet through a trim. |
| scans.stet, steady.stet, integers.stet | The three kinds of scan. Each scans its pieces with tree.stet, and joins them with carries.stet. steady.stet also has `refresh`. |
| compaction.stet | Both compactions. |
| blocks.stet, outputs.stet | The size of a block, and the making of a call's new array. |
| order.stet, packed.stet | The terms that claims are written in. |
| proved.stet, proofs/ | The laws that span several calls, and each module's lemmas. |
| .tests files | Each call's tests are in the one whose first line names it. plain, layouts, floats and panics are their helpers. |
| bench/, checks/, harness/ | Programs that time the package, programs that check it for the scripts, and what they share. |

order.stet, the other spec functions, plain.tests and the plain loops in checks/ look like copies of
the code on purpose. Keep them apart from what they check, or one slip would change both.

A *block* is 4,096 elements, and a *row* is the 16 that vector code takes at once. A *batch* is what
a steady scan gives a thread, which is up to a block's worth of whole strands, or of a long strand's
own blocks. A *piece* is a block or a batch. A *part* is what one block writes of an output, and a
*run* is any stretch of one strand.

## Checking a change

    stet prove --thorough
    stet test --thorough --scripts

With an empty cache, the first takes about twenty minutes on four cores. The second also runs
the scripts in test/, which check built programs.

| Script | What it checks |
|-|-|
| threads.sh | At ten million strands, checks/ordinary_scans.stet and bench/frames.stet give fixed digests with `STET_CORES` at 1, 2, 3, 4 and 60. |
| vectors.sh | Whole frames have the same digests with the widest vectors, with `--no-avx512` and with no vectors. |
| hard_inputs.sh | Those three builds, on those thread counts, give fixed digests or a plain loop's results for F32s and F64s with NaNs, infinities and subnormals, for two operations that aren't commutative, for integers that overflow in several blocks, and for trims. The steady scans and `refresh` match the ordinary scan of each strand alone. |
| large_coat.sh | On those thread counts, the steady angles of ten million strands have a fixed digest, and are the same in 1, 7 or 60 shares and after the first tip is cut. A strand of fifty million matches the ordinary scan of it alone. Refreshes of both coats match a new scan. |
| sixty_threads.sh | Called from C, the inputs of those two scripts give the same results on sixty real threads, though the caller rounds upward and flushes subnormals. It's skipped without Linux and a C compiler. |
| footprint.sh | At four sizes up to 12.4 million strands, each call takes under 5 s, and no more memory than its output and 4 MB. It's skipped on a machine without GNU time. |
| steady_footprint.sh | The same for `share`, and for the steady scans and `refresh`, which have to take under 1 s, and also on one strand of 55 million. |
| trim_frames.sh | Over up to 400 frames, `compact` of elements of 4 to 1,024 bytes, and the three scans of a trimmed coat, peak at most 9 MB beyond their inputs and their largest output. It needs GNU time too. |
| exports.sh | A new package that has added this one can export an integer scan, and a handle that holds the other types, to every language. A Python script gets the overflow's index and message. It's skipped without Python 3.11. |
| strokes.sh | Ten thousand refreshes of 100 strands take under half a second in a coat of ten million. Within a thousand of its strands, they take at most three times as long as in a coat of a thousand. |

Stet uses no more threads than there are CPUs, so sixty_threads.sh tells it that there are sixty.

Those commands leave out the scripts in slow/, which take minutes. Run them from the project's top.
Run the first two after any change to the package, since a caller's proof can fail where its own
passes.

| Script | What it checks |
|-|-|
| callers_claims.sh | For each call that's proved not to panic, apart from the two that take a `combine`, a new program that has added the package proves `never panics` and `terminates` of a function that makes it. That's for every float and integer type, and for eight compacted types. |
| released_trims.sh | Two such programs that trim a layout are released, and print the right answers. |
| trim_frames.sh | The check of memory in test/trim_frames.sh, at six sizes, and for 100 frames of 55 million records. |
| other_targets.sh | The .tests files pass as Wasm and as JavaScript. |

## Timing it

### Whole frames

    stet build bench/frames.stet -o tmp/frames && tmp/frames

That animates ten million strands for 24 frames. Most have 3 to 8 segments and one in a thousand has
30 to 300, which makes 57 million elements. These are a frame's times on a shared Xeon with AVX-512,
whose speed drifts by a fifth or so. `STET_CORES` limits the threads.

| | 1 thread | 4 threads |
|-|-:|-:|
| `Strands.of_lengths` | 12 ms | 4 ms |
| `scan` of F32s | 69 ms | 35 ms |
| `scan_in_place_with` of points, which are three F32s | 90 ms | 29 ms |
| `scan_integers` of i32s | 74 ms | 38 ms |
| `Marks.by`, keeping two thirds | 26 ms | 9 ms |
| `strands.compact` | 6 ms | 3 ms |
| `compact` of the F32s | 59 ms | 42 ms |
| `compact` of the points | 176 ms | 125 ms |
| `compact_in_place` of the F32s, with `--in-place` | 32 ms | 13 ms |
| `compact_in_place` of the points | 94 ms | 37 ms |

Most of that is waiting for memory, and for the system to clear the pages of each new array, so
prefer the calls that work in place. With only AVX2, the scan of points takes over twice as long,
the other scans a quarter longer, and the rest about the same. `compact_in_place` gets less from
threads if a trim drops very little.

### Ordinary and steady scans

    stet build bench/steady.stet -o tmp/steady && tmp/steady
    tmp/steady --strands 1 --shortest 50000000 --longest 50000000

Those time both kinds on ten million strands of 3 to 8 segments, and on one strand of fifty million.
These are the quickest of 12 frames, on the same kind of machine.

| | Short strands, 1 thread | 4 threads | One strand, 1 thread | 4 threads |
|-|-:|-:|-:|-:|
| `scan` of F32s | 102 ms | 49 ms | 146 ms | 57 ms |
| `steady_scan` | 324 ms | 93 ms | 193 ms | 66 ms |
| `scan_in_place` | 49 ms | 16 ms | 96 ms | 29 ms |
| `steady_scan_in_place` | 237 ms | 63 ms | 105 ms | 39 ms |
| `scan_in_place_with` of points | 131 ms | 41 ms | 226 ms | 72 ms |
| `steady_scan_in_place_with` | 253 ms | 77 ms | 230 ms | 77 ms |

A steady scan takes short strands one at a time, where an ordinary one fits several in a vector.
`strands.share` takes up to 3 ms on these coats, even for an empty share of the one strand.

### Refreshes

    stet build bench/strokes.stet -o tmp/comb && tmp/comb

That combs and refreshes 100 neighbouring strands ten thousand times, all over a coat of ten
million, which takes about 35 ms in all. If the comb stays within a thousand strands, whose bends
are then in the cache, it takes about 12 ms, and so it does in a coat of just a thousand.

A refresh's time follows the whole length of the strands that it touches, so one bend of a very long
strand costs a scan of that strand. Refreshing the whole coat takes about as long as `steady_scan`.
Either is spread over the threads, and needs under 1 MB of scratch memory. `refresh_end` only
searches the layout for the next start, as the refresh itself does.
