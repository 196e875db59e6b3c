// The steady scan of a whole array, in which each strand rounds as it would by itself.
//
// Alone in an array, a strand would be cut into blocks from its root. So here the array is cut into
// parts, each of which is either some whole strands or starts with one of those blocks. Threads
// share out the parts, and the blocks of a long strand are then joined as in the ordinary scan.

import parallel
import ./blocks
import ./scans { carry_in, plus }
import ./strands { Strands }
import ./tree

// Replaces each value by the sum of its strand up to there.
internal fn scan_in_place<T: Plain>(edit values: [T], strands: Strands, add: pure fn(T, T) -> T) {
  require values.size == strands.size()

  bounds = part_bounds(strands)
  parallel.parts(edit values, bounds, (part, edit sums) => {
    scan_part(edit sums, bounds[part], strands, add)
  })

  carry_across_parts(edit values, bounds, strands, add)
}

// Returns the sum of each value's strand up to there.
internal fn scan<T: Float>(values: [T], strands: Strands) -> List<T> {
  require values.size == strands.size()

  // A list of zeros isn't touched until it's written, so each thread brings in its own pages.
  var all_sums = List<T>.filled(values.size, 0)
  bounds = part_bounds(strands)
  parallel.parts(edit all_sums, bounds, (part, edit sums) => {
    sums.copy_from(values[bounds[part]..bounds[part + 1]])
    scan_part(edit sums, bounds[part], strands, plus)
  })

  carry_across_parts(edit all_sums, bounds, strands, plus)
  all_sums
}

// Returns where each part starts, and then where the last one ends. A part ends at the last start
// that keeps it within a block's size, and so only cuts a strand a whole block from where it began.
// Any two neighbours together are longer than a block, which keeps the list short.
fn part_bounds(strands: Strands) -> List<Size> {
  var bounds: List<Size> = [0], from = 0
  while from < strands.size() {
    limit = from + blocks.size
    from = if limit < strands.size() {
      strands.starts.last_between(from + 1, limit + 1) else limit
    } else {
      strands.size()
    }

    bounds.push(from)
  }

  bounds
}

// Scans each strand of a part by itself. `sums` begins at element `first`.
fn scan_part<T: Plain>(edit sums: [T], first: Size, strands: Strands, add: pure fn(T, T) -> T) {
  require sums.size <= blocks.size, first + sums.size <= strands.size()

  var from = 0
  while from < sums.size {
    to = strands.starts.first_between(first + from + 1, first + sums.size) - first
    sums.prefetch(from + blocks.lookahead)
    scan_strand(edit sums[from..to], add)
    from = to
  }
}

const no_starts: [u64; blocks.size / 64] = [0; blocks.size / 64]

// Scans one strand, or one block of a long strand, with a tree that starts where it does.
inline fn scan_strand<T: Plain>(edit sums: [T], add: pure fn(T, T) -> T) {
  require 0 < sums.size <= blocks.size

  if sums.size <= short_size {
    scan_short(edit sums, add)
  } else {
    tree.scan_in_place(edit sums, no_starts[..(sums.size + 63) / 64], add)
  }
}

// A strand that's no longer than one of the tree's rows is quicker to add without vectors.
const short_size = 16

// The tree's additions for a short strand, written out.
inline fn scan_short<T: Plain>(edit sums: [T], add: pure fn(T, T) -> T) {
  require 0 < sums.size <= short_size

  first = scan_four(edit sums, 0, add) else return
  sums[3] = first
  second = scan_four(edit sums, 4, add) else return
  sums[7] = add(first, second)
  third = scan_four(edit sums, 8, add) else return
  sums[11] = add(sums[7], third)
  fourth = scan_four(edit sums, 12, add) else return
  sums[15] = add(sums[7], add(third, fourth))
}

// Finishes the three sums from `at` on, and returns the total of the four values there. It returns
// none if the strand ends before the fourth.
inline fn scan_four<T: Plain>(edit sums: [T], at: Size, add: pure fn(T, T) -> T) -> T? {
  require at <= sums.size

  if sums.size == at { return none }
  first = sums[at]
  if at > 0 { sums[at] = add(sums[at - 1], first) }

  if sums.size == at + 1 { return none }
  pair = add(first, sums[at + 1])
  sums[at + 1] = if at > 0 { add(sums[at - 1], pair) } else { pair }

  if sums.size == at + 2 { return none }
  third = sums[at + 2]
  sums[at + 2] = add(sums[at + 1], third)

  if sums.size == at + 3 { return none }
  add(pair, add(third, sums[at + 3]))
}

// Finishes the sums of parts that were each scanned by themselves.
fn carry_across_parts<T: Plain>(
  edit all_sums: [T],
  bounds: [Size],
  strands: Strands,
  add: pure fn(T, T) -> T,
) {
  require all_sums.size == strands.size()

  if bounds.size <= 2 { return }

  // Each total becomes the finished sum at the end of its part. The last part's isn't needed.
  var totals = parallel.filled_by(bounds.size - 2, part => all_sums[bounds[part + 1] - 1])
  for part in 1..totals.size {
    if strands.starts.first_between(bounds[part], bounds[part + 1]) == bounds[part + 1] {
      totals[part] = add(totals[part - 1], totals[part])
    }
  }

  parallel.parts(edit all_sums, bounds, (part, edit sums) => {
    // Only the strand that began in an earlier part takes the carry. There's none in part 0, whose
    // first element is a start.
    carried = strands.starts.first_between(bounds[part], bounds[part + 1]) - bounds[part]
    if carried > 0 { carry_in(totals[part - 1], edit sums[..carried], add) }
  })
}
