// The scan of one block, by sweeping up a binary tree and back down (a Brent–Kung scan).
//
// A node holds the sum of its leaves from the last start among them. Going up, each node adds its
// left child to its right. Going down, each left child adds the finished sum that's just before it.
// Nothing depends on a later leaf, so the tree is swept one row of 16 leaves at a time, and the
// block is read and written once. A row's levels are vector code. The levels above it only matter
// to a strand that covers a whole row.
//
// A start is honoured by choosing a value, never by multiplying by 0 or adding 0, which would let a
// NaN or an infinity through from the strand before, and would turn -0.0 into 0.0.

import cpu/simd512
import ./blocks
import ./order { run_sum }
import ./packed { bit_at, last_one }

part proofs/tree

const row_size = 16

// The first `count` sums of a block are each the sum of its strand so far, within that block.
internal spec fn are_summed<T: Plain>(
  sums: [T],
  values: [T],
  starts: [u64],
  count: Int,
  add: fn(T, T) -> T,
) -> Bool {
  sums.size == values.size and count <= values.size and every i in 0..count {
    identical(sums[i], run_sum(values, last_one(starts, i), i + 1, add))
  }
}

// The first `count` sums of one strand are finished, and the others are still its values.
internal spec fn are_finished<T: Plain>(
  sums: [T],
  values: [T],
  count: Int,
  add: fn(T, T) -> T,
) -> Bool {
  sums.size == values.size and every i in 0..sums.size {
    identical(sums[i], if i < count { run_sum(values, 0, i + 1, add) } else { values[i] })
  }
}

// Replaces each value by the sum of its strand up to there, as far back as `values` goes. What's
// added to what depends only on `starts`, which has a bit for each element.
internal simd fn scan_in_place<T: Plain>(edit values: [T], starts: [u64], add: pure fn(T, T) -> T) {
  require 0 < values.size <= blocks.size, starts.size == (values.size + 63) / 64
  claim are_summed(values, old values, starts, values.size, add)

  simd512.enable()
  sweep_rows(edit values, none, starts, add)
}

// The same, but leaves the values as they are.
internal simd fn scan_into<T: Plain>(
  values: [T],
  edit sums: [T],
  starts: [u64],
  add: pure fn(T, T) -> T,
) {
  require 0 < values.size <= blocks.size, starts.size == (values.size + 63) / 64
  require sums.size == values.size
  claim are_summed(sums, values, starts, values.size, add)

  simd512.enable()
  sweep_rows(edit sums, values, starts, add)
}

const no_starts: [u64; blocks.size / 64] = [0; blocks.size / 64]

// Scans one strand, or one block of a long strand, with a tree that starts where it does.
internal inline fn scan_strand<T: Plain>(edit sums: [T], add: pure fn(T, T) -> T) {
  require 0 < sums.size <= blocks.size
  claim are_finished(sums, old sums, sums.size, add)

  if sums.size <= row_size {
    scan_short(edit sums, add)
  } else {
    scan_in_place(edit sums, no_starts[..(sums.size + 63) / 64], add)
  }
}

// Scans `source` into `sums`, or if there's none, scans `sums` in place.
inline fn sweep_rows<T: Plain>(
  edit sums: [T],
  source: [T]?,
  starts: [u64],
  add: pure fn(T, T) -> T,
) {
  spec values = source else old sums

  require 0 < sums.size <= blocks.size, starts.size == (sums.size + 63) / 64
  require (source else sums).size == sums.size
  claim are_summed(sums, values, starts, sums.size, add)

  rows = sums.size / row_size
  var before = (source else sums)[0], upper = UpperLevels.new(before)
  for number in 0..rows {
    invariant are_summed(sums, values, starts, number * row_size, add)
    invariant every i in number * row_size..sums.size { identical(sums[i], (old sums)[i]) }

    // `before` is the last finished sum, and `upper` has its strand's tree if that covers a row.
    invariant is_carried(before, upper, values, starts, number, add)

    first = number * row_size
    if source is some(unread) { unread.prefetch(first + blocks.lookahead) }

    // A row of wide elements covers several cache lines.
    for k in 0..row_size by 4 { sums.prefetch(first + blocks.lookahead + k) }

    var row = [before; row_size]
    for k in 0..row_size { row[k] = (source else sums)[first + k] }
    row_starts = starts_in_row(starts, number)
    (swept, total) = sweep_row(row, row_starts, before, add)
    proof row_is_summed(
      swept, total, row, row_starts, before, upper, values, starts, number, row_size, add,
    )
    for k in 0..row_size { sums[first + k] = swept[k] }

    if row_starts != 0 {
      before = total
    } else {
      before = upper.finish_row(
        number,
        before,
        total,
        add,
        proof_only(values),
        proof_only(last_one(starts, first - 1)),
      )
      sums[first + row_size - 1] = before
    }
  }

  // A short last row is padded with strands of one element, which nothing is added to.
  (first, left) = (rows * row_size, sums.size % row_size)
  if left > 0 {
    var row = [before; row_size]
    for k in 0..left { row[k] = (source else sums)[first + k] }
    row_starts = starts_in_row(starts, rows) | (u16.max_value() <<% left)
    (swept, _total) = sweep_row(row, row_starts, before, add)
    proof row_is_summed(
      swept, _total, row, row_starts, before, upper, values, starts, rows, left, add,
    )
    for k in 0..left { sums[first + k] = swept[k] }
  }
}

// The block's first element counts as a start, since its tree reaches back no further.
inline fn starts_in_row(starts: [u64], number: Size) -> u16 {
  require number / 4 < starts.size
  claim are_row_starts(result, starts, number, row_size)

  u16.wrap(starts[number / 4] >> (number % 4 * row_size)) | u16(number == 0)
}

// How far back each lane looks, at each level of a row's tree. First up, to the nodes of 2, 4, 8
// and 16 leaves. Each is kept in the lane of its last leaf.
const up_to_2: [u8; row_size] = [0, 1, 0, 1, 0, 1, 0, 1, 0, 1, 0, 1, 0, 1, 0, 1]
const up_to_4: [u8; row_size] = [0, 0, 0, 2, 0, 0, 0, 2, 0, 0, 0, 2, 0, 0, 0, 2]
const up_to_8: [u8; row_size] = [0, 0, 0, 0, 0, 0, 0, 4, 0, 0, 0, 0, 0, 0, 0, 4]
const up_to_16: [u8; row_size] = [0, 0, 0, 0, 0, 0, 0, 0, 0, 0, 0, 0, 0, 0, 0, 8]

// Then down, starting with the left edge, whose nodes follow on from the row before.
const down_left_edge: [u8; row_size] = [1, 2, 0, 4, 0, 0, 0, 8, 0, 0, 0, 0, 0, 0, 0, 0]
const down_by_4: [u8; row_size] = [0, 0, 0, 0, 0, 0, 0, 0, 0, 0, 0, 4, 0, 0, 0, 0]
const down_by_2: [u8; row_size] = [0, 0, 0, 0, 0, 2, 0, 0, 0, 2, 0, 0, 0, 2, 0, 0]
const down_by_1: [u8; row_size] = [0, 0, 1, 0, 1, 0, 1, 0, 1, 0, 1, 0, 1, 0, 1, 0]

// Returns a row's finished sums and its root, given the finished sum just before it. The last sum
// is left as the root, which is only finished if the row has a start.
inline fn sweep_row<T: Plain>(
  leaves: [T; row_size],
  starts: u16,
  before: T,
  add: pure fn(T, T) -> T,
) -> ([T; row_size], T) {
  claim is_swept(result.0, result.1, leaves, starts, before, add)

  twos = add_back(leaves, starts, up_to_2, before, add)
  fours = add_back(twos, starts, up_to_4, before, add)
  eights = add_back(fours, starts, up_to_8, before, add)
  nodes = add_back(eights, starts, up_to_16, before, add)
  proof sweeps_up(leaves, twos, fours, eights, nodes, starts, before, add)

  edge = add_back(nodes, starts, down_left_edge, before, add)
  fourths = add_back(edge, starts, down_by_4, before, add)
  seconds = add_back(fourths, starts, down_by_2, before, add)
  sums = add_back(seconds, starts, down_by_1, before, add)
  proof sweeps_down(leaves, nodes, edge, fourths, seconds, sums, starts, before, add)
  (sums, nodes[row_size - 1])
}

// Adds to each lane the one that's its distance back, unless a start parts them or the distance
// is 0. `before` stands for the lane before the first.
inline fn add_back<T: Plain>(
  row: [T; row_size],
  starts: u16,
  distances: [u8; row_size],
  before: T,
  add: pure fn(T, T) -> T,
) -> [T; row_size] {
  proved require every k in 0..row_size { distances[k] <= k + 1 }
  claim is_added_back(result, row, starts, distances, before, add)

  // An idle lane tests a bit that's always set, so that every lane runs the same code.
  idle: u32 = 1 << row_size
  var next = row
  for k in 0..row_size {
    from = k - Int(distances[k])
    proof if from < k { mask_finds_starts(starts, k, from) }
    between = if from == k { idle } else { (u32(2) << k) - (u32(1) << (from + 1)) }
    if (u32(starts) | idle) & between == 0 {
      next[k] = add(if from < 0 { before } else { row[from] }, row[k])
    }
  }

  next
}

// The same additions as `sweep_row` makes for a strand that starts its row, written out. With just
// one strand in a row, they're quicker without vectors.
inline fn scan_short<T: Plain>(edit sums: [T], add: pure fn(T, T) -> T) {
  spec values = old sums

  require 0 < sums.size <= row_size
  claim are_finished(sums, values, sums.size, add)

  proof fours_join(values, add)
  first = scan_four(edit sums, 0, add, proof_only(values)) else return
  sums[3] = first
  second = scan_four(edit sums, 4, add, proof_only(values)) else return
  sums[7] = add(first, second)
  third = scan_four(edit sums, 8, add, proof_only(values)) else return
  sums[11] = add(sums[7], third)
  fourth = scan_four(edit sums, 12, add, proof_only(values)) else return
  sums[15] = add(sums[7], add(third, fourth))
}

// Finishes the three sums from `at` on, and returns the total of the four values there. It returns
// none if the strand ends before the fourth.
inline fn scan_four<T: Plain>(
  edit sums: [T],
  at: Size,
  add: pure fn(T, T) -> T,
  values: ProofOnly<List<T>>,
) -> T? {
  require at <= sums.size
  proved require at % 4 == 0 and sums.size <= row_size and are_finished(sums, values, at, add)
  claim (result is none) == (sums.size < at + 4)
  claim are_finished(sums, values, min(at + 3, sums.size), add)
  claim if result is some(total) { identical(total, run_sum(values, at, at + 4, add)) }

  proof four_is_cut(values, at, add)
  if sums.size == at { return none }
  first = sums[at]
  if at > 0 { sums[at] = add(sums[at - 1], first) }

  if sums.size == at + 1 { return none }
  pair = add(first, sums[at + 1])
  sums[at + 1] = if at > 0 { add(sums[at - 1], pair) } else { pair }

  if sums.size == at + 2 { return none }
  third = sums[at + 2]
  sums[at + 2] = add(sums[at + 1], third)

  if sums.size == at + 3 { return none }
  add(pair, add(third, sums[at + 3]))
}

// A block's 256 rows make nine levels, if the rows' own roots are counted.
const levels = 9

type Row = Int where it > 0

// The part of the tree that's above the rows, for the strand that's being scanned.
//
// Rows are counted from 1 here, so the highest node that ends with row n is at the level of n's
// trailing zeros. Each level only needs its latest such node, and the finished sum at its end.
data UpperLevels<T: Plain> {
  nodes: [T; levels],
  sums: [T; levels],
  start_row: Row = 1,  // the row in which the strand starts
  last_row: Int = 0,   // the last row that was finished here
}

fn UpperLevels.new(filler: T) -> UpperLevels<T> {
  claim result.last_row == 0

  UpperLevels { nodes: [filler; levels], sums: [filler; levels] }
}

// Returns the finished sum at the end of a row that has no start, given the one before that row
// and the row's root.
fn UpperLevels.finish_row(
  edit self,
  rows_before: Size,
  before: T,
  root: T,
  add: pure fn(T, T) -> T,
  values: ProofOnly<List<T>>,
  start: ProofOnly<Int>,
) -> T {
  spec end = (rows_before + 1) * row_size

  require 0 < rows_before < blocks.size / row_size
  proved require end <= values.size and @can_go_on(before, values, start, rows_before, add)
  proved require 0 <= start < end - row_size
    and identical(root, run_sum(values, end - row_size, end, add))
  claim @last_row == rows_before + 1 and @has_tree(values, start, rows_before + 1, add)
  claim identical(result, run_sum(values, start, end, add))

  // If the row before had a start, then every node that ends there is just the strand so far.
  if @last_row != rows_before {
    @start_row = rows_before
    @nodes[rows_before.trailing_zeros()] = before
    @sums[rows_before.trailing_zeros()] = before
  }

  row = rows_before + 1
  top = row.trailing_zeros()
  var node = root
  for level in 0..top {
    invariant identical(node, node_sum(values, start, row, level, add))

    proof node_grows(self, values, start, row, level, add)
    if row - (1 << level) < @start_row { break }
    node = add(@nodes[level], node)
  }

  proof sum_grows(self, values, start, row, add)
  spec unfinished = self

  earlier = row - (1 << top)
  sum = if earlier < @start_row { node } else { add(@sums[earlier.trailing_zeros()], node) }
  (@nodes[top], @sums[top], @last_row) = (node, sum, row)
  proof tree_grows(unfinished, self, values, start, row, add)
  sum
}
