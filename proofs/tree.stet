part of tree

// `run_sum` for the lanes `from..to` of a row, where lane -1 is the finished sum before it.
spec fn row_sum<T: Plain>(
  leaves: [T; row_size],
  before: T,
  from: Int,
  to: Int,
  add: fn(T, T) -> T,
) -> T {
  opaque

  require -1 <= from < to <= row_size
  decreases to - from

  if to - from == 1 {
    return if from < 0 { before } else { leaves[from] }
  }

  middle = to - order.step(to, to - from)
  add(row_sum(leaves, before, from, middle, add), row_sum(leaves, before, middle, to, add))
}

// The lane in which lane k's strand starts, or -1 if that's before the row.
spec fn start_lane(starts: u16, k: Int) -> Int {
  claim -1 <= result <= max(k, -1) and (result < 0 or has_bit(starts, result))
  claim every later in result + 1..k + 1 { not has_bit(starts, later) }

  if k < 0 { -1 } else if has_bit(starts, k) { k } else { start_lane(starts, k - 1) }
}

// Each lane has the sum of as many lanes as its width, or of its strand so far if that's shorter.
spec fn has_widths<T: Plain>(
  row: [T; row_size],
  widths: [Int],
  leaves: [T; row_size],
  starts: u16,
  before: T,
  add: fn(T, T) -> T,
) -> Bool {
  opaque
  widths.size == row_size and every k in 0..row_size {
    widths[k] > 0
      and identical(
        row[k],
        row_sum(leaves, before, max(start_lane(starts, k), k + 1 - widths[k]), k + 1, add),
      )
  }
}

spec fn lane_added_back<T: Plain>(
  row: [T; row_size],
  starts: u16,
  k: Int,
  distance: Int,
  before: T,
  add: fn(T, T) -> T,
) -> T {
  require 0 <= k < row_size, 0 <= distance <= k + 1

  from = k - distance
  if distance > 0 and start_lane(starts, k) <= from {
    add(if from < 0 { before } else { row[from] }, row[k])
  } else {
    row[k]
  }
}

spec fn is_added_back<T: Plain>(
  next: [T; row_size],
  row: [T; row_size],
  starts: u16,
  distances: [u8; row_size],
  before: T,
  add: fn(T, T) -> T,
) -> Bool {
  opaque

  every k in 0..row_size {
    distances[k] <= k + 1
      and identical(next[k], lane_added_back(row, starts, k, distances[k], before, add))
  }
}

proof fn mask_finds_starts(starts: u16, k: Int, from: Int) {
  require -1 <= from < k < row_size
  claim ((u32(starts) | 0x1_0000) & ((u32(2) << k) - (u32(1) << (from + 1))) == 0)
    == (start_lane(starts, k) <= from)
}

// Adding lane k - distance to lane k joins two neighbouring runs, just where the tree would.
spec fn is_level(widths: [Int], distances: [u8; row_size], wider: [Int]) -> Bool {
  widths.size == row_size
    and wider.size == row_size
    and every k in 0..row_size { is_level_at(widths, distances, wider, k) }
}

spec fn is_level_at(widths: [Int], distances: [u8; row_size], wider: [Int], k: Int) -> Bool {
  require widths.size == row_size, wider.size == row_size, 0 <= k < row_size

  distance = Int(distances[k])
  if distance == 0 { return wider[k] == widths[k] }
  distance <= k + 1
    and widths[k] == distance
    and wider[k] == distance + (if distance == k + 1 { 1 } else { widths[k - distance] })
    and order.step(k + 1, distance + 1) == distance
    and order.step(k + 1, wider[k]) == distance
}

proof fn level_widens<T: Plain>(
  next: [T; row_size],
  row: [T; row_size],
  widths: [Int],
  distances: [u8; row_size],
  wider: [Int],
  leaves: [T; row_size],
  starts: u16,
  before: T,
  add: fn(T, T) -> T,
) {
  require is_level(widths, distances, wider), has_widths(row, widths, leaves, starts, before, add)
  require is_added_back(next, row, starts, distances, before, add)
  claim has_widths(next, wider, leaves, starts, before, add)
}

// The lanes' widths after each level. A finished lane reaches back to lane -1.
const leaf_widths: [Int; row_size] = [1, 1, 1, 1, 1, 1, 1, 1, 1, 1, 1, 1, 1, 1, 1, 1]
const after_up_to_2: [Int; row_size] = [1, 2, 1, 2, 1, 2, 1, 2, 1, 2, 1, 2, 1, 2, 1, 2]
const after_up_to_4: [Int; row_size] = [1, 2, 1, 4, 1, 2, 1, 4, 1, 2, 1, 4, 1, 2, 1, 4]
const after_up_to_8: [Int; row_size] = [1, 2, 1, 4, 1, 2, 1, 8, 1, 2, 1, 4, 1, 2, 1, 8]
const after_up_to_16: [Int; row_size] = [1, 2, 1, 4, 1, 2, 1, 8, 1, 2, 1, 4, 1, 2, 1, 16]
const after_down_left_edge: [Int; row_size] = [2, 3, 1, 5, 1, 2, 1, 9, 1, 2, 1, 4, 1, 2, 1, 16]
const after_down_by_4: [Int; row_size] = [2, 3, 1, 5, 1, 2, 1, 9, 1, 2, 1, 13, 1, 2, 1, 16]
const after_down_by_2: [Int; row_size] = [2, 3, 1, 5, 1, 7, 1, 9, 1, 11, 1, 13, 1, 15, 1, 16]
const after_down_by_1: [Int; row_size] = [2, 3, 4, 5, 6, 7, 8, 9, 10, 11, 12, 13, 14, 15, 16, 16]

proof fn levels_are_right() {
  claim is_level(leaf_widths, up_to_2, after_up_to_2)
  claim is_level(after_up_to_2, up_to_4, after_up_to_4)
  claim is_level(after_up_to_4, up_to_8, after_up_to_8)
  claim is_level(after_up_to_8, up_to_16, after_up_to_16)
  claim is_level(after_up_to_16, down_left_edge, after_down_left_edge)
  claim is_level(after_down_left_edge, down_by_4, after_down_by_4)
  claim is_level(after_down_by_4, down_by_2, after_down_by_2)
  claim is_level(after_down_by_2, down_by_1, after_down_by_1)
}

// Each lane but the last is finished, and the last has the row's root.
spec fn is_swept<T: Plain>(
  sums: [T; row_size],
  root: T,
  leaves: [T; row_size],
  starts: u16,
  before: T,
  add: fn(T, T) -> T,
) -> Bool {
  opaque
  (every k in 0..row_size - 1 {
    identical(sums[k], row_sum(leaves, before, start_lane(starts, k), k + 1, add))
  })
    and identical(sums[row_size - 1], root)
    and identical(
      root,
      row_sum(leaves, before, max(start_lane(starts, row_size - 1), 0), row_size, add),
    )
}

proof fn sweeps_up<T: Plain>(
  leaves: [T; row_size],
  twos: [T; row_size],
  fours: [T; row_size],
  eights: [T; row_size],
  nodes: [T; row_size],
  starts: u16,
  before: T,
  add: fn(T, T) -> T,
) {
  require is_added_back(twos, leaves, starts, up_to_2, before, add)
  require is_added_back(fours, twos, starts, up_to_4, before, add)
  require is_added_back(eights, fours, starts, up_to_8, before, add)
  require is_added_back(nodes, eights, starts, up_to_16, before, add)
  claim has_widths(nodes, after_up_to_16, leaves, starts, before, add)

  levels_are_right()

  prove has_widths(leaves, leaf_widths, leaves, starts, before, add)
  level_widens(twos, leaves, leaf_widths, up_to_2, after_up_to_2, leaves, starts, before, add)
  level_widens(fours, twos, after_up_to_2, up_to_4, after_up_to_4, leaves, starts, before, add)
  level_widens(eights, fours, after_up_to_4, up_to_8, after_up_to_8, leaves, starts, before, add)
  level_widens(nodes, eights, after_up_to_8, up_to_16, after_up_to_16, leaves, starts, before, add)
}

proof fn sweeps_down<T: Plain>(
  leaves: [T; row_size],
  nodes: [T; row_size],
  edge: [T; row_size],
  fourths: [T; row_size],
  seconds: [T; row_size],
  sums: [T; row_size],
  starts: u16,
  before: T,
  add: fn(T, T) -> T,
) {
  require has_widths(nodes, after_up_to_16, leaves, starts, before, add)
  require is_added_back(edge, nodes, starts, down_left_edge, before, add)
  require is_added_back(fourths, edge, starts, down_by_4, before, add)
  require is_added_back(seconds, fourths, starts, down_by_2, before, add)
  require is_added_back(sums, seconds, starts, down_by_1, before, add)
  claim is_swept(sums, nodes[row_size - 1], leaves, starts, before, add)

  level_widens(
    edge, nodes, after_up_to_16, down_left_edge, after_down_left_edge, leaves, starts, before, add,
  )
  level_widens(
    fourths, edge, after_down_left_edge, down_by_4, after_down_by_4, leaves, starts, before, add,
  )
  level_widens(
    seconds, fourths, after_down_by_4, down_by_2, after_down_by_2, leaves, starts, before, add,
  )
  level_widens(
    sums, seconds, after_down_by_2, down_by_1, after_down_by_1, leaves, starts, before, add,
  )
}

// `row_starts` has the starts of the first `count` lanes of a row.
spec fn are_row_starts(row_starts: u16, starts: [u64], number: Int, count: Int) -> Bool {
  every k in 0..count {
    has_bit(row_starts, k) == (number * row_size + k == 0 or bit_at(starts, number * row_size + k))
  }
}

// What `sweep_rows` carries from one row to the next.
spec fn is_carried<T: Plain>(
  before: T,
  upper: UpperLevels<T>,
  values: [T],
  starts: [u64],
  rows: Int,
  add: fn(T, T) -> T,
) -> Bool {
  upper.last_row <= rows
    and (rows <= 0
      or upper.can_go_on(before, values, last_one(starts, rows * row_size - 1), rows, add))
}

// A row's lanes group as they would anywhere else in the block.
proof fn lanes_are_a_run<T: Plain>(
  leaves: [T; row_size],
  before: T,
  values: [T],
  number: Size,
  from: Int,
  to: Int,
  add: fn(T, T) -> T,
) {
  spec first = number * row_size

  require 0 <= from < to <= row_size, first + to <= values.size <= blocks.size
  require every k in 0..to { identical(leaves[k], values[first + k]) }
  decreases to - from

  claim identical(
    row_sum(leaves, before, from, to, add),
    run_sum(values, first + from, first + to, add),
  )

  if to - from > 1 {
    order.is_cut_in_block(values, first + from, first + to, add)
    lanes_are_a_run(leaves, before, values, number, from, to - order.step(to, to - from), add)
    lanes_are_a_run(leaves, before, values, number, to - order.step(to, to - from), to, add)
  }
}

// And so do those that go on with a strand from an earlier row.
proof fn lanes_go_on<T: Plain>(
  leaves: [T; row_size],
  before: T,
  values: [T],
  number: Size,
  start: Int,
  to: Int,
  add: fn(T, T) -> T,
) {
  spec first = number * row_size

  require 0 <= start < first, 0 <= to < row_size, first + to <= values.size <= blocks.size
  require every k in 0..to { identical(leaves[k], values[first + k]) }
  require identical(before, run_sum(values, start, first, add))
  decreases to

  claim identical(row_sum(leaves, before, -1, to, add), run_sum(values, start, first + to, add))

  if to > 0 {
    order.is_cut_in_block(values, start, first + to, add)
    lanes_go_on(leaves, before, values, number, start, to - order.step(to, to + 1), add)
    lanes_are_a_run(leaves, before, values, number, to - order.step(to, to + 1), to, add)
  }
}

proof fn lane_finds_start(row_starts: u16, starts: [u64], number: Size, k: Int) {
  spec first = number * row_size

  require 0 <= k < row_size, are_row_starts(row_starts, starts, number, k + 1)
  decreases k

  claim if start_lane(row_starts, k) < 0 {
    number > 0 and last_one(starts, first + k) == last_one(starts, first - 1)
  } else {
    last_one(starts, first + k) == first + start_lane(row_starts, k)
  }

  if k > 0 { lane_finds_start(row_starts, starts, number, k - 1) }
}

// What the first `count` lanes of a swept row mean for the block.
proof fn row_is_summed<T: Plain>(
  swept: [T; row_size],
  root: T,
  leaves: [T; row_size],
  row_starts: u16,
  before: T,
  upper: UpperLevels<T>,
  values: [T],
  starts: [u64],
  number: Size,
  count: Int,
  add: fn(T, T) -> T,
) {
  spec first = number * row_size
  spec end = first + row_size

  require 0 < count <= row_size, first + count <= values.size <= blocks.size
  require every k in 0..count { identical(leaves[k], values[first + k]) }
  require are_row_starts(row_starts, starts, number, count)
  require is_carried(before, upper, values, starts, number, add)
  require is_swept(swept, root, leaves, row_starts, before, add)

  claim every i in first..first + min(count, row_size - 1) {
    identical(swept[i - first], run_sum(values, last_one(starts, i), i + 1, add))
  } by {
    lane_finds_start(row_starts, starts, number, i - first)
    if start_lane(row_starts, i - first) < 0 {
      lanes_go_on(leaves, before, values, number, last_one(starts, first - 1), i - first + 1, add)
    } else {
      lanes_are_a_run(
        leaves,
        before,
        values,
        number,
        start_lane(row_starts, i - first),
        i - first + 1,
        add,
      )
    }
  }

  claim if count == row_size and row_starts != 0 {
    last_one(starts, end - 1) >= first
      and identical(root, run_sum(values, last_one(starts, end - 1), end, add))
      and identical(swept[row_size - 1], root)
  }

  claim if count == row_size and row_starts == 0 {
    number > 0
      and last_one(starts, end - 1) == last_one(starts, first - 1)
      and identical(root, run_sum(values, first, end, add))
  }

  if count == row_size {
    lanes_are_a_run(
      leaves,
      before,
      values,
      number,
      max(start_lane(row_starts, row_size - 1), 0),
      row_size,
      add,
    )
  }
}

// If the strand reaches `to`, then the tree cuts `from..to` at `middle`.
spec fn is_cut<T: Plain>(values: [T], from: Int, middle: Int, to: Int, add: fn(T, T) -> T) -> Bool {
  require 0 <= from < middle < to

  to > values.size
    or identical(
      run_sum(values, from, to, add),
      add(run_sum(values, from, middle, add), run_sum(values, middle, to, add)),
    )
}

proof fn cuts<T: Plain>(values: [T], from: Int, middle: Int, to: Int, add: fn(T, T) -> T) {
  require 0 <= from < middle < to <= row_size, middle == to - order.step(to, to - from)
  claim is_cut(values, from, middle, to, add)

  if to <= values.size { order.is_cut_in_block(values, from, to, add) }
}

proof fn four_is_cut<T: Plain>(values: [T], at: Int, add: fn(T, T) -> T) {
  require 0 <= at, at % 4 == 0, at <= values.size <= row_size

  claim every i in 0..values.size { identical(run_sum(values, i, i + 1, add), values[i]) } by {
    order.is_one_element(values, i, add)
  }

  claim if at > 0 {
    is_cut(values, 0, at, at + 1, add) and is_cut(values, 0, at, at + 2, add)
  }

  claim is_cut(values, 0, at + 2, at + 3, add) and is_cut(values, at, at + 2, at + 4, add)
  claim is_cut(values, at, at + 1, at + 2, add) and is_cut(values, at + 2, at + 3, at + 4, add)

  if at < row_size {
    if at > 0 {
      cuts(values, 0, at, at + 1, add)
      cuts(values, 0, at, at + 2, add)
    }

    cuts(values, 0, at + 2, at + 3, add)
    cuts(values, at, at + 2, at + 4, add)
    cuts(values, at, at + 1, at + 2, add)
    cuts(values, at + 2, at + 3, at + 4, add)
  }
}

proof fn fours_join<T: Plain>(values: [T], add: fn(T, T) -> T) {
  claim is_cut(values, 0, 4, 8, add) and is_cut(values, 0, 8, 12, add)
  claim is_cut(values, 8, 12, 16, add) and is_cut(values, 0, 8, 16, add)
}

// The node at this level that ends with this row, for a strand that begins at element `start`.
spec fn node_sum<T: Plain>(values: [T], start: Int, row: Int, level: Int, add: fn(T, T) -> T) -> T {
  require 0 <= start < row * row_size <= values.size, 0 <= level

  run_sum(values, max(start, (row - (1 << level)) * row_size), row * row_size, add)
}

// Whether no later row, up to the last, has ended a node that's as high as this row's.
spec fn is_latest(row: Int, last: Int) -> Bool {
  opaque

  claim if result { 0 < row <= last <= 256 }

  0 < row <= last <= 256 and last - row < 1 << row.trailing_zeros()
}

spec fn UpperLevels.has_row(self, values: [T], start: Int, row: Int, add: fn(T, T) -> T) -> Bool {
  0 <= start < row * row_size <= values.size <= blocks.size
    and row.trailing_zeros() < levels
    and identical(
      @nodes[row.trailing_zeros()],
      node_sum(values, start, row, row.trailing_zeros(), add),
    )
    and identical(@sums[row.trailing_zeros()], run_sum(values, start, row * row_size, add))
}

// The levels have all that's still needed of the strand that begins at `start`.
spec fn UpperLevels.has_tree(self, values: [T], start: Int, rows: Int, add: fn(T, T) -> T) -> Bool {
  opaque

  @start_row == start / row_size + 1 and every row in @start_row..rows + 1 {
    if is_latest(row, rows) { @has_row(values, start, row, add) }
  }
}

// `before` is the strand so far, and either it began in the last row or the levels have its tree.
spec fn UpperLevels.can_go_on(
  self,
  before: T,
  values: [T],
  start: Int,
  rows: Int,
  add: fn(T, T) -> T,
) -> Bool {
  0 <= start < rows * row_size <= values.size <= blocks.size
    and identical(before, run_sum(values, start, rows * row_size, add))
    and if @last_row == rows {
      @has_tree(values, start, rows, add)
    } else {
      start >= (rows - 1) * row_size
    }
}

// Going up from a row, each left child is the latest of its level, and is where the tree cuts.
proof fn left_child(row: Int, level: Int, start: Int) {
  spec left = row - (1 << level)

  require 1 < row <= 256, 0 <= level < row.trailing_zeros(), 0 <= start

  claim level < 8 and left > 0 and left.trailing_zeros() == level and is_latest(left, row - 1)
  claim row - (1 << (level + 1)) == left - (1 << level) and row - (1 << row.trailing_zeros()) < left
  claim if start < left * row_size {
    order.step(row * row_size, row * row_size - max(start, (left - (1 << level)) * row_size))
      == (1 << level) * row_size
  }

  prove level < 8
}

proof fn node_grows<T: Plain>(
  upper: UpperLevels<T>,
  values: [T],
  start: Int,
  row: Int,
  level: Int,
  add: fn(T, T) -> T,
) {
  spec left = row - (1 << level)
  spec node = node_sum(values, start, row, level, add)

  require 0 <= start < (row - 1) * row_size, row * row_size <= values.size <= blocks.size
  require 0 <= level < row.trailing_zeros(), upper.has_tree(values, start, row - 1, add)

  claim level < levels
  claim if left < upper.start_row {
    identical(node, node_sum(values, start, row, row.trailing_zeros(), add))
  } else {
    identical(add(upper.nodes[level], node), node_sum(values, start, row, level + 1, add))
  }

  left_child(row, level, start)
  unfold upper.has_tree(values, start, row - 1, add)
  if left >= upper.start_row {
    prove upper.has_row(values, start, left, add)
    order.is_cut_in_block(values, max(start, (left - (1 << level)) * row_size), row * row_size, add)
  }
}

// Going down to a row, the sum before its node is the latest of its level, and is where the tree
// cuts.
proof fn sum_before(row: Int, start: Int) {
  spec top = row.trailing_zeros()
  spec earlier = row - (1 << top)

  require 1 < row <= 256, 0 <= start

  claim top < levels and 0 <= earlier < row and is_latest(row, row)
  claim if start < earlier * row_size {
    is_latest(earlier, row - 1)
      and order.step(row * row_size, row * row_size - start) == (1 << top) * row_size
  }
}

proof fn sum_grows<T: Plain>(
  upper: UpperLevels<T>,
  values: [T],
  start: Int,
  row: Int,
  add: fn(T, T) -> T,
) {
  spec earlier = row - (1 << row.trailing_zeros())
  spec node = node_sum(values, start, row, row.trailing_zeros(), add)

  require 0 <= start < (row - 1) * row_size, row * row_size <= values.size <= blocks.size
  require upper.has_tree(values, start, row - 1, add)

  claim earlier < upper.start_row or earlier.trailing_zeros() < levels
  claim identical(
    if earlier < upper.start_row { node } else { add(upper.sums[earlier.trailing_zeros()], node) },
    run_sum(values, start, row * row_size, add),
  )

  sum_before(row, start)
  unfold upper.has_tree(values, start, row - 1, add)
  if earlier >= upper.start_row { order.is_cut_in_block(values, start, row * row_size, add) }
}

// A row only takes the place of one that's no longer needed.
proof fn latest_stay(other: Int, row: Int) {
  require 0 < other < row <= 256, is_latest(other, row)
  claim is_latest(other, row - 1) and other.trailing_zeros() != row.trailing_zeros()
}

proof fn tree_grows<T: Plain>(
  earlier: UpperLevels<T>,
  upper: UpperLevels<T>,
  values: [T],
  start: Int,
  row: Int,
  add: fn(T, T) -> T,
) {
  require 1 < row <= 256,
    earlier.has_tree(values, start, row - 1, add),
    upper.has_row(values, start, row, add)
  require upper.start_row == earlier.start_row
  require every level in 0..levels {
    if level != row.trailing_zeros() {
      identical(upper.nodes[level], earlier.nodes[level])
        and identical(upper.sums[level], earlier.sums[level])
    }
  }

  claim upper.has_tree(values, start, row, add)

  unfold earlier.has_tree(values, start, row - 1, add)
  prove every other in upper.start_row..row {
    if is_latest(other, row) { upper.has_row(values, start, other, add) }
  } by {
    latest_stay(other, row)
  }
}
