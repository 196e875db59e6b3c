part of tree

// `run_sum` for the lanes `from..to` of a row, where lane -1 is the finished sum before it.
spec fn row_sum<T: Plain>(
  leaves: [T; row_size],
  before: T,
  from: Int,
  to: Int,
  add: fn(T, T) -> T,
) -> T {
  opaque

  require -1 <= from < to <= row_size
  decreases to - from

  if to - from == 1 {
    return if from < 0 { before } else { leaves[from] }
  }

  middle = to - order.step(to, to - from)
  add(row_sum(leaves, before, from, middle, add), row_sum(leaves, before, middle, to, add))
}

// The lane in which lane k's strand starts, or -1 if that's before the row.
spec fn start_lane(starts: u16, k: Int) -> Int {
  claim -1 <= result <= max(k, -1) and (result < 0 or has_bit(starts, result))
  claim every later in result + 1..k + 1 { not has_bit(starts, later) }

  if k < 0 { -1 } else if has_bit(starts, k) { k } else { start_lane(starts, k - 1) }
}

// Each lane has the sum of as many lanes as its width, or of its strand so far if that's shorter.
spec fn has_widths<T: Plain>(
  row: [T; row_size],
  widths: [Int],
  leaves: [T; row_size],
  starts: u16,
  before: T,
  add: fn(T, T) -> T,
) -> Bool {
  opaque
  widths.size == row_size and every k in 0..row_size {
    widths[k] > 0
      and identical(
        row[k],
        row_sum(leaves, before, max(start_lane(starts, k), k + 1 - widths[k]), k + 1, add),
      )
  }
}

spec fn lane_added_back<T: Plain>(
  row: [T; row_size],
  starts: u16,
  k: Int,
  distance: Int,
  before: T,
  add: fn(T, T) -> T,
) -> T {
  require 0 <= k < row_size, 0 <= distance <= k + 1

  from = k - distance
  if distance > 0 and start_lane(starts, k) <= from {
    add(if from < 0 { before } else { row[from] }, row[k])
  } else {
    row[k]
  }
}

spec fn is_added_back<T: Plain>(
  next: [T; row_size],
  row: [T; row_size],
  starts: u16,
  distances: [u8; row_size],
  before: T,
  add: fn(T, T) -> T,
) -> Bool {
  opaque

  every k in 0..row_size {
    distances[k] <= k + 1
      and identical(next[k], lane_added_back(row, starts, k, distances[k], before, add))
  }
}

proof fn mask_finds_starts(starts: u16, k: Int, from: Int) {
  require -1 <= from < k < row_size
  claim ((u32(starts) | 0x1_0000) & ((u32(2) << k) - (u32(1) << (from + 1))) == 0)
    == (start_lane(starts, k) <= from)

  prove ((u32(starts) | 0x1_0000) & ((u32(2) << k) - (u32(1) << (from + 1))) == 0)
    == every j in 0..16 {
      if from < j <= k { not has_bit(starts, j) }
    } by bits
}

// Adding lane k - distance to lane k joins two neighbouring runs, just where the tree would.
spec fn is_level(widths: [Int], distances: [u8; row_size], wider: [Int]) -> Bool {
  widths.size == row_size
    and wider.size == row_size
    and every k in 0..row_size { is_level_at(widths, distances, wider, k) }
}

spec fn is_level_at(widths: [Int], distances: [u8; row_size], wider: [Int], k: Int) -> Bool {
  require widths.size == row_size, wider.size == row_size, 0 <= k < row_size

  distance = Int(distances[k])
  if distance == 0 { return wider[k] == widths[k] }
  distance <= k + 1
    and widths[k] == distance
    and wider[k] == distance + (if distance == k + 1 { 1 } else { widths[k - distance] })
    and order.step(k + 1, distance + 1) == distance
    and order.step(k + 1, wider[k]) == distance
}

proof fn level_widens<T: Plain>(
  next: [T; row_size],
  row: [T; row_size],
  widths: [Int],
  distances: [u8; row_size],
  wider: [Int],
  leaves: [T; row_size],
  starts: u16,
  before: T,
  add: fn(T, T) -> T,
) {
  require is_level(widths, distances, wider), has_widths(row, widths, leaves, starts, before, add)
  require is_added_back(next, row, starts, distances, before, add)
  claim has_widths(next, wider, leaves, starts, before, add)

  unfold has_widths(row, widths, leaves, starts, before, add)
  unfold is_added_back(next, row, starts, distances, before, add)
  unfold has_widths(next, wider, leaves, starts, before, add)
  prove every k in 0..row_size {
    wider[k] > 0
      and identical(
        next[k],
        row_sum(leaves, before, max(start_lane(starts, k), k + 1 - wider[k]), k + 1, add),
      )
  } by {
    prove is_level_at(widths, distances, wider, k)
    from = k - distances[k]
    first = max(start_lane(starts, k), k + 1 - wider[k])
    if from < k and start_lane(starts, k) <= from {
      prove wider[k] > distances[k]
      prove start_lane(starts, from) == start_lane(starts, k)
      order.steps_grow(k + 1, distances[k] + 1, k + 1 - first)
      order.steps_grow(k + 1, k + 1 - first, wider[k])
      unfold row_sum(leaves, before, first, k + 1, add)
      unfold row_sum(leaves, before, -1, 0, add)
      prove identical(row[k], row_sum(leaves, before, from + 1, k + 1, add))
      prove identical(
        if from < 0 { before } else { row[from] },
        row_sum(leaves, before, first, from + 1, add),
      )
    }
  }
}

// The lanes' widths after each level. A finished lane reaches back to lane -1.
const leaf_widths: [Int; row_size] = [1, 1, 1, 1, 1, 1, 1, 1, 1, 1, 1, 1, 1, 1, 1, 1]
const after_up_to_2: [Int; row_size] = [1, 2, 1, 2, 1, 2, 1, 2, 1, 2, 1, 2, 1, 2, 1, 2]
const after_up_to_4: [Int; row_size] = [1, 2, 1, 4, 1, 2, 1, 4, 1, 2, 1, 4, 1, 2, 1, 4]
const after_up_to_8: [Int; row_size] = [1, 2, 1, 4, 1, 2, 1, 8, 1, 2, 1, 4, 1, 2, 1, 8]
const after_up_to_16: [Int; row_size] = [1, 2, 1, 4, 1, 2, 1, 8, 1, 2, 1, 4, 1, 2, 1, 16]
const after_down_left_edge: [Int; row_size] = [2, 3, 1, 5, 1, 2, 1, 9, 1, 2, 1, 4, 1, 2, 1, 16]
const after_down_by_4: [Int; row_size] = [2, 3, 1, 5, 1, 2, 1, 9, 1, 2, 1, 13, 1, 2, 1, 16]
const after_down_by_2: [Int; row_size] = [2, 3, 1, 5, 1, 7, 1, 9, 1, 11, 1, 13, 1, 15, 1, 16]
const after_down_by_1: [Int; row_size] = [2, 3, 4, 5, 6, 7, 8, 9, 10, 11, 12, 13, 14, 15, 16, 16]

proof fn levels_are_right() {
  claim is_level(leaf_widths, up_to_2, after_up_to_2)
  claim is_level(after_up_to_2, up_to_4, after_up_to_4)
  claim is_level(after_up_to_4, up_to_8, after_up_to_8)
  claim is_level(after_up_to_8, up_to_16, after_up_to_16)
  claim is_level(after_up_to_16, down_left_edge, after_down_left_edge)
  claim is_level(after_down_left_edge, down_by_4, after_down_by_4)
  claim is_level(after_down_by_4, down_by_2, after_down_by_2)
  claim is_level(after_down_by_2, down_by_1, after_down_by_1)
}

// Each lane but the last is finished, and the last has the row's root.
spec fn is_swept<T: Plain>(
  sums: [T; row_size],
  root: T,
  leaves: [T; row_size],
  starts: u16,
  before: T,
  add: fn(T, T) -> T,
) -> Bool {
  opaque
  (every k in 0..row_size - 1 {
    identical(sums[k], row_sum(leaves, before, start_lane(starts, k), k + 1, add))
  })
    and identical(sums[row_size - 1], root)
    and identical(
      root,
      row_sum(leaves, before, max(start_lane(starts, row_size - 1), 0), row_size, add),
    )
}

proof fn sweeps_up<T: Plain>(
  leaves: [T; row_size],
  twos: [T; row_size],
  fours: [T; row_size],
  eights: [T; row_size],
  nodes: [T; row_size],
  starts: u16,
  before: T,
  add: fn(T, T) -> T,
) {
  require is_added_back(twos, leaves, starts, up_to_2, before, add)
  require is_added_back(fours, twos, starts, up_to_4, before, add)
  require is_added_back(eights, fours, starts, up_to_8, before, add)
  require is_added_back(nodes, eights, starts, up_to_16, before, add)
  claim has_widths(nodes, after_up_to_16, leaves, starts, before, add)

  levels_are_right()
  prove every k in 0..row_size {
    leaf_widths[k] == 1 and identical(leaves[k], row_sum(leaves, before, k, k + 1, add))
  } by {
    unfold row_sum(leaves, before, k, k + 1, add)
  }

  unfold has_widths(leaves, leaf_widths, leaves, starts, before, add)
  prove has_widths(leaves, leaf_widths, leaves, starts, before, add)
  level_widens(twos, leaves, leaf_widths, up_to_2, after_up_to_2, leaves, starts, before, add)
  level_widens(fours, twos, after_up_to_2, up_to_4, after_up_to_4, leaves, starts, before, add)
  level_widens(eights, fours, after_up_to_4, up_to_8, after_up_to_8, leaves, starts, before, add)
  level_widens(nodes, eights, after_up_to_8, up_to_16, after_up_to_16, leaves, starts, before, add)
}

proof fn sweeps_down<T: Plain>(
  leaves: [T; row_size],
  nodes: [T; row_size],
  edge: [T; row_size],
  fourths: [T; row_size],
  seconds: [T; row_size],
  sums: [T; row_size],
  starts: u16,
  before: T,
  add: fn(T, T) -> T,
) {
  require has_widths(nodes, after_up_to_16, leaves, starts, before, add)
  require is_added_back(edge, nodes, starts, down_left_edge, before, add)
  require is_added_back(fourths, edge, starts, down_by_4, before, add)
  require is_added_back(seconds, fourths, starts, down_by_2, before, add)
  require is_added_back(sums, seconds, starts, down_by_1, before, add)
  claim is_swept(sums, nodes[row_size - 1], leaves, starts, before, add)

  levels_are_right()
  level_widens(
    edge, nodes, after_up_to_16, down_left_edge, after_down_left_edge, leaves, starts, before, add,
  )
  level_widens(
    fourths, edge, after_down_left_edge, down_by_4, after_down_by_4, leaves, starts, before, add,
  )
  level_widens(
    seconds, fourths, after_down_by_4, down_by_2, after_down_by_2, leaves, starts, before, add,
  )
  level_widens(
    sums, seconds, after_down_by_2, down_by_1, after_down_by_1, leaves, starts, before, add,
  )
  unfold has_widths(nodes, after_up_to_16, leaves, starts, before, add)
  unfold has_widths(sums, after_down_by_1, leaves, starts, before, add)
  unfold is_swept(sums, nodes[row_size - 1], leaves, starts, before, add)
  prove every k in 0..row_size - 1 { after_down_by_1[k] == k + 2 }
}
