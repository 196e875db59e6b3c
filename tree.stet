// The scan of one block, by a sweep up a binary tree and a sweep back down.
//
// Each level of the tree has one node for each pair in the level below. A node holds the sum of its
// leaves from the last start among them, and whether there is such a start. A start is honoured by
// choosing a value, never by multiplying by 0 or adding 0, which would let a NaN or an infinity
// through from the strand before, and would turn -0.0 into 0.0.

// Replaces each value by the sum of its strand up to there, as far back as `values` goes.
// What's added to what depends only on `starts`.
internal fn scan<T: Plain>(edit values: [T], starts: [Bool], add: pure fn(T, T) -> T) {
  require starts.size == values.size

  if values.size < 2 { return }
  var upper_sums = List.filled(values.size, values[0])
  var upper_starts = List.filled(values.size, false)
  sweep(edit values, starts, edit upper_sums, edit upper_starts, add)
}

// Scans one level. The levels above it go in `upper_sums` and `upper_starts`, one after another.
fn sweep<T: Plain>(
  edit sums: [T],
  starts: [Bool],
  edit upper_sums: [T],
  edit upper_starts: [Bool],
  add: pure fn(T, T) -> T,
) {
  require starts.size == sums.size, upper_sums.size >= sums.size, upper_starts.size >= sums.size
  decreases sums.size

  pairs = sums.size / 2
  if pairs == 0 { return }
  sweep_up(sums, starts, edit upper_sums[..pairs], edit upper_starts[..pairs], add)
  sweep(
    edit upper_sums[..pairs],
    upper_starts[..pairs],
    edit upper_sums[pairs..],
    edit upper_starts[pairs..],
    add,
  )

  sweep_down(edit sums, starts, upper_sums[..pairs], add)
}

// Makes a parent for each pair of nodes. An odd one at the end has none.
simd fn sweep_up<T: Plain>(
  sums: [T],
  starts: [Bool],
  edit parent_sums: [T],
  edit parent_starts: [Bool],
  add: pure fn(T, T) -> T,
) {
  require starts.size == sums.size, parent_sums.size == sums.size / 2
  require parent_starts.size == parent_sums.size

  for pair in 0..parent_sums.size {
    (left, right) = (sums[2 * pair], sums[2 * pair + 1])
    parent_sums[pair] = if starts[2 * pair + 1] { right } else { add(left, right) }
    parent_starts[pair] = starts[2 * pair] | starts[2 * pair + 1]
  }
}

// Finishes a level whose parents are finished. A right child ends where its parent does, and a left
// child carries on from the parent before.
simd fn sweep_down<T: Plain>(
  edit sums: [T],
  starts: [Bool],
  parent_sums: [T],
  add: pure fn(T, T) -> T,
) {
  require starts.size == sums.size, parent_sums.size == sums.size / 2, parent_sums.size > 0

  sums[1] = parent_sums[0]
  for pair in 1..parent_sums.size {
    (before, left) = (parent_sums[pair - 1], sums[2 * pair])
    sums[2 * pair] = if starts[2 * pair] { left } else { add(before, left) }
    sums[2 * pair + 1] = parent_sums[pair]
  }

  last = sums.size - 1
  if last % 2 == 0 and not starts[last] {
    sums[last] = add(parent_sums[parent_sums.size - 1], sums[last])
  }
}
