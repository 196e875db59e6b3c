part of compaction

// `value` is the chosen element that has j others before it. `values` begins at element `first`.
spec fn is_chosen_at<T: Exact>(value: T, values: [T], chosen: Marks, first: Int, j: Int) -> Bool {
  opaque
  0 <= j < chosen.indexes().size
    and 0 <= chosen.indexes()[j] - first < values.size
    and identical(value, values[chosen.indexes()[j] - first])
}

// `kept[from..to]` is as it should be in the output.
spec fn are_moved<T: Exact>(
  kept: [T],
  values: [T],
  chosen: Marks,
  first: Int,
  from: Int,
  to: Int,
) -> Bool {
  0 <= from
    and to <= kept.size
    and every j in from..to { is_chosen_at(kept[j], values, chosen, first, j) }
}

spec fn are_same<T: Exact>(a: [T], b: [T], from: Int, to: Int) -> Bool {
  0 <= from and to <= a.size and to <= b.size and every i in from..to { identical(a[i], b[i]) }
}

// A round of `compact_in_place` takes the array from `before` to `after`, by copying the blocks in
// `from..to` out of `source`.
proof fn round_is_copied<T: Exact>(
  original: [T],
  before: [T],
  after: [T],
  source: [T],
  chosen: Marks,
  bounds: [Int],
  from: Size,
  to: Size,
) {
  spec first = from * blocks.size

  require chosen.has_block_bounds(bounds), from < to < bounds.size
  require original.size == chosen.size,
    before.size == chosen.size,
    after.size == chosen.size,
    first + source.size <= chosen.size
  require are_moved(before, original, chosen, 0, 0, bounds[from])
  require are_same(before, original, first, chosen.size)
  require identical(source, before[first..first + source.size])
  require are_same(after, before, 0, bounds[from])
  require are_moved(after, source, chosen, first, bounds[from], bounds[to])

  claim are_moved(after, original, chosen, 0, 0, bounds[to])
}

// If every element before `end` is chosen, each is in its place already.
proof fn nothing_is_dropped<T: Exact>(original: [T], values: [T], chosen: Marks, end: Int) {
  require original.size == chosen.size, values.size == chosen.size
  require blocks.size <= end, chosen.count_before(end) == end
  require are_same(values, original, end - blocks.size, values.size)
  claim are_moved(values, original, chosen, 0, end - blocks.size, end)

  chosen.all_are_marked(end)
}

proof fn all_are_moved<T: Exact>(kept: [T], values: [T], chosen: Marks) {
  require values.size == chosen.size, are_moved(kept, values, chosen, 0, 0, chosen.indexes().size)
  claim identical(kept[..chosen.indexes().size], chosen_values(values, chosen))
  claim if kept.size == chosen.indexes().size { identical(kept, chosen_values(values, chosen)) }
}

// Each chosen element before `end` is at its place in `kept`, given a block's words.
spec fn are_copied<T: Exact>(kept: [T], values: [T], chosen: [u64], end: Int) -> Bool {
  every i in 0..min(end, values.size) {
    if bit_at(chosen, i) {
      ones_before(chosen, i) < min(kept.size, ones_before(chosen, end))
        and identical(kept[ones_before(chosen, i)], values[i])
    }
  }
}

proof fn row_is_copied<T: Exact>(
  before: [T],
  kept: [T],
  values: [T],
  chosen: [u64],
  number: Int,
  row: Int,
  row_chosen: u16,
) {
  spec first = number * 64 + row * 16
  spec next = ones_before(chosen, first)

  require 0 <= number < chosen.size,
    0 <= row < 4,
    row_chosen == u16.wrap(chosen[number] >> (row * 16))
  require before.size == kept.size, next + 16 <= kept.size, first + 16 <= values.size
  require are_copied(before, values, chosen, first)
  require every i in 0..next { identical(kept[i], before[i]) }
  require every k in 0..16 {
    if has_bit(row_chosen, k) {
      0 <= ones_below(row_chosen, k) < 16
        and identical(kept[next + ones_below(row_chosen, k)], values[first + k])
    }
  }

  claim are_copied(kept, values, chosen, first + 16)
  claim ones_before(chosen, first + 16) == next + row_chosen.count_ones() <= next + 16

  prove every k in 0..16 { has_bit(row_chosen, k) == bit_at(chosen, first + k) }
  prove every k in 0..17 {
    ones_before(chosen, first + k) == next + ones_below(row_chosen, k)
  } by {
    if k > 0 { packed.ones_below_next(row_chosen, k - 1) }
  }

  packed.ones_grow(chosen, first, first + 16)
}
