part of steady

// `sum` is the finished sum of element i.
spec fn is_sum<T: Plain>(
  sum: T,
  values: [T],
  strands: Strands,
  i: Int,
  add: fn(T, T) -> T,
) -> Bool {
  opaque

  0 <= i < values.size and identical(sum, sum_alone(values, strands.start_of(i), i + 1, add))
}

// Where element i's block starts, if the blocks are counted from its strand's root.
spec fn own_block_start(strands: Strands, i: Int) -> Int {
  opaque

  i - (i - strands.start_of(i)) % blocks.size
}

spec fn starts_own_block(strands: Strands, i: Int) -> Bool {
  opaque

  claim if i == 0 or strands.starts.is_marked(i) { result }

  (i - strands.start_of(i)) % blocks.size == 0
}

// `sum` is that of element i's strand so far, within its batch.
spec fn is_batch_sum<T: Plain>(
  sum: T,
  values: [T],
  strands: Strands,
  i: Int,
  add: fn(T, T) -> T,
) -> Bool {
  opaque

  0 <= own_block_start(strands, i) <= i < values.size
    and identical(sum, sum_alone(values, own_block_start(strands, i), i + 1, add))
}

spec fn are_batch_sums<T: Plain>(
  sums: [T],
  values: [T],
  strands: Strands,
  from: Int,
  to: Int,
  add: fn(T, T) -> T,
) -> Bool {
  sums.size == values.size
    and 0 <= from
    and to <= sums.size
    and every i in from..to { is_batch_sum(sums[i], values, strands, i, add) }
}

spec fn are_batches(bounds: [Int], strands: Strands, root: Int, end: Int) -> Bool {
  bounds.size > 0
    and bounds[0] == root
    and bounds[bounds.size - 1] == end
    and 0 <= root <= end <= strands.size()
    and (root == end or strands.starts.is_marked(root))
    and every k in 0..bounds.size - 1 {
      root <= bounds[k] < bounds[k + 1] <= min(bounds[k] + blocks.size, end)
        and starts_own_block(strands, bounds[k])
    }
}

// The last batch couldn't have been longer, so the next one will end over a block after its start.
spec fn are_few(bounds: [Int], strands: Strands, end: Int) -> Bool {
  if bounds.size < 2 { return true }
  (from, to) = (bounds[bounds.size - 2], bounds[bounds.size - 1])
  (bounds.size - 2) * blocks.size <= from + to - 2 * bounds[0]
    and from < to
    and (to == end
      or (from + blocks.size < end
        and every i in to + 1..from + blocks.size + 1 { not strands.starts.is_marked(i) }))
}

// What the tree says of a strand by itself, in terms of the whole array.
proof fn strand_is_summed<T: Plain>(
  sums: [T],
  added: [T],
  values: [T],
  strands: Strands,
  first: Int,
  add: fn(T, T) -> T,
) {
  require 0 <= first, first + sums.size <= values.size, sums.size <= blocks.size
  require starts_own_block(strands, first), tree.are_finished(sums, added, sums.size, add)
  require every i in first + 1..first + sums.size { not strands.starts.is_marked(i) }
  require every i in 0..added.size { identical(added[i], values[first + i]) }

  claim every i in first..first + sums.size {
    is_batch_sum(sums[i - first], values, strands, i, add)
  } by {
    order.is_sum_at_front(values, added, first, i + 1, add)
  }
}

// A batch's sum is finished already, or else takes the finished sum just before that batch.
proof fn takes_carry<T: Plain>(
  carry: T,
  sum: T,
  values: [T],
  strands: Strands,
  first: Int,
  i: Int,
  add: fn(T, T) -> T,
) {
  require 0 <= first <= i < first + blocks.size, starts_own_block(strands, first)
  require is_batch_sum(sum, values, strands, i, add)

  claim if strands.start_of(i) >= first { is_sum(sum, values, strands, i, add) }
  claim if strands.start_of(i) < first and is_sum(carry, values, strands, first - 1, add) {
    is_sum(add(carry, sum), values, strands, i, add)
  }

  if strands.start_of(i) < first {
    order.is_cut_at_own_block(values, strands.start_of(i), first, i + 1, add)
  }
}

// The first `count` totals, once they're combined, are the finished sums at their batches' ends.
proof fn totals_are_finished<T: Plain>(
  totals: [T],
  uncombined: [T],
  bounds: [Size],
  values: [T],
  strands: Strands,
  count: Int,
  add: fn(T, T) -> T,
) {
  require 0 <= count <= totals.size, totals.size == uncombined.size == bounds.size - 1
  require are_batches(bounds, strands, bounds[0], bounds[totals.size])
  require every k in 0..count {
    is_batch_sum(uncombined[k], values, strands, bounds[k + 1] - 1, add)
      and carries.is_combined(totals, uncombined, k, :batches(bounds), strands, add)
  }

  decreases count
  claim every k in 0..count { is_sum(totals[k], values, strands, bounds[k + 1] - 1, add) }

  if count > 0 {
    last = count - 1
    totals_are_finished(totals, uncombined, bounds, values, strands, last, add)
    carry = totals[max(last - 1, 0)]
    takes_carry(carry, uncombined[last], values, strands, bounds[last], bounds[count] - 1, add)
  }
}

proof fn batch_takes_carry<T: Plain>(
  sums: [T],
  uncarried: [T],
  carry: T,
  skipped: Int,
  values: [T],
  strands: Strands,
  first: Int,
  add: fn(T, T) -> T,
) {
  require sums.size == uncarried.size <= blocks.size
  require 0 <= first, 0 <= skipped, starts_own_block(strands, first)
  require strands.starts.is_marked(first) or is_sum(carry, values, strands, first - 1, add)
  require every i in skipped..sums.size {
    is_batch_sum(uncarried[i], values, strands, first + i, add)
  }

  require every i in skipped..sums.size {
    identical(sums[i], carries.with_carry(uncarried[i], carry, strands, first, first + i, add))
  }

  claim every i in first + skipped..first + sums.size {
    is_sum(sums[i - first], values, strands, i, add)
  } by {
    takes_carry(carry, uncarried[i - first], values, strands, first, i, add)
  }
}
