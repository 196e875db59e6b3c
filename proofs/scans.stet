part of scans

// `sum` is the finished sum of element i.
spec fn is_sum<T: Plain>(
  sum: T,
  values: [T],
  strands: Strands,
  i: Int,
  add: fn(T, T) -> T,
) -> Bool {
  opaque

  0 <= i < values.size and identical(sum, run_sum(values, strands.start_of(i), i + 1, add))
}

// `sum` is that of element i's strand so far, within its block.
internal spec fn is_block_sum<T: Plain>(
  sum: T,
  values: [T],
  strands: Strands,
  i: Int,
  add: fn(T, T) -> T,
) -> Bool {
  opaque

  0 <= i < values.size
    and identical(
      sum,
      run_sum(values, max(strands.start_of(i), i / blocks.size * blocks.size), i + 1, add),
    )
}

internal spec fn are_block_sums<T: Plain>(
  sums: [T],
  values: [T],
  strands: Strands,
  from: Int,
  to: Int,
  add: fn(T, T) -> T,
) -> Bool {
  sums.size == values.size
    and 0 <= from
    and to <= sums.size
    and every i in from..to { is_block_sum(sums[i], values, strands, i, add) }
}

spec fn last_in(block: Int, strands: Strands) -> Int {
  min((block + 1) * blocks.size, strands.size()) - 1
}

proof fn block_finds_start(strands: Strands, block: Size, i: Int) {
  spec first = block * blocks.size

  require block < blocks.count(strands.size()), 0 <= i < blocks.size

  claim first + last_one(strands.starts.block_words(block), i)
    == max(strands.start_of(first + i), first)
}

// What the tree says of a block by itself, in terms of the whole array.
internal proof fn block_is_summed<T: Plain>(
  sums: [T],
  added: [T],
  values: [T],
  strands: Strands,
  block: Size,
  add: fn(T, T) -> T,
) {
  spec first = block * blocks.size

  require values.size == strands.size(), block < blocks.count(values.size)
  require added.size == min(blocks.size, values.size - first)
  require every i in 0..added.size { identical(added[i], values[first + i]) }
  require tree.are_summed(sums, added, strands.starts.block_words(block), added.size, add)

  claim every i in first..first + sums.size {
    is_block_sum(sums[i - first], values, strands, i, add)
  } by {
    block_finds_start(strands, block, i - first)
    order.only_the_run_counts(
      added,
      values,
      last_one(strands.starts.block_words(block), i - first),
      i - first + 1,
      first,
      add,
    )
  }
}

// A block's sum is finished already, or else takes the finished sum just before that block.
proof fn takes_carry<T: Plain>(
  carry: T,
  sum: T,
  values: [T],
  strands: Strands,
  i: Int,
  add: fn(T, T) -> T,
) {
  spec first = i / blocks.size * blocks.size

  require is_block_sum(sum, values, strands, i, add)

  claim if strands.start_of(i) >= first { is_sum(sum, values, strands, i, add) }
  claim if strands.start_of(i) < first and is_sum(carry, values, strands, first - 1, add) {
    is_sum(add(carry, sum), values, strands, i, add)
  }
}

// The first `count` totals, once they're combined, are the finished sums at their blocks' ends.
proof fn totals_are_finished<T: Plain>(
  totals: [T],
  uncombined: [T],
  values: [T],
  strands: Strands,
  count: Int,
  add: fn(T, T) -> T,
) {
  require 0 <= count <= totals.size, totals.size == uncombined.size == blocks.count(strands.size())
  require every k in 0..count {
    is_block_sum(uncombined[k], values, strands, last_in(k, strands), add)
      and carries.is_combined(totals, uncombined, k, :blocks, strands, add)
  }

  decreases count
  claim every k in 0..count { is_sum(totals[k], values, strands, last_in(k, strands), add) }

  if count > 0 {
    last = count - 1
    totals_are_finished(totals, uncombined, values, strands, last, add)
    carry = totals[max(last - 1, 0)]
    takes_carry(carry, uncombined[last], values, strands, last_in(last, strands), add)
  }
}

proof fn block_takes_carry<T: Plain>(
  sums: [T],
  uncarried: [T],
  carry: T,
  values: [T],
  strands: Strands,
  block: Size,
  add: fn(T, T) -> T,
) {
  spec first = block * blocks.size

  require sums.size == uncarried.size <= blocks.size
  require block == 0 or is_sum(carry, values, strands, first - 1, add)
  require every i in 0..sums.size { is_block_sum(uncarried[i], values, strands, first + i, add) }
  require every i in 0..sums.size {
    identical(sums[i], carries.with_carry(uncarried[i], carry, strands, first, first + i, add))
  }

  claim every i in first..first + sums.size {
    is_sum(sums[i - first], values, strands, i, add)
  } by {
    prove i / blocks.size == block

    // Each element takes its carry as the block's total did.
    takes_carry(carry, uncarried[i - first], values, strands, i, add)
  }
}
