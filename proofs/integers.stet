part of integers

spec fn is_first_wrap<T: Integer>(found: Int?, values: [T], sums: [T], from: Int, to: Int) -> Bool {
  0 <= from
    and to <= values.size
    and to <= sums.size
    and (if found is some(at) {
      from <= at < to and has_wrapped(values[at], sums[at])
    } else {
      true
    })
    and every i in from..(found else to) { not has_wrapped(values[i], sums[i]) }
}

spec fn is_first_in_block<T: Integer>(found: Int?, values: [T], sums: [T], block: Int) -> Bool {
  opaque

  is_first_wrap(
    found,
    values,
    sums,
    block * blocks.size,
    min((block + 1) * blocks.size, values.size),
  )
}

// If the blocks before this one have no wraps, then its first is the first of all.
proof fn blocks_find_first<T: Integer>(found: [Int?], values: [T], sums: [T], block: Int) {
  require 0 <= block <= found.size == blocks.count(values.size), sums.size == values.size
  require every k in 0..found.size { is_first_in_block(found[k], values, sums, k) }
  require every k in 0..block { found[k] is none }
  decreases block
  claim is_first_wrap(none, values, sums, 0, min(block * blocks.size, values.size))
  claim if block < found.size and found[block] is not none {
    is_first_wrap(found[block], values, sums, 0, values.size)
  }

  if block > 0 { blocks_find_first(found, values, sums, block - 1) }
}

// Each finished sum of a block that wrapped is one that took a carry.
spec fn only_carried_wrap<T: Integer>(
  sums: [T],
  values: [T],
  strands: Strands,
  block: Int,
) -> Bool {
  opaque

  0 <= block
    and sums.size == values.size
    and every i in block * blocks.size..min((block + 1) * blocks.size, values.size) {
      strands.start_of(i) < block * blocks.size or not has_wrapped(values[i], sums[i])
    }
}

spec fn are_wraps_flagged<T: Integer>(
  sums: [T],
  values: [T],
  strands: Strands,
  has_wraps: [Bool],
) -> Bool {
  every block in 0..has_wraps.size {
    has_wraps[block] or only_carried_wrap(sums, values, strands, block)
  }
}

proof fn only_carries_can_wrap<T: Integer>(
  sums: [T],
  block_sums: [T],
  values: [T],
  strands: Strands,
  has_wraps: [Bool],
) {
  require scans.is_scanned(sums, values, strands, wrapping_sum),
    has_wraps.size == blocks.count(values.size)
  require scans.are_block_sums(block_sums, values, strands, 0, values.size, wrapping_sum)
  require every i in 0..values.size {
    has_wraps[i / blocks.size] or not has_wrapped(values[i], block_sums[i])
  }

  claim are_wraps_flagged(sums, values, strands, has_wraps)
}

// Each sum is the one before it and its own value, as in a loop.
proof fn sum_follows<T: Integer>(sums: [T], values: [T], strands: Strands, i: Int) {
  spec start = strands.start_of(i)

  require scans.is_scanned(sums, values, strands, wrapping_sum), 0 <= i < values.size

  claim if start == i {
    sums[i] == values[i] and exact_sum(values, strands, i) == values[i].exact()
  } else {
    sums[i] == sums[i - 1].wrapping_add(values[i])
      and exact_sum(values, strands, i) == exact_sum(values, strands, i - 1) + values[i].exact()
  }

  order.is_a_loop_if_associative(values, start, i + 1, wrapping_sum)
}

// The sums are exact until the first that wraps, and that one doesn't fit.
proof fn sums_are_exact<T: Integer>(sums: [T], values: [T], strands: Strands, count: Int) {
  require scans.is_scanned(sums, values, strands, wrapping_sum), 0 <= count <= values.size
  require every i in 0..count { not has_wrapped(values[i], sums[i]) }
  decreases count
  claim every i in 0..count {
    sums[i].exact() == exact_sum(values, strands, i) and T.fits(exact_sum(values, strands, i))
  }

  claim if count < values.size and has_wrapped(values[count], sums[count]) {
    not T.fits(exact_sum(values, strands, count))
  }

  if count > 0 {
    sums_are_exact(sums, values, strands, count - 1)
    sum_follows(sums, values, strands, count - 1)
  }
}
