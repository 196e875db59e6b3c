// The scan of a whole array. Threads share out the blocks, and have no say in what's added to what.

import parallel
import ./blocks
import ./order { run_sum }
import ./outputs
import ./packed { last_one }
import ./strands { Strands }
import ./tree

part proofs/scans

// Each sum is that of its own strand so far, in the order that `run_sum` gives.
pub spec fn is_scanned<T: Plain>(
  sums: [T],
  values: [T],
  strands: Strands,
  add: fn(T, T) -> T,
) -> Bool {
  sums.size == values.size and every i in 0..sums.size {
    identical(sums[i], run_sum(values, strands.start_of(i), i + 1, add))
  }
}

pub fn plus<T: Float>(earlier: T, later: T) -> T {
  claim identical(result, earlier + later)

  earlier + later
}

// Replaces each value by the sum of its strand up to there.
internal fn scan_in_place<T: Plain>(edit values: [T], strands: Strands, add: pure fn(T, T) -> T) {
  require values.size == strands.size()
  claim is_scanned(values, old values, strands, add)

  spec original = values
  parallel.each_index(blocks.count(values.size), block => {
    invariant every i in block * blocks.size..values.size { identical(values[i], original[i]) }

    edit sums = values.chunk_up_to(block, blocks.size)
    tree.scan_in_place(edit sums, strands.starts.block_words(block), add)
    proof block_is_summed(
      sums,
      original.chunk_up_to(block, blocks.size),
      original,
      strands,
      block,
      add,
    )
  })

  carry_across_blocks(edit values, strands, add, proof_only(original))
}

// Returns the sum of each value's strand up to there.
internal fn scan<T: Float>(values: [T], strands: Strands) -> List<T> {
  require values.size == strands.size()
  claim is_scanned(result, values, strands, plus)

  var all_sums = outputs.zeros<T>(values.size)
  parallel.each_index(blocks.count(values.size), block => {
    edit sums = all_sums.chunk_up_to(block, blocks.size)
    added = values.chunk_up_to(block, blocks.size)
    tree.scan_into(added, edit sums, strands.starts.block_words(block), plus)
    proof block_is_summed(sums, added, values, strands, block, plus)
  })

  carry_across_blocks(edit all_sums, strands, plus, proof_only(values))
  all_sums
}

// Finishes the sums of blocks that were each scanned by themselves.
internal fn carry_across_blocks<T: Plain>(
  edit all_sums: [T],
  strands: Strands,
  add: pure fn(T, T) -> T,
  values: ProofOnly<List<T>>,
) {
  require all_sums.size == strands.size()
  proved require are_block_sums(all_sums, values, strands, 0, all_sums.size, add)
  claim is_scanned(all_sums, values, strands, add)

  if all_sums.size <= blocks.size { return }

  var totals = parallel.filled_by(blocks.count(all_sums.size), block => {
    all_sums[min((block + 1) * blocks.size, all_sums.size) - 1]
  })

  combine_totals(edit totals, strands, add, values)
  parallel.each_index(totals.size, block => {
    invariant every i in 0..min(block * blocks.size, all_sums.size) {
      is_sum(all_sums[i], values, strands, i, add)
    }

    invariant are_block_sums(all_sums, values, strands, block * blocks.size, all_sums.size, add)

    edit sums = all_sums.chunk_up_to(block, blocks.size)
    spec uncarried = sums

    // Only the strand that began in an earlier block takes the carry. There's none in block 0,
    // whose first element is a start.
    first = block * blocks.size
    carried = strands.starts.first_between(first, first + sums.size) - first
    if carried > 0 { carry_in(totals[block - 1], edit sums[..carried], add) }
    proof block_takes_carry(
      sums,
      uncarried,
      totals[max(block - 1, 0)],
      carried,
      values,
      strands,
      block,
      add,
    )
  })
}

// Each total comes in as the sum of the block's last strand within that block, and leaves with that
// strand's earlier blocks added, from left to right.
fn combine_totals<T: Plain>(
  edit totals: [T],
  strands: Strands,
  add: pure fn(T, T) -> T,
  values: ProofOnly<List<T>>,
) {
  require totals.size == blocks.count(strands.size())
  proved require values.size == strands.size() > 0
  proved require every block in 0..totals.size {
    is_block_sum(totals[block], values, strands, last_in(block, strands), add)
  }

  claim every block in 0..totals.size {
    is_sum(totals[block], values, strands, last_in(block, strands), add)
  }

  // Block 0 begins with a start, so its total is finished already.
  proof takes_carry(totals[0], totals[0], values, strands, last_in(0, strands), add)
  for block in 1..totals.size {
    // The totals before this one are finished, and the others are as they came.
    invariant every k in 0..block { is_sum(totals[k], values, strands, last_in(k, strands), add) }
    invariant every k in block..totals.size {
      is_block_sum(totals[k], values, strands, last_in(k, strands), add)
    }

    proof takes_carry(
      totals[block - 1],
      totals[block],
      values,
      strands,
      last_in(block, strands),
      add,
    )
    (from, to) = (block * blocks.size, min((block + 1) * blocks.size, strands.size()))
    if strands.starts.first_between(from, to) == to {
      totals[block] = add(totals[block - 1], totals[block])
    }
  }
}

internal simd fn carry_in<T: Plain>(carry: T, edit sums: [T], add: pure fn(T, T) -> T) {
  claim every i in 0..sums.size { identical(sums[i], add(carry, (old sums)[i])) }

  for edit sum in sums { sum = add(carry, sum) }
}
