// The scan of a whole array. Threads share out the blocks, and have no say in what's added to what.

import parallel
import ./blocks
import ./carries
import ./order { run_sum }
import ./outputs
import ./packed { last_one }
import ./strands { Strands }
import ./tree

part proofs/scans

// Each sum is that of its own strand so far, in the order that `run_sum` gives.
pub spec fn is_scanned<T: Plain>(
  sums: [T],
  values: [T],
  strands: Strands,
  add: fn(T, T) -> T,
) -> Bool {
  sums.size == values.size and every i in 0..sums.size {
    identical(sums[i], run_sum(values, strands.start_of(i), i + 1, add))
  }
}

pub fn plus<T: Float>(earlier: T, later: T) -> T {
  claim identical(result, earlier + later)

  earlier + later
}

// Replaces each value by the sum of its strand up to there.
internal fn scan_in_place<T: Plain>(edit values: [T], strands: Strands, add: pure fn(T, T) -> T) {
  require values.size == strands.size()
  claim is_scanned(values, old values, strands, add)

  spec original = values
  parallel.each_index(blocks.count(values.size), block => {
    invariant every i in block * blocks.size..values.size { identical(values[i], original[i]) }

    edit sums = values.chunk_up_to(block, blocks.size)
    tree.scan_in_place(edit sums, strands.starts.block_words(block), add)
    proof block_is_summed(
      sums,
      original.chunk_up_to(block, blocks.size),
      original,
      strands,
      block,
      add,
    )
  })

  carry_across_blocks(edit values, strands, add, proof_only(original))
}

// Returns the sum of each value's strand up to there.
internal fn scan<T: Float>(values: [T], strands: Strands) -> List<T> {
  require values.size == strands.size()
  claim is_scanned(result, values, strands, plus)

  var all_sums = outputs.zeros<T>(values.size)
  parallel.each_index(blocks.count(values.size), block => {
    edit sums = all_sums.chunk_up_to(block, blocks.size)
    added = values.chunk_up_to(block, blocks.size)
    tree.scan_into(added, edit sums, strands.starts.block_words(block), plus)
    proof block_is_summed(sums, added, values, strands, block, plus)
  })

  carry_across_blocks(edit all_sums, strands, plus, proof_only(values))
  all_sums
}

// Finishes the sums of blocks that were each scanned by themselves.
internal fn carry_across_blocks<T: Plain>(
  edit all_sums: [T],
  strands: Strands,
  add: pure fn(T, T) -> T,
  values: ProofOnly<List<T>>,
) {
  require all_sums.size == strands.size()
  proved require are_block_sums(all_sums, values, strands, 0, all_sums.size, add)
  claim is_scanned(all_sums, values, strands, add)

  if all_sums.size <= blocks.size { return }

  var totals = parallel.filled_by(blocks.count(all_sums.size), block => {
    all_sums[min((block + 1) * blocks.size, all_sums.size) - 1]
  })

  spec uncombined = totals
  carries.combine_totals(edit totals, :blocks, strands, add)
  proof totals_are_finished(totals, uncombined, values, strands, totals.size, add)

  parallel.each_index(totals.size, block => {
    invariant every i in 0..min(block * blocks.size, all_sums.size) {
      is_sum(all_sums[i], values, strands, i, add)
    }

    invariant are_block_sums(all_sums, values, strands, block * blocks.size, all_sums.size, add)

    edit sums = all_sums.chunk_up_to(block, blocks.size)
    spec uncarried = sums
    carries.add_to_piece(edit sums, block, block * blocks.size, 0, totals, strands, add)
    proof block_takes_carry(sums, uncarried, totals[max(block - 1, 0)], values, strands, block, add)
  })
}
