// The scan of a whole array. Threads share out the blocks, and have no say in what's added to what.

import parallel
import ./blocks
import ./strands { Strands }
import ./tree

// Replaces each value by the sum of its strand up to there.
internal fn scan_in_place<T: Plain>(edit values: [T], strands: Strands, add: pure fn(T, T) -> T) {
  require values.size == strands.size()

  parallel.each_index(blocks.count(values.size), block => {
    edit sums = values.chunk_up_to(block, blocks.size)
    tree.scan_in_place(edit sums, strands.starts.block_words(block), add)
  })

  carry_across_blocks(edit values, strands, add)
}

// Returns the sum of each value's strand up to there.
internal fn scan<T: Addable>(values: [T], strands: Strands) -> List<T> {
  require values.size == strands.size()

  // A list of zeros isn't touched until it's written, so each thread brings in its own pages.
  var all_sums = List<T>.filled(values.size, 0)
  parallel.each_index(blocks.count(values.size), block => {
    edit sums = all_sums.chunk_up_to(block, blocks.size)
    starts = strands.starts.block_words(block)
    tree.scan_into(values.chunk_up_to(block, blocks.size), edit sums, starts, (a, b) => a + b)
  })

  carry_across_blocks(edit all_sums, strands, (a, b) => a + b)
  all_sums
}

// Finishes the sums of blocks that were each scanned by themselves.
internal fn carry_across_blocks<T: Plain>(
  edit all_sums: [T],
  strands: Strands,
  add: pure fn(T, T) -> T,
) {
  require all_sums.size == strands.size()

  if all_sums.size <= blocks.size { return }
  var totals = parallel.filled_by(blocks.count(all_sums.size), block => {
    all_sums[min((block + 1) * blocks.size, all_sums.size) - 1]
  })

  combine_totals(edit totals, strands, add)
  parallel.each_index(totals.size, block => {
    edit sums = all_sums.chunk_up_to(block, blocks.size)

    // Only the strand that began in an earlier block takes the carry. There's none in block 0,
    // whose first element is a start.
    carried = strands.starts.first_in_block(block) else sums.size
    if carried > 0 { carry_in(totals[block - 1], edit sums[..carried], add) }
  })
}

// Each total comes in as the sum of the block's last strand within that block, and leaves with that
// strand's earlier blocks added, from left to right.
fn combine_totals<T: Plain>(edit totals: [T], strands: Strands, add: pure fn(T, T) -> T) {
  require totals.size == blocks.count(strands.size())

  for block in 1..totals.size {
    if strands.starts.first_in_block(block) is none {
      totals[block] = add(totals[block - 1], totals[block])
    }
  }
}

simd fn carry_in<T: Plain>(carry: T, edit sums: [T], add: pure fn(T, T) -> T) {
  for edit sum in sums { sum = add(carry, sum) }
}
