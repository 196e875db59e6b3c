// The scan of a whole array. Threads share out the blocks, and have no say in what's added to what.

import parallel
import ./blocks
import ./strands { Strands }
import ./tree

// Replaces each value by the sum of its strand up to there.
internal fn scan<T: Plain>(edit values: [T], strands: Strands, add: pure fn(T, T) -> T) {
  require values.size == strands.size()

  if values.is_empty() { return }
  var totals = List.filled(blocks.count(values.size), values[0])
  parallel.each_index(totals.size, block => {
    edit sums = values.chunk_up_to(block, blocks.size)
    tree.scan(edit sums, strands.starts.block_flags(block)[..sums.size], add)
    totals[block] = sums[sums.size - 1]
  })

  combine_totals(edit totals, strands, add)
  parallel.each_index(totals.size, block => {
    edit sums = values.chunk_up_to(block, blocks.size)

    // Only the strand that began in an earlier block takes the carry. There's none in block 0,
    // whose first element is a start.
    carried = strands.starts.first_in_block(block) else sums.size
    if carried > 0 { carry_in(totals[block - 1], edit sums[..carried], add) }
  })
}

// Each total comes in as the sum of the block's last strand within that block, and leaves with that
// strand's earlier blocks added, from left to right.
fn combine_totals<T: Plain>(edit totals: [T], strands: Strands, add: pure fn(T, T) -> T) {
  require totals.size == blocks.count(strands.size())

  for block in 1..totals.size {
    if strands.starts.first_in_block(block) is none {
      totals[block] = add(totals[block - 1], totals[block])
    }
  }
}

simd fn carry_in<T: Plain>(carry: T, edit sums: [T], add: pure fn(T, T) -> T) {
  for edit sum in sums { sum = add(carry, sum) }
}
