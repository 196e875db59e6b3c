// Keeping only the chosen elements of an array.

import masks
import parallel
import ./blocks
import ./marks { Marks }

// Each block's place in the output is the count of what's chosen before it, so the blocks can then
// be copied side by side.
internal fn compact<T: Plain>(values: [T], chosen: Marks) -> List<T> {
  require values.size == chosen.size

  bounds = chosen.block_bounds()
  total = bounds[bounds.size - 1]

  // The filler is overwritten. `parallel.filled_by` would write it faster, but needs twice the
  // output's memory if T has a `where`.
  if total == 0 { return [] }
  var kept = List.filled(total, values[0])

  // allow(slow-guard): it checks one bound for each block.
  parallel.parts(edit kept, bounds, (block, edit part) => {
    copy_chosen(values.chunk_up_to(block, blocks.size), chosen.block_words(block), edit part)
  })

  kept
}

simd fn copy_chosen<T: Plain>(values: [T], chosen: [u64], edit kept: [T]) {
  var next = 0
  for number, word in chosen {
    var left = word
    while left != 0 {
      kept[next] = values[number * 64 + masks.first_set_bit(left)]
      next += 1
      left = masks.clear_first_set_bit(left)
    }
  }
}
