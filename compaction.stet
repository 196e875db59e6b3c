// Keeping only the chosen elements of an array.

import masks
import parallel
import cpu/filters
import cpu/simd512
import ./blocks
import ./marks { Marks }

// Each block's place in the output is the count of what's chosen before it, so the blocks can then
// be copied side by side.
internal fn compact<T: Plain>(values: [T], chosen: Marks) -> List<T> {
  require values.size == chosen.size

  bounds = chosen.block_bounds()
  total = bounds[bounds.size - 1]
  if total == 0 { return [] }
  var kept = new_output(total, values[0])

  // allow(slow-guard): it checks one bound for each block.
  parallel.parts(edit kept, bounds, (block, edit part) => {
    copy_chosen(values.chunk_up_to(block, blocks.size), chosen.block_words(block), edit part)
  })

  kept
}

// Moves the chosen elements to the front, and returns how many there are.
//
// The elements that have been dropped leave a gap. As many blocks as have room in it are copied
// side by side, and that widens it for the next round.
internal fn compact_in_place<T: Plain>(edit values: [T], chosen: Marks) -> Size {
  require values.size == chosen.size

  bounds = chosen.block_bounds()
  var next = 0
  while next < bounds.size - 1 {
    first = next * blocks.size
    end = bounds.partition_point(bound => bound <= first) - 1
    if end > next {
      values.edit_split(first, (edit front, edit rest) => {
        // allow(slow-guard): it checks one bound for each block.
        parallel.parts(edit front, bounds[next..end + 1], (k, edit part) => {
          copy_chosen(rest.chunk_up_to(k, blocks.size), chosen.block_words(next + k), edit part)
        })
      })

      next = end
    } else {
      // This block's place overlaps the block itself. If they're the same, nothing has to move.
      (from, to) = (bounds[next], bounds[next + 1])
      if to < first + blocks.size {
        block = values.chunk_up_to(next, blocks.size).list()
        copy_chosen(block, chosen.block_words(next), edit values[from..to])
      }

      next += 1
    }
  }

  bounds[bounds.size - 1]
}

// A shorter list than this is quicker to fill on one thread.
const large_output = 1 << 18

// Returns a list that's to be overwritten.
//
// The first touch of new memory is most of a compaction's cost, so it's worth sharing among
// threads. But if T has a `where`, `parallel.filled_by` briefly needs twice its result's memory.
// Half of the list is the most that it can fill without ever needing more than the output.
fn new_output<T: Plain>(size: Size, filler: T) -> List<T> {
  if size < large_output { return List.filled(size, filler) }
  var output = parallel.filled_by(size / 2, _ => filler)
  output.reserve_exact(size - output.size)
  output.grow_to(size, filler)
  output
}

simd fn copy_chosen<T: Plain>(values: [T], chosen: [u64], edit kept: [T]) {
  simd512.enable()
  var next = 0
  for number, word in chosen {
    first = number * 64

    // Whole rows need room to spare, and aren't worth reading for a few elements.
    if word.count_ones() >= 8 and next + 64 <= kept.size and first + 64 <= values.size {
      for part in 0..4 {
        row_chosen = u16.wrap(word >> (part * 16))
        copy_row(values, first + part * 16, row_chosen, edit kept, next)
        next += row_chosen.count_ones()
      }
    } else {
      var left = word
      while left != 0 {
        kept[next] = values[first + masks.first_set_bit(left)]
        next += 1
        left = masks.clear_first_set_bit(left)
      }
    }
  }
}

// Copies those that are chosen of 16 values. It always writes 16, and leaves the spare ones for the
// elements that follow to overwrite.
inline fn copy_row<T: Plain>(values: [T], from: Int, chosen: u16, edit kept: [T], to: Int) {
  require 0 <= from <= values.size - 16, 0 <= to <= kept.size - 16

  for k in 0..16 by 4 {
    values.prefetch(from + blocks.lookahead + k)
    kept.prefetch(to + blocks.lookahead + k)
  }

  var row = [values[from]; 16]
  for k in 0..16 { row[k] = values[from + k] }

  // Each index is below 16 already. The remainder shows that, so the lookup becomes a shuffle.
  indexes: [u32; 16] = filters.compress_indexes(chosen)
  for k in 0..16 { kept[to + k] = row[Int(indexes[k] % 16)] }
}
