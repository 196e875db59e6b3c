// Keeping only the chosen elements of an array.

import masks
import parallel
import cpu/filters
import cpu/simd512
import ./blocks
import ./marks { Marks }
import ./outputs
import ./packed { bit_at, ones_before, ones_below }

part proofs/compaction

// The chosen elements, in order.
pub spec fn chosen_values<T: Exact>(values: [T], chosen: Marks) -> [T] {
  opaque

  require values.size == chosen.size
  claim result.size == chosen.indexes().size

  chosen.indexes().map(i => values[i])
}

// Each block's place in the output is the count of what's chosen before it, so the blocks can then
// be copied side by side.
internal fn compact<T: Plain>(values: [T], chosen: Marks) -> List<T> {
  require values.size == chosen.size
  claim identical(result, chosen_values(values, chosen))

  bounds = chosen.block_bounds()
  total = bounds[bounds.size - 1]
  if total == 0 { return [] }
  var kept = outputs.filled(total, values[0])
  copy_blocks(values, chosen, bounds, 0, bounds.size - 1, edit kept)
  kept
}

// Moves the chosen elements to the front, and returns how many there are.
//
// The elements that have been dropped leave a gap. As many blocks as have room in it are copied
// side by side, and that widens it for the next round.
internal fn compact_in_place<T: Plain>(edit values: [T], chosen: Marks) -> Size {
  require values.size == chosen.size
  claim result == chosen.indexes().size <= values.size
  claim identical(values[..result], chosen_values(old values, chosen))

  bounds = chosen.block_bounds()
  var next = 0
  while next < bounds.size - 1 {
    invariant are_moved(values, old values, chosen, 0, 0, bounds[next])
    invariant are_same(values, old values, next * blocks.size, values.size)

    spec before = values
    first = next * blocks.size
    end = bounds.partition_point(bound => bound <= first) - 1
    if end > next {
      values.edit_split(first, (edit front, edit rest) => {
        copy_blocks(rest, chosen, bounds, next, end, edit front)
      })

      proof round_is_copied(old values, before, values, before[first..], chosen, bounds, next, end)
      next = end
    } else {
      // This block's place overlaps the block itself. If they're the same, nothing has to move.
      (from, to) = (bounds[next], bounds[next + 1])
      if to < first + blocks.size {
        block = values.chunk_up_to(next, blocks.size).list()
        copy_block(block, chosen, first, next, edit values[from..to])
        proof round_is_copied(old values, before, values, block, chosen, bounds, next, next + 1)
      } else {
        proof nothing_is_dropped(old values, values, chosen, first + blocks.size)
      }

      next += 1
    }
  }

  proof all_are_moved(values, old values, chosen)
  bounds[bounds.size - 1]
}

// Copies the chosen elements of the blocks in `from..to` to their places, side by side. `values`
// begins with the first of those blocks.
fn copy_blocks<T: Plain>(
  values: [T],
  chosen: Marks,
  bounds: [Size],
  from: Size,
  to: Size,
  edit kept: [T],
) {
  require from < to < bounds.size, bounds.size == blocks.count(chosen.size) + 1
  require values.size == chosen.size - from * blocks.size
  proved require chosen.has_block_bounds(bounds) and bounds[to] <= kept.size
  claim are_moved(kept, values, chosen, from * blocks.size, bounds[from], bounds[to])
  claim are_same(kept, old kept, 0, bounds[from])

  first: Size = from * blocks.size

  // allow(slow-guard): it checks one bound for each block.
  parallel.parts(edit kept, bounds[from..to + 1], (k, edit part) => {
    copy_block(values, chosen, first, from + k, edit part)
  })
}

// Copies one block's chosen elements to its part of the output. `values` begins at element `first`.
fn copy_block<T: Plain>(values: [T], chosen: Marks, first: Size, block: Size, edit part: [T]) {
  spec before = chosen.count_before(block * blocks.size)

  require block < blocks.count(chosen.size), first <= block * blocks.size <= first + values.size
  proved require min(chosen.size, (block + 1) * blocks.size) <= first + values.size <= chosen.size
  proved require part.size == chosen.count_before((block + 1) * blocks.size) - before
  claim every j in 0..part.size { is_chosen_at(part[j], values, chosen, first, before + j) }

  source = values[block * blocks.size - first..].first_items(blocks.size)
  proof chosen.indexes_in_block(block)
  copy_chosen(source, chosen.block_words(block), edit part)
}

simd fn copy_chosen<T: Plain>(values: [T], chosen: [u64], edit kept: [T]) {
  proved require chosen.size == (values.size + 63) / 64 and values.size <= blocks.size
  proved require every i in values.size..blocks.size { not bit_at(chosen, i) }
  proved require kept.size == ones_before(chosen, blocks.size)
  claim are_copied(kept, values, chosen, values.size)

  simd512.enable()
  var next = 0
  for number, word in chosen {
    invariant next == ones_before(chosen, number * 64)
    invariant are_copied(kept, values, chosen, number * 64)

    first = number * 64

    // Whole rows need room to spare, and aren't worth reading for a few elements.
    if word.count_ones() >= 8 and next + 64 <= kept.size and first + 64 <= values.size {
      for row in 0..4 {
        invariant next == ones_before(chosen, first + row * 16)
          and next + 64 - row * 16 <= kept.size
        invariant are_copied(kept, values, chosen, first + row * 16)

        row_chosen = u16.wrap(word >> (row * 16))
        spec before = kept
        copy_row(values, first + row * 16, row_chosen, edit kept, next)
        proof row_is_copied(before, kept, values, chosen, number, row, row_chosen)
        next += row_chosen.count_ones()
      }
    } else {
      var left = word
      spec var done = 0
      while left != 0 {
        invariant 0 <= done <= 64
        invariant every bit in 0..64 { has_bit(left, bit) == (bit >= done and has_bit(word, bit)) }
        invariant next == ones_before(chosen, first + done)
        invariant are_copied(kept, values, chosen, first + done)

        bit = masks.first_set_bit(left)
        proof {
          packed.ones_stay(chosen, first + done, first + bit)
          packed.ones_grow(chosen, first + bit, blocks.size)
        }

        kept[next] = values[first + bit]
        next += 1
        left = masks.clear_first_set_bit(left)
        spec done = bit + 1
      }

      proof packed.ones_stay(chosen, first + done, first + 64)
    }
  }
}

// Copies those that are chosen of 16 values. It always writes 16, and leaves the spare ones for the
// elements that follow to overwrite.
inline fn copy_row<T: Plain>(values: [T], from: Int, chosen: u16, edit kept: [T], to: Int) {
  require 0 <= from <= values.size - 16, 0 <= to <= kept.size - 16
  claim every k in 0..16 {
    if has_bit(chosen, k) {
      0 <= ones_below(chosen, k) < 16
        and identical(kept[to + ones_below(chosen, k)], values[from + k])
    }
  }

  claim every i in 0..to { identical(kept[i], (old kept)[i]) }

  for k in 0..16 by 4 {
    values.prefetch(from + blocks.lookahead + k)
    kept.prefetch(to + blocks.lookahead + k)
  }

  var row = [values[from]; 16]
  for k in 0..16 { row[k] = values[from + k] }
  prove every k in 0..16 { identical(row[k], values[from + k]) }

  // Each index is below 16 already. The remainder shows that, so the lookup becomes a shuffle.
  indexes: [u32; 16] = filters.compress_indexes(chosen)
  prove every k in 0..16 {
    if has_bit(chosen, k) {
      0 <= ones_below(chosen, k) < 16 and indexes[ones_below(chosen, k)] == k
    }
  }

  for k in 0..16 {
    invariant kept.size == old kept.size
    invariant every j in 0..k { identical(kept[to + j], row[Int(indexes[j] % 16)]) }
    invariant every i in 0..to { identical(kept[i], (old kept)[i]) }

    kept[to + k] = row[Int(indexes[k] % 16)]
  }
}
