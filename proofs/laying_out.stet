part of laying_out

internal proof fn offsets_grow(lengths: [u32], from: Int, to: Int) {
  require 0 <= from <= to <= lengths.size
  decreases to
  claim every strand in from..=to { offset(lengths, strand) <= offset(lengths, to) }
  claim every strand in from..=to { offset(lengths, from) <= offset(lengths, strand) }

  if from < to { offsets_grow(lengths, from, to - 1) }
}

// The writer began at bit `from`, and has passed the first `count` strands. If the words were
// clear, they have just those strands' marks.
spec fn has_written(
  writer: Writer,
  words: [u64],
  were_clear: Bool,
  lengths: [u32],
  from: Int,
  count: Int,
) -> Bool {
  0 <= count <= lengths.size
    and writer.next == from + offset(lengths, count)
    and if were_clear {
      writer.is_ready(words) and every i in 0..(words.size + 1) * 64 {
        writer.has(words, i) == has_start_at(lengths, 0, count, i - from)
      }
    }
}

proof fn offsets_in_block(given: Lengths, block: Size, count: Int) {
  require block < given.count(), 0 <= count <= given.in_block(block).size
  decreases count
  claim every k in 0..=count {
    offset(given.all, block * blocks.size + k)
      == offset(given.all, block * blocks.size) + offset(given.in_block(block), k)
  }

  if count > 0 { offsets_in_block(given, block, count - 1) }
}

proof fn totals_are_offsets(given: Lengths, totals: [Int], count: Int) {
  require 0 <= count <= given.count(), totals.size == given.count()
  require every k in 0..given.count() { totals[k] == given.size_of(k) }
  decreases count
  claim totals[..count].sum() == offset(given.all, min(count * blocks.size, given.all.size))

  if count > 0 { totals_are_offsets(given, totals, count - 1) }
}

proof fn bounds_are_offsets(given: Lengths, bounds: [Int], count: Int) {
  require 0 <= count <= given.count(), bounds.size == given.count() + 1, bounds[0] == 0
  require every k in 0..given.count() { bounds[k + 1] == bounds[k] + given.size_of(k) }
  decreases count
  claim every k in 0..=count {
    bounds[k] == offset(given.all, min(k * blocks.size, given.all.size))
  }

  if count > 0 { bounds_are_offsets(given, bounds, count - 1) }
}

// A strand starts at an element just if one of the blocks marks it.
proof fn blocks_start_together(given: Lengths, bounds: [Int], index: Int) {
  require bounds.size == given.count() + 1
  require every k in 0..bounds.size {
    bounds[k] == offset(given.all, min(k * blocks.size, given.all.size))
  }

  claim (any block in 0..given.count() { is_marked_by(given, bounds, block, index) })
    == has_start_at(given.all, 0, given.all.size, index)

  prove every block in 0..given.count() {
    if is_marked_by(given, bounds, block, index) {
      has_start_at(given.all, 0, given.all.size, index)
    }
  } by {
    offsets_in_block(given, block, given.in_block(block).size)
  }

  prove every strand in 0..given.all.size {
    if offset(given.all, strand) == index {
      is_marked_by(given, bounds, strand / blocks.size, index)
    }
  } by {
    block = strand / blocks.size
    offsets_in_block(given, block, given.in_block(block).size)
  }
}
