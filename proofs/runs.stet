part of runs

internal proof fn offsets_grow(lengths: [u32], from: Int, to: Int) {
  require 0 <= from <= to <= lengths.size
  decreases to
  claim every run in from..=to { offset(lengths, run) <= offset(lengths, to) }
  claim every run in from..=to { offset(lengths, from) <= offset(lengths, run) }

  if from < to { offsets_grow(lengths, from, to - 1) }
}

// The writer began at bit `from`, and has passed the first `count` runs. If the words were clear,
// they have just those runs' marks.
spec fn has_written(
  writer: Writer,
  words: [u64],
  were_clear: Bool,
  lengths: [u32],
  from: Int,
  count: Int,
) -> Bool {
  0 <= count <= lengths.size
    and writer.next == from + offset(lengths, count)
    and if were_clear {
      writer.is_ready(words) and every i in 0..(words.size + 1) * 64 {
        writer.has(words, i) == has_start_at(lengths, 0, count, i - from)
      }
    }
}

proof fn offsets_in_block(runs: Runs, block: Size, count: Int) {
  require block < runs.count(), 0 <= count <= runs.in_block(block).size
  decreases count
  claim every k in 0..=count {
    offset(runs.lengths, block * blocks.size + k)
      == offset(runs.lengths, block * blocks.size) + offset(runs.in_block(block), k)
  }

  if count > 0 { offsets_in_block(runs, block, count - 1) }
}

proof fn totals_are_offsets(runs: Runs, totals: [Int], count: Int) {
  require 0 <= count <= runs.count(), totals.size == runs.count()
  require every k in 0..runs.count() { totals[k] == runs.size_of(k) }
  decreases count
  claim totals[..count].sum() == offset(runs.lengths, min(count * blocks.size, runs.lengths.size))

  if count > 0 { totals_are_offsets(runs, totals, count - 1) }
}

proof fn bounds_are_offsets(runs: Runs, bounds: [Int], count: Int) {
  require 0 <= count <= runs.count(), bounds.size == runs.count() + 1, bounds[0] == 0
  require every k in 0..runs.count() { bounds[k + 1] == bounds[k] + runs.size_of(k) }
  decreases count
  claim every k in 0..=count {
    bounds[k] == offset(runs.lengths, min(k * blocks.size, runs.lengths.size))
  }

  if count > 0 { bounds_are_offsets(runs, bounds, count - 1) }
}

// A run starts at an element just if one of the blocks marks it.
proof fn blocks_start_together(runs: Runs, bounds: [Int], index: Int) {
  require bounds.size == runs.count() + 1
  require every k in 0..bounds.size {
    bounds[k] == offset(runs.lengths, min(k * blocks.size, runs.lengths.size))
  }

  claim (any block in 0..runs.count() { is_marked_by(runs, bounds, block, index) })
    == has_start_at(runs.lengths, 0, runs.lengths.size, index)

  prove every block in 0..runs.count() {
    if is_marked_by(runs, bounds, block, index) {
      has_start_at(runs.lengths, 0, runs.lengths.size, index)
    }
  } by {
    offsets_in_block(runs, block, runs.in_block(block).size)
  }

  prove every run in 0..runs.lengths.size {
    if offset(runs.lengths, run) == index { is_marked_by(runs, bounds, run / blocks.size, index) }
  } by {
    block = run / blocks.size
    offsets_in_block(runs, block, runs.in_block(block).size)
  }
}
