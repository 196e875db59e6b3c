// Finding where runs of given lengths start, when they're laid end to end.

import cpu/simd512
import ./blocks
import ./marks { Marks, Writer }

// Marks the first element of each run.
internal fn starts_of(lengths: [u32]) -> Marks {
  bounds = blocks.bounds(lengths.size, block => total_of(lengths.chunk_up_to(block, blocks.size)))
  Marks.in_parts(bounds, (block, edit words) => {
    mark_run_starts(lengths.chunk_up_to(block, blocks.size), bounds[block] % 64, edit words)
  })
}

simd fn total_of(lengths: [u32]) -> Int {
  require lengths.size <= blocks.size

  simd512.enable()
  var total = 0
  for length in lengths { total += length }
  total
}

// Marks runs that begin at bit `from`, and returns the marks for the word after `words`. An empty
// run needs no test, since it marks the same element as the run after it.
simd fn mark_run_starts(lengths: [u32], from: Size, edit words: [u64]) -> u64 {
  var writer = Writer { next: from }
  for group in 0..lengths.size / 8 {
    lengths.prefetch(group * 8 + 512)
    eight = lengths.chunk(group, 8)

    // Eight short runs are written at once. The shift only wraps if they're too long for that.
    var marks: u64 = 0, total = 0
    for k in 0..8 {
      marks |= u64(1) << (total % 64)
      total += eight[k]
    }

    if total < 64 {
      writer.append(marks, total, edit words)
    } else {
      for length in eight { writer.append(1, length, edit words) }
    }
  }

  for length in lengths.last_items(lengths.size % 8) { writer.append(1, length, edit words) }
  writer.word
}
