// Finding where strands of given lengths start, when they're laid end to end.

import parallel
import cpu/simd512
import ./blocks
import ./marking { Parts, Writer, are_clear, is_marked_by, is_written }
import ./marks { Marks }

part proofs/laying_out

// Marks the first element of each strand.
internal fn starts_of(lengths: [u32]) -> Marks {
  claim result.size == offset(lengths, lengths.size)
  claim every i in 0..result.size {
    result.is_marked(i) == has_start_at(lengths, 0, lengths.size, i)
  }

  given = Lengths { all: lengths }
  bounds = given.bounds() else too_many_elements(lengths)
  proof bounds_are_offsets(given, bounds, given.count())
  starts = marking.in_parts(bounds, given)
  prove every i in 0..starts.size {
    starts.is_marked(i) == has_start_at(lengths, 0, lengths.size, i)
  } by {
    blocks_start_together(given, bounds, i)
  }

  starts
}

// No machine could hold them, but a caller can ask for them by giving enough long strands.
internal fn too_many_elements(_lengths: [u32]) -> never {
  proved require _lengths.sum() > 1 << 56

  panic("the strands have more than 2^56 elements")
}

// Each block of the lengths writes one part of the marks.
type Lengths { all: [u32] }

fn Lengths.bounds(self) -> List<Size>? {
  claim if result is none { @all.sum() > 1 << 56 }
  claim if result is some(bounds) { bounds.size == @count() + 1 }
  claim if result is some(bounds) {
    every k in 0..bounds.size { bounds[k] <= bounds[bounds.size - 1] }
  }

  claim if result is some(bounds) {
    bounds[0] == 0 and every k in 0..@count() { bounds[k + 1] == bounds[k] + @size_of(k) }
  }

  claim never panics

  totals = parallel.filled_by(blocks.count(@all.size), block => {
    total_of(@all.chunk_up_to(block, blocks.size))
  })

  proof totals_are_offsets(self, totals, totals.size)
  blocks.bounds(totals)
}

Lengths is Parts {
  fn count(self) -> Size { blocks.count(@all.size) }
  spec fn size_of(self, block: Int) -> Int { offset(@in_block(block), @in_block(block).size) }

  spec fn marks(self, block: Int, i: Int) -> Bool {
    has_start_at(@in_block(block), 0, @in_block(block).size, i)
  }

  fn write(self, block: Size, from: Size, edit words: [u64]) -> u64 {
    lengths = @all.chunk_up_to(block, blocks.size)
    mark_starts(lengths, from, edit words)
  }
}

spec fn Lengths.in_block(self, block: Int) -> [u32] {
  if 0 <= block < blocks.count(@all.size) {
    @all[block * blocks.size..min((block + 1) * blocks.size, @all.size)]
  } else {
    []
  }
}

// Where strand number `count` starts.
pub spec fn offset(lengths: [u32], count: Int) -> Int {
  require 0 <= count <= lengths.size
  claim result >= 0
  claim result == lengths[..count].sum()

  if count == 0 { 0 } else { offset(lengths, count - 1) + lengths[count - 1] }
}

// Whether one of the strands in `from..to` starts at this element.
pub spec fn has_start_at(lengths: [u32], from: Int, to: Int, index: Int) -> Bool {
  require 0 <= from, to <= lengths.size

  any strand in from..to { offset(lengths, strand) == index }
}

simd fn total_of(lengths: [u32]) -> Size {
  require lengths.size <= blocks.size
  claim result == offset(lengths, lengths.size)

  simd512.enable()
  var total = 0
  for length in lengths { total += length }
  total
}

// Marks strands that begin at bit `from`, and returns the marks for the word after `words`. An
// empty strand needs no test, since it marks the same element as the strand after it.
simd fn mark_starts(lengths: [u32], from: Size, edit words: [u64]) -> u64 {
  spec were_clear = are_clear(old words)

  proved require from < 64 and words.size == (from + offset(lengths, lengths.size)) / 64
  claim if were_clear {
    every i in 0..(words.size + 1) * 64 {
      is_written(words, result, i) == has_start_at(lengths, 0, lengths.size, i - from)
    }
  }

  var writer = Writer { next: from }
  for group in 0..lengths.size / 8 {
    invariant has_written(writer, words, were_clear, lengths, from, group * 8)

    lengths.prefetch(group * 8 + blocks.lookahead)
    (marks, total) = mark_eight(lengths, group)

    // Eight short strands are written at once.
    if total < 64 {
      writer.append(marks, total, edit words)
    } else {
      for k, length in lengths.chunk(group, 8) {
        invariant has_written(writer, words, were_clear, lengths, from, group * 8 + k)

        writer.append(1, length, edit words)
      }
    }
  }

  for k, length in lengths.last_items(lengths.size % 8) {
    invariant has_written(writer, words, were_clear, lengths, from, lengths.size / 8 * 8 + k)

    writer.append(1, length, edit words)
  }

  writer.word
}

// Returns the marks for a group of eight strands, and their total length. The marks are only right
// if that's less than 64, since the shift wraps.
inline fn mark_eight(lengths: [u32], group: Size) -> (u64, Int) {
  spec first = group * 8

  require group < lengths.size / 8
  claim result.1 == offset(lengths, first + 8) - offset(lengths, first)
  claim if result.1 < 64 {
    every index: Int {
      has_bit(result.0, index - offset(lengths, first))
        == has_start_at(lengths, first, first + 8, index)
    }
  }

  eight = lengths.chunk(group, 8)
  var marks: u64 = 0, total = 0
  for k in 0..8 {
    invariant 0 <= total == offset(lengths, first + k) - offset(lengths, first)
    invariant if total < 64 {
      every index: Int {
        has_bit(marks, index - offset(lengths, first))
          == has_start_at(lengths, first, first + k, index)
      }
    }

    marks |= u64(1) << (total % 64)
    total += eight[k]
  }

  (marks, total)
}
