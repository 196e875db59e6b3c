// Moving the strands' starts through a trim, so that a strand that loses its root stays apart.

import cpu/simd
import ./blocks
import ./marking { Parts, Writer, are_clear, is_marked_by, is_written }
import ./marks { Marks }
import ./packed { bit_at, ones_before, ones_below }

part proofs/trimming

// Returns marks for just the chosen elements. A mark on an element that's dropped moves on to the
// next chosen one, if there is one.
internal fn moved_to_chosen(marks: Marks, chosen: Marks) -> Marks {
  require chosen.size == marks.size
  claim result.size == chosen.count_before(marks.size)
  claim every j in 0..result.size {
    result.is_marked(j)
      == any i in 0..marks.size { marks.is_marked(i) and chosen.count_before(i) == j }
  }

  bounds = chosen.block_bounds()
  move = Move { marks, chosen }
  prove every k in 0..move.count() { bounds[k + 1] == bounds[k] + move.size_of(k) } by {
    chosen.indexes_in_block(k)
  }

  moved = marking.in_parts(bounds, move)
  prove every j in 0..moved.size {
    moved.is_marked(j)
      == any i in 0..marks.size { marks.is_marked(i) and chosen.count_before(i) == j }
  } by {
    blocks_move_together(move, bounds, j)
  }

  moved
}

type Move { marks: read Marks, chosen: read Marks } where marks.size == chosen.size

Move is Parts {
  fn count(self) -> Size { blocks.count(@marks.size) }

  spec fn size_of(self, block: Int) -> Int {
    if 0 <= block < @count() { ones_before(@chosen.block_words(block), blocks.size) } else { 0 }
  }

  spec fn marks(self, block: Int, i: Int) -> Bool {
    0 <= block < @count()
      and lands_on(@marks.block_words(block), @chosen.block_words(block), blocks.size, i)
  }

  fn write(self, block: Size, from: Size, edit words: [u64]) -> u64 {
    (marks, chosen) = (@marks.block_words(block), @chosen.block_words(block))
    proof { packed.ones_stay(chosen, chosen.size * 64, blocks.size) }

    move_block(marks, chosen, from, edit words)
  }
}

// Whether one of the marks before `end` moves to element j of those that are chosen.
spec fn lands_on(marks: [u64], chosen: [u64], end: Int, j: Int) -> Bool {
  any i in 0..end { bit_at(marks, i) and ones_before(chosen, i) == j }
}

// Writes a block's moved marks from bit `from` on, and returns those for the word after `words`.
simd fn move_block(marks: [u64], chosen: [u64], from: Size, edit words: [u64]) -> u64 {
  spec were_clear = are_clear(old words)

  require marks.size == chosen.size
  proved require from < 64 and words.size == (from + ones_before(chosen, chosen.size * 64)) / 64
  claim if were_clear {
    every i in 0..(words.size + 1) * 64 {
      is_written(words, result, i) == lands_on(marks, chosen, marks.size * 64, i - from)
    }
  }

  var writer = Writer { next: from }, is_moving = false
  for number, kept in chosen {
    invariant writer.next == from + ones_before(chosen, number * 64)
    invariant if were_clear {
      writer.is_ready(words) and every i in 0..(words.size + 1) * 64 {
        writer.has(words, i) == (i < writer.next and lands_on(marks, chosen, number * 64, i - from))
      }
    }

    // A mark that lands on the next chosen element waits in `is_moving` until there is one.
    invariant is_moving == lands_on(marks, chosen, number * 64, writer.next - from)

    (moved, is_still_moving) = move_marks(marks[number], kept, is_moving)
    packed_marks = simd.extract_bits(moved, kept)
    proof {
      word_is_moved(marks, chosen, number, is_moving, moved, is_still_moving, packed_marks)
      packed.ones_grow(chosen, number * 64 + 64, chosen.size * 64)
    }

    is_moving = is_still_moving
    writer.append(packed_marks, kept.count_ones(), edit words)
  }

  // A mark that leaves the block lands on the next element, whichever block that comes from.
  proof landings_are_in_range(marks, chosen, marks.size * 64)
  writer.append(u64(is_moving), 0, edit words)
  writer.word
}

// Moves one word's marks up to the bits that are kept. The Bools say whether a mark comes in from
// the word before, and whether one goes on to the next.
//
// The dropped bits are 1s here, so adding a mark to them sends a carry to the kept bit above it.
inline fn move_marks(marks: u64, kept: u64, comes_in: Bool) -> (u64, Bool) {
  claim are_moved(result.0, marks, kept, comes_in) by bits
  claim result.1 == reaches(marks, kept, comes_in, 64) by bits

  dropped = ~kept
  sum = i128(dropped) + i128(marks & dropped) + i128(comes_in)
  ((u64.wrap(sum) | marks) & kept, sum >> 64 != 0)
}

spec fn are_moved(moved: u64, marks: u64, kept: u64, comes_in: Bool) -> Bool {
  every bit in 0..64 {
    has_bit(moved, bit)
      == (has_bit(kept, bit) and (has_bit(marks, bit) or reaches(marks, kept, comes_in, bit)))
  }
}

// Whether there's a mark below `bit`, or from an earlier word, with no kept bit to stop it.
spec fn reaches(marks: u64, kept: u64, comes_in: Bool, bit: Int) -> Bool {
  (comes_in and none_kept(kept, 0, bit)) or any from in 0..64 {
    from < bit and has_bit(marks, from) and none_kept(kept, from, bit)
  }
}

spec fn none_kept(kept: u64, from: Int, to: Int) -> Bool {
  every bit in 0..64 {
    if from <= bit < to { not has_bit(kept, bit) }
  }
}
