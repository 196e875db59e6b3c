part of trimming

proof fn landings_are_in_range(marks: [u64], chosen: [u64], end: Int) {
  require 0 <= end
  claim every i in 0..end { ones_before(chosen, i) <= ones_before(chosen, end) }
}

proof fn counts_agree(word: u64, bit: Int) {
  require 0 <= bit <= 64
  decreases bit
  claim simd.ones_below(word, bit) == ones_below(word, bit)

  if bit > 0 {
    counts_agree(word, bit - 1)
    packed.ones_below_next(word, bit - 1)
  }
}

// A mark reaches a bit just if no chosen element comes between them, so they have the same place.
proof fn reaching_is_landing(marks: [u64], chosen: [u64], number: Int, comes_in: Bool, bit: Int) {
  spec first = number * 64

  require 0 <= number < chosen.size, marks.size == chosen.size, 0 <= bit <= 64
  require comes_in == lands_on(marks, chosen, first, ones_before(chosen, first))
  decreases bit

  claim reaches(marks[number], chosen[number], comes_in, bit)
    == lands_on(marks, chosen, first + bit, ones_before(chosen, first + bit))

  if bit > 0 {
    reaching_is_landing(marks, chosen, number, comes_in, bit - 1)
    landings_are_in_range(marks, chosen, first + bit - 1)
  }
}

// The marks that are packed for the chosen elements of a word, up to `bit`, are those that land
// there.
proof fn word_is_packed(
  marks: [u64],
  chosen: [u64],
  number: Int,
  comes_in: Bool,
  moved: u64,
  bit: Int,
) {
  spec first = number * 64
  spec before = ones_before(chosen, first)

  require 0 <= number < chosen.size, marks.size == chosen.size, 0 <= bit <= 64
  require comes_in == lands_on(marks, chosen, first, before)
  require are_moved(moved, marks[number], chosen[number], comes_in)
  decreases bit

  claim every j in before..ones_before(chosen, first + bit) {
    has_bit(simd.extract_bits(moved, chosen[number]), j - before)
      == lands_on(marks, chosen, first + 64, j)
  }

  if bit > 0 {
    word_is_packed(marks, chosen, number, comes_in, moved, bit - 1)
    last = first + bit - 1
    if bit_at(chosen, last) {
      j = ones_before(chosen, last)
      packed.ones_within_word(chosen, number, bit - 1)
      extracted_bit(moved, chosen[number], bit - 1)
      reaching_is_landing(marks, chosen, number, comes_in, bit - 1)
      prove every i in last + 1..first + 64 { ones_before(chosen, i) > j }
    }
  }
}

proof fn extracted_bit(word: u64, kept: u64, bit: Int) {
  require 0 <= bit < 64, has_bit(kept, bit)
  claim has_bit(simd.extract_bits(word, kept), ones_below(kept, bit)) == has_bit(word, bit)

  counts_agree(kept, bit)
}

// What one pass of `move_block` finds out.
proof fn word_is_moved(
  marks: [u64],
  chosen: [u64],
  number: Int,
  comes_in: Bool,
  moved: u64,
  goes_on: Bool,
  packed_marks: u64,
) {
  spec first = number * 64
  spec before = ones_before(chosen, first)
  spec after = ones_before(chosen, first + 64)

  require 0 <= number < chosen.size, marks.size == chosen.size
  require comes_in == lands_on(marks, chosen, first, before)
  require are_moved(moved, marks[number], chosen[number], comes_in)
  require goes_on == reaches(marks[number], chosen[number], comes_in, 64)
  require packed_marks == simd.extract_bits(moved, chosen[number])

  claim after == before + chosen[number].count_ones()
  claim goes_on == lands_on(marks, chosen, first + 64, after)
  claim every k in after - before..64 { not has_bit(packed_marks, k) }
  claim every j in before..after {
    has_bit(packed_marks, j - before) == lands_on(marks, chosen, first + 64, j)
  }

  claim every i in first..first + 64 { ones_before(chosen, i) >= before }

  packed.ones_within_word(chosen, number, 64)
  reaching_is_landing(marks, chosen, number, comes_in, 64)
  word_is_packed(marks, chosen, number, comes_in, moved, 64)
}

// A mark lands on element j of the whole just if one block's does.
proof fn blocks_move_together(move: Move, bounds: [Int], j: Int) {
  require move.chosen.has_block_bounds(bounds)
  claim (any block in 0..move.count() { is_marked_by(move, bounds, block, j) })
    == any i in 0..move.marks.size { move.marks.is_marked(i) and move.chosen.count_before(i) == j }

  prove every block in 0..move.count() {
    is_marked_by(move, bounds, block, j)
      == any i in block * blocks.size..(block + 1) * blocks.size {
        move.marks.is_marked(i) and move.chosen.count_before(i) == j
      }
  } by {
    block_moves(move, bounds, block, j)
  }

  prove every i in 0..move.marks.size {
    if move.marks.is_marked(i) and move.chosen.count_before(i) == j {
      is_marked_by(move, bounds, i / blocks.size, j)
    }
  }
}

proof fn block_moves(move: Move, bounds: [Int], block: Size, j: Int) {
  spec first = block * blocks.size

  require move.chosen.has_block_bounds(bounds), block < move.count()

  claim is_marked_by(move, bounds, block, j) == any i in first..first + blocks.size {
    move.marks.is_marked(i) and move.chosen.count_before(i) == j
  }

  chosen = move.chosen.block_words(block)
  prove every i in 0..=blocks.size {
    move.chosen.count_before(first + i) == bounds[block] + ones_before(chosen, i)
  }
}
