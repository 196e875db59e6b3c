part of marks

proof fn Marks.counts_match_indexes(self, end: Int) {
  spec found = range_list(0, end).filter(i => @is_marked(i))

  require 0 <= end
  decreases end

  claim found.size == @count_before(end)
  claim every j in 0..found.size {
    0 <= found[j] < end and @is_marked(found[j]) and @count_before(found[j]) == j
  }

  if end > 0 { @counts_match_indexes(end - 1) }
}

// The elements that have j chosen before them are those after chosen number j - 1, up to number j.
internal proof fn Marks.counts_between_indexes(self, j: Int, i: Int) {
  require 0 < j < @indexes().size, 0 <= i
  claim @indexes()[j - 1] < @indexes()[j]
  claim (@count_before(i) == j) == (@indexes()[j - 1] < i <= @indexes()[j])

  @counts_match_indexes(@size)
  unfold @indexes()
  earlier = @indexes()[j - 1]
  later = @indexes()[j]
  if i <= earlier { packed.ones_grow(@words, i, earlier) }

  if i <= later {
    packed.ones_grow(@words, i, later)
  } else {
    packed.ones_grow(@words, later + 1, i)
  }
}

internal proof fn Marks.all_are_marked(self, end: Int) {
  require 0 < end, @count_before(end) == end
  claim end <= @indexes().size <= @size and every j in 0..end { @indexes()[j] == j }

  packed.ones_grow(@words, end, @size)
  @counts_match_indexes(@size)
  unfold @indexes()
  prove every j in 0..end { @indexes()[j] == j } by {
    if @indexes()[j] <= end { packed.ones_grow(@words, @indexes()[j], end) }
  }
}

// Whether `in_parts` has element i marked, once some parts have written their own words, and some
// have had their last words added.
spec fn is_stored<P: Parts>(parts: P, bounds: [Int], written: Int, added: Int, i: Int) -> Bool {
  any k in 0..written {
    is_marked_by(parts, bounds, k, i) and (i / 64 < bounds[k + 1] / 64 or k < added)
  }
}

proof fn bounds_are_sorted(bounds: [Int], last: Int) {
  require 0 <= last < bounds.size, every k in 0..bounds.size - 1 { bounds[k] <= bounds[k + 1] }
  decreases last
  claim every k in 0..=last {
    every j in 0..=k { bounds[j] <= bounds[k] }
  }

  if last > 0 { bounds_are_sorted(bounds, last - 1) }
}

// Ties the counts in a block's own words to the indexes of the whole.
internal proof fn Marks.indexes_in_block(self, block: Size) {
  spec first = block * blocks.size
  spec before = @count_before(first)
  spec words = @block_words(block)

  require block < blocks.count(@size)

  claim @count_before(first + blocks.size) == before + ones_before(words, blocks.size)
  claim every j in before..@count_before(first + blocks.size) {
    j < @indexes().size
      and 0 <= @indexes()[j] - first < blocks.size
      and bit_at(words, @indexes()[j] - first)
      and ones_before(words, @indexes()[j] - first) == j - before
  } by {
    @index_in_block(block, j)
  }
}

proof fn Marks.index_in_block(self, block: Size, j: Int) {
  spec first = block * blocks.size
  spec words = @block_words(block)

  require block < blocks.count(@size),
    @count_before(first) <= j < @count_before(first + blocks.size)

  claim j < @indexes().size
    and 0 <= @indexes()[j] - first < blocks.size
    and bit_at(words, @indexes()[j] - first)
    and ones_before(words, @indexes()[j] - first) == j - @count_before(first)

  if first + blocks.size <= @size {
    packed.ones_grow(@words, first + blocks.size, @size)
  } else {
    packed.ones_stay(@words, @size, first + blocks.size)
  }

  @counts_match_indexes(@size)
  unfold @indexes()
  i = @indexes()[j]
  if i < first { packed.ones_grow(@words, i, first) }
  if i >= first + blocks.size { packed.ones_grow(@words, first + blocks.size, i) }
  packed.ones_in_part(@words, words, first, i - first)
}

proof fn landings_are_in_range(marks: [u64], chosen: [u64], end: Int) {
  require 0 <= end
  claim every i in 0..end { ones_before(chosen, i) <= ones_before(chosen, end) }
}

proof fn counts_agree(word: u64, bit: Int) {
  require 0 <= bit <= 64
  decreases bit
  claim simd.ones_below(word, bit) == ones_below(word, bit)

  if bit > 0 {
    counts_agree(word, bit - 1)
    packed.ones_below_next(word, bit - 1)
  }
}

// A mark reaches a bit just if no chosen element comes between them, so they have the same place.
proof fn reaching_is_landing(marks: [u64], chosen: [u64], number: Int, comes_in: Bool, bit: Int) {
  spec first = number * 64

  require 0 <= number < chosen.size, marks.size == chosen.size, 0 <= bit <= 64
  require comes_in == lands_on(marks, chosen, first, ones_before(chosen, first))
  decreases bit

  claim reaches(marks[number], chosen[number], comes_in, bit)
    == lands_on(marks, chosen, first + bit, ones_before(chosen, first + bit))

  if bit > 0 {
    reaching_is_landing(marks, chosen, number, comes_in, bit - 1)
    landings_are_in_range(marks, chosen, first + bit - 1)
  }
}

// The marks that are packed for the chosen elements of a word, up to `bit`, are those that land
// there.
proof fn word_is_packed(
  marks: [u64],
  chosen: [u64],
  number: Int,
  comes_in: Bool,
  moved: u64,
  bit: Int,
) {
  spec first = number * 64
  spec before = ones_before(chosen, first)

  require 0 <= number < chosen.size, marks.size == chosen.size, 0 <= bit <= 64
  require comes_in == lands_on(marks, chosen, first, before)
  require are_moved(moved, marks[number], chosen[number], comes_in)
  decreases bit

  claim every j in before..ones_before(chosen, first + bit) {
    has_bit(simd.extract_bits(moved, chosen[number]), j - before)
      == lands_on(marks, chosen, first + 64, j)
  }

  if bit > 0 {
    word_is_packed(marks, chosen, number, comes_in, moved, bit - 1)
    last = first + bit - 1
    if bit_at(chosen, last) {
      j = ones_before(chosen, last)
      packed.ones_within_word(chosen, number, bit - 1)
      extracted_bit(moved, chosen[number], bit - 1)
      reaching_is_landing(marks, chosen, number, comes_in, bit - 1)
      prove every i in last + 1..first + 64 { ones_before(chosen, i) > j }
    }
  }
}

proof fn extracted_bit(word: u64, kept: u64, bit: Int) {
  require 0 <= bit < 64, has_bit(kept, bit)
  claim has_bit(simd.extract_bits(word, kept), ones_below(kept, bit)) == has_bit(word, bit)

  counts_agree(kept, bit)
}

// What one pass of `move_block` finds out.
proof fn word_is_moved(
  marks: [u64],
  chosen: [u64],
  number: Int,
  comes_in: Bool,
  moved: u64,
  goes_on: Bool,
  packed_marks: u64,
) {
  spec first = number * 64
  spec before = ones_before(chosen, first)
  spec after = ones_before(chosen, first + 64)

  require 0 <= number < chosen.size, marks.size == chosen.size
  require comes_in == lands_on(marks, chosen, first, before)
  require are_moved(moved, marks[number], chosen[number], comes_in)
  require goes_on == reaches(marks[number], chosen[number], comes_in, 64)
  require packed_marks == simd.extract_bits(moved, chosen[number])

  claim after == before + chosen[number].count_ones()
  claim goes_on == lands_on(marks, chosen, first + 64, after)
  claim every k in after - before..64 { not has_bit(packed_marks, k) }
  claim every j in before..after {
    has_bit(packed_marks, j - before) == lands_on(marks, chosen, first + 64, j)
  }

  claim every i in first..first + 64 { ones_before(chosen, i) >= before }

  packed.ones_within_word(chosen, number, 64)
  reaching_is_landing(marks, chosen, number, comes_in, 64)
  word_is_packed(marks, chosen, number, comes_in, moved, 64)
}

// A mark lands on element j of the whole just if one block's does.
proof fn blocks_move_together(move: Move, bounds: [Int], j: Int) {
  require move.chosen.has_block_bounds(bounds)
  claim (any block in 0..move.count() { is_marked_by(move, bounds, block, j) })
    == any i in 0..move.marks.size { move.marks.is_marked(i) and move.chosen.count_before(i) == j }

  prove every block in 0..move.count() {
    is_marked_by(move, bounds, block, j)
      == any i in block * blocks.size..(block + 1) * blocks.size {
        move.marks.is_marked(i) and move.chosen.count_before(i) == j
      }
  } by {
    block_moves(move, bounds, block, j)
  }

  prove every i in 0..move.marks.size {
    if move.marks.is_marked(i) and move.chosen.count_before(i) == j {
      is_marked_by(move, bounds, i / blocks.size, j)
    }
  }
}

proof fn block_moves(move: Move, bounds: [Int], block: Size, j: Int) {
  spec first = block * blocks.size

  require move.chosen.has_block_bounds(bounds), block < move.count()

  claim is_marked_by(move, bounds, block, j) == any i in first..first + blocks.size {
    move.marks.is_marked(i) and move.chosen.count_before(i) == j
  }

  chosen = move.chosen.block_words(block)
  prove every i in 0..=blocks.size {
    move.chosen.count_before(first + i) == bounds[block] + ones_before(chosen, i)
  }
}
