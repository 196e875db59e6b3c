// A yes or a no for each element of an array, packed 64 to a word.

import masks
import parallel
import cpu/simd
import cpu/simd512
import ./blocks
import ./packed { bit_at, ones_before, ones_below }

part proofs/marks

// Element i has bit i % 64 of word i / 64. The last word's spare bits are 0, so that whole words
// can be counted and compared.
pub type Marks { pub readonly size: Size, words: List<u64> } where words.size == (size + 63) / 64
  claim @size % 64 == 0 or @words[@size / 64] >> (@size % 64) == 0

Marks is Equal

// Marks each index in 0..size that passes the test. The test runs on all cores.
pub fn Marks.by(size: Size, is_marked: pure fn(Int) -> Bool) -> Marks {
  claim result.size == size
  claim every i in 0..size { result.has(i) == is_marked(i) }

  var words = List.filled((size + 63) / 64, u64(0))
  words.parallel_chunks(256, (start, edit chunk) => {
    invariant words.size == (size + 63) / 64
    invariant every n in 0..words.size {
      if n < start { is_word_at(words[n], n * 64, size, is_marked) }
    }

    fill_words(edit chunk, start, size, is_marked)
  })

  prove every i in 0..size { has_bit(words[i / 64], i % 64) == is_marked(i) }

  Marks { size, words }
}

// Fills the words from number `start` on. The test usually reads an array that can't be prefetched
// from here, and the processor fetches more of it at once if it's read in four places by turns.
simd fn fill_words(edit words: [u64], start: Int, size: Size, is_marked: pure fn(Int) -> Bool) {
  require 0 <= start <= (size + 63) / 64 - words.size, words.size <= 256
  claim every n in 0..words.size { is_word_at(words[n], (start + n) * 64, size, is_marked) }

  simd512.enable()
  for turn in 0..256 {
    invariant every n in 0..words.size {
      if n % 64 * 4 + n / 64 < turn { is_word_at(words[n], (start + n) * 64, size, is_marked) }
    }

    number = turn % 4 * 64 + turn / 4
    if number < words.size {
      words[number] = word_at((start + number) * 64, size, is_marked)
    }
  }
}

inline fn word_at(first: Size, size: Size, is_marked: pure fn(Int) -> Bool) -> u64 {
  claim is_word_at(result, first, size, is_marked)

  // A full word needs no test of the end, and without one a simple `is_marked` vectorizes.
  if first + 64 <= size {
    masks.bitmask_x64(bit => is_marked(first + bit))
  } else {
    masks.bitmask_x64(bit => first + bit < size and is_marked(first + bit))
  }
}

spec fn is_word_at(word: u64, first: Int, size: Size, is_marked: pure fn(Int) -> Bool) -> Bool {
  every bit in 0..64 {
    has_bit(word, bit) == (first + bit < size and is_marked(first + bit))
  }
}

// Marks the indexes whose flags are true.
pub fn Marks.of(flags: [Bool]) -> Marks {
  claim result.size == flags.size
  claim every i in 0..flags.size { result.has(i) == flags[i] }
  claim never panics
  claim terminates

  Marks.by(flags.size, i => flags[i])
}

pub fn Marks.has(self, index: Int) -> Bool {
  require 0 <= index < @size

  (@words[index / 64] >> (index % 64)) & 1 == 1
}

// Whether there's an element at this index, and it's marked.
pub spec fn Marks.is_marked(self, index: Int) -> Bool {
  claim result == (0 <= index < @size and @has(index))

  bit_at(@words, index)
}

// How many elements are marked before this index. That's where compaction puts a chosen element.
pub spec fn Marks.count_before(self, index: Int) -> Int { ones_before(@words, index) }

// The last marked element up to and including this one, or 0 if there's none.
pub spec fn Marks.last_up_to(self, index: Int) -> Int {
  claim 0 <= result <= max(index, 0) and (result == 0 or @is_marked(result))
  claim every later in result + 1..index + 1 { not @is_marked(later) }

  packed.last_one(@words, index)
}

// The indexes of the marked elements, in order.
pub spec fn Marks.indexes(self) -> [Int] {
  opaque

  claim result.size == @count_before(@size)
  claim every j in 0..result.size { 0 <= result[j] < @size }

  proof @counts_match_indexes(@size)

  range_list(0, @size).filter(i => @is_marked(i))
}

// Returns how many elements are marked.
pub fn Marks.count(self) -> Int {
  claim result == @count_before(@size)
  claim never panics
  claim terminates

  proof {
    packed.ones_by_word(@words, @words.size)
    packed.ones_stay(@words, @size, @words.size * 64)
  }

  @words.sum(word => word.count_ones())
}

// Returns the words for a block, the last of which may be short.
internal fn Marks.block_words(self, block: Size) -> [u64] {
  require block < blocks.count(@size)
  claim result.size == (min(blocks.size, @size - block * blocks.size) + 63) / 64
  claim every i in 0..blocks.size { bit_at(result, i) == @is_marked(block * blocks.size + i) }

  @words.chunk_up_to(block, blocks.size / 64)
}

internal spec fn Marks.has_block_bounds(self, bounds: [Int]) -> Bool {
  bounds.size == blocks.count(@size) + 1
    and bounds[0] == 0
    and bounds[bounds.size - 1] == @count_before(@size)
    and (every block in 0..bounds.size { bounds[block] == @count_before(block * blocks.size) })
    and every k in 0..bounds.size {
      every j in 0..k { bounds[j] <= bounds[k] }
    }
}

// Returns how many elements are marked before each block, and then in all.
internal fn Marks.block_bounds(self) -> List<Size> {
  claim @has_block_bounds(result)

  // These say again what removes guards from its callers.
  claim result.size == blocks.count(@size) + 1 and result[0] == 0
  claim every k in 1..result.size { result[k - 1] <= result[k] }
  claim every k in 0..result.size { result[k] <= result[result.size - 1] }

  counts = parallel.filled_by(blocks.count(@size), block => @count_in_block(block))
  bounds = blocks.bounds(counts) else never
  prove every block in 0..bounds.size { bounds[block] == @count_before(block * blocks.size) }
  proof packed.ones_stay(@words, @size, blocks.count(@size) * blocks.size)

  bounds
}

simd fn Marks.count_in_block(self, block: Size) -> Size {
  require block < blocks.count(@size)
  claim result <= blocks.size
  claim result == @count_before((block + 1) * blocks.size) - @count_before(block * blocks.size)

  words = @block_words(block)
  proof {
    packed.ones_by_word(words, words.size)
    packed.ones_stay(words, words.size * 64, blocks.size)
    packed.ones_in_part(@words, words, block * blocks.size, blocks.size)
  }

  words.sum(word => word.count_ones())
}

// Returns how far into a block its first mark is, or none if it has no mark.
internal fn Marks.first_in_block(self, block: Size) -> Int? {
  require block < blocks.count(@size)
  claim if result is some(i) { @is_marked(block * blocks.size + i) }
  claim if result is some(i) { 0 <= i < blocks.size and block * blocks.size + i < @size }
  claim every i in 0..(result else blocks.size) { not @is_marked(block * blocks.size + i) }

  words = @block_words(block)
  number = try words.find_where(word => word != 0)
  number * 64 + masks.first_set_bit(words[number])
}

// Returns the first marked element in `from..to`, or `to` if there's none.
internal inline fn Marks.first_between(self, from: Size, to: Size) -> Size {
  require from <= to <= @size
  claim from <= result <= to
  claim result == to or @is_marked(result)
  claim every i in from..result { not @is_marked(i) }

  var at = from
  while at < to {
    later = @words[at / 64] >> (at % 64)
    if later != 0 { return min(at + masks.first_set_bit(later), to) }
    at = min((at / 64 + 1) * 64, to)
  }

  to
}

// Returns the last marked element in `from..to`, if there is one.
internal fn Marks.last_between(self, from: Size, to: Size) -> Size? {
  require from <= to <= @size
  claim if result is some(found) { from <= found < to }
  claim if result is some(found) { @is_marked(found) }
  claim every i in from..to {
    if @is_marked(i) { result is some(found) and i <= found }
  }

  var end = to
  while end > from {
    invariant end <= to and every i in end..to { not @is_marked(i) }

    first = (end - 1) / 64 * 64
    if last_set_bit(@words[first / 64], end - first) is some(bit) {
      return if first + bit >= from { first + bit } else { none }
    }

    end = first
  }

  none
}

// Returns the last of a word's first `count` bits that's set.
inline fn last_set_bit(word: u64, count: Int) -> Int? {
  require 0 < count <= 64
  claim if result is some(bit) { 0 <= bit < count and has_bit(word, bit) } by bits
  claim every bit in 0..64 {
    if (result else -1) < bit < count { not has_bit(word, bit) }
  } by bits

  earlier = word <<% (64 - count)
  if earlier == 0 { none } else { count - 1 - earlier.leading_zeros() }
}

// Returns the marks of just the elements in `from..to`.
internal fn Marks.slice(self, from: Size, to: Size) -> Marks {
  require from <= to <= @size
  claim result.size == to - from
  claim every i in 0..result.size { result.is_marked(i) == @is_marked(from + i) }

  size = to - from
  Marks.of_words(size, List.filled_by(size / 64 + 1, number => @word_from(from + number * 64)))
}

// Returns the marks of the 64 elements from this one on. There are none past the last element.
inline fn Marks.word_from(self, first: Size) -> u64 {
  claim every bit in 0..64 { has_bit(result, bit) == @is_marked(first + bit) }

  (low, high) = (@words.get(first / 64) else 0, @words.get(first / 64 + 1) else 0)
  (low >> (first % 64)) | ((high <<% 1) <<% (63 - first % 64))
}

// Marks that can be written in parts, side by side. The parts needn't end between words.
internal trait Parts {
  count(self) -> Size uses nothing

  // How many elements a part has.
  spec size_of(self, part: Int) -> Int

  // Whether a part marks its element i. It may also mark the element just after its last.
  spec marks(self, part: Int, i: Int) -> Bool

  // Writes a part's marks from bit `from` of `words` on. The word in which the part ends belongs to
  // a later part, so it returns its marks for that one.
  //
  // The words have to be clear, but that isn't a `proved require`. A pass of a parallel loop has to
  // meet those whatever the other passes have done, which an importer's proof may fail to show.
  write(self, part: Size, from: Size, edit words: [u64]) -> u64 uses nothing
    require part < @count()
    proved require from < 64 and words.size == (from + @size_of(part)) / 64
    claim if are_clear(old words) {
      every i in 0..(words.size + 1) * 64 {
        is_written(words, result, i) == (0 <= i - from <= @size_of(part) and @marks(part, i - from))
      }
    }
}

internal spec fn are_clear(words: [u64]) -> Bool {
  every n in 0..words.size { words[n] == 0 }
}

// Whether a part marks this element of the whole.
internal spec fn is_marked_by<P: Parts>(parts: P, bounds: [Int], part: Int, index: Int) -> Bool {
  0 <= part < bounds.size - 1
    and bounds[part] <= index <= bounds[part + 1]
    and parts.marks(part, index - bounds[part])
}

// Builds marks on all cores. Part k starts at element bounds[k], and a mark past the last element
// is dropped.
internal fn Marks.in_parts<P: Parts>(bounds: [Size], parts: P) -> Marks {
  require bounds.size > 0, bounds.size == parts.count() + 1
  require every k in 0..bounds.size { bounds[k] <= bounds[bounds.size - 1] }
  proved require bounds[0] == 0
  proved require every k in 0..parts.count() {
    bounds[k] <= bounds[k + 1] == bounds[k] + parts.size_of(k)
  }

  claim result.size == bounds[bounds.size - 1]
  claim every i in 0..result.size {
    result.is_marked(i) == any part in 0..parts.count() { is_marked_by(parts, bounds, part, i) }
  }

  size = bounds[bounds.size - 1]
  var words = List.filled(size / 64 + 1, u64(0))
  proof bounds_are_sorted(bounds, bounds.size - 1)

  // allow(slow-guard): it checks one bound for each part.
  last_words = parallel.map_parts(edit words, bounds.map(bound => bound / 64), (part, edit own) => {
    invariant words.size == size / 64 + 1
    invariant every n in bounds[part] / 64..words.size { words[n] == 0 }
    invariant every i in 0..words.size * 64 {
      bit_at(words, i) == is_stored(parts, bounds, part, 0, i)
    }

    parts.write(part, bounds[part] % 64, edit own)
  })

  prove every k in 0..last_words.size {
    every bit in 0..64 {
      has_bit(last_words[k], bit) == is_marked_by(parts, bounds, k, bounds[k + 1] / 64 * 64 + bit)
    }
  }

  for part, word in last_words {
    invariant words.size == size / 64 + 1
    invariant every i in 0..words.size * 64 {
      bit_at(words, i) == is_stored(parts, bounds, last_words.size, part, i)
    }

    add_word(edit words, bounds[part + 1] / 64, word)
  }

  Marks.of_words(size, words)
}

inline fn add_word(edit words: [u64], number: Size, word: u64) {
  require number < words.size
  claim every i in 0..words.size * 64 {
    bit_at(words, i) == (bit_at(old words, i) or has_bit(word, i - number * 64))
  }

  words[number] |= word
}

// Drops any marks past the last element.
fn Marks.of_words(size: Size, take words: List<u64>) -> Marks {
  require words.size == size / 64 + 1
  claim result.size == size
  claim every i in 0..size { result.is_marked(i) == bit_at(words, i) }

  words[size / 64] &= (u64(1) << (size % 64)) - 1
  words.truncate((size + 63) / 64)
  Marks { size, words }
}

// Bit i of a part's words, and then of the word in which the part ends.
internal spec fn is_written(words: [u64], last_word: u64, i: Int) -> Bool {
  bit_at(words, i) or has_bit(last_word, i - words.size * 64)
}

// Writes marks in order. `word` has those so far in the word that holds element `next`.
internal data Writer { next: Size, word: u64 = 0 }

// Whether the writer has marked element i of `words`, or of the word after them.
internal spec fn Writer.has(self, words: [u64], i: Int) -> Bool {
  if i / 64 == @next / 64 { has_bit(@word, i % 64) } else { bit_at(words, i) }
}

// The words that the writer hasn't come to are still 0, so a long run can skip them.
internal spec fn Writer.is_ready(self, words: [u64]) -> Bool {
  @next / 64 <= words.size and every n in @next / 64 + 1..words.size { words[n] == 0 }
}

// Moves on by `count` elements, whose marks are `marks`. If they're more than 64, only the first
// may be marked. The word after `words` is never stored, and is left in the writer.
internal inline fn Writer.append(edit self, marks: u64, count: Int, edit words: [u64]) {
  proved require 0 <= count and (@next + count) / 64 <= words.size
  proved require marks <= 1 or (count <= 64 and every k in count + 1..64 { not has_bit(marks, k) })
  claim @next == old @next + count
  claim if (old self).is_ready(old words) {
    @is_ready(words) and every i in 0..(words.size + 1) * 64 {
      @has(words, i) == ((old self).has(old words, i) or has_bit(marks, i - old @next))
    }
  }

  (number, bit) = (@next / 64, @next % 64)
  @word |= marks <<% bit
  if number < words.size { words[number] = @word }
  @next += count

  // This is a choice of values, since a branch here would often be guessed wrong.
  spilled = (marks >> 1) >> (63 - bit)
  @word = if @next / 64 == number { @word } else { spilled }
}

internal fn Marks.mark(edit self, index: Int) {
  require 0 <= index < @size
  claim @size == old @size
  claim every i in 0..@size { @has(i) == (i == index or (old self).has(i)) }

  @words[index / 64] |= u64(1) << (index % 64)
}

// Returns marks for just the chosen elements. A mark on an element that's dropped moves on to the
// next chosen one, if there is one.
internal fn Marks.moved_to_chosen(self, chosen: Marks) -> Marks {
  require chosen.size == @size
  claim result.size == chosen.count_before(@size)
  claim every j in 0..result.size {
    result.is_marked(j) == any i in 0..@size { @is_marked(i) and chosen.count_before(i) == j }
  }

  bounds = chosen.block_bounds()
  move = Move { marks: self, chosen }
  prove every k in 0..move.count() { bounds[k + 1] == bounds[k] + move.size_of(k) } by {
    chosen.indexes_in_block(k)
  }

  moved = Marks.in_parts(bounds, move)
  prove every j in 0..moved.size {
    moved.is_marked(j) == any i in 0..@size { @is_marked(i) and chosen.count_before(i) == j }
  } by {
    blocks_move_together(move, bounds, j)
  }

  moved
}

type Move { marks: read Marks, chosen: read Marks } where marks.size == chosen.size

Move is Parts {
  fn count(self) -> Size { blocks.count(@marks.size) }

  spec fn size_of(self, block: Int) -> Int {
    if 0 <= block < @count() { ones_before(@chosen.block_words(block), blocks.size) } else { 0 }
  }

  spec fn marks(self, block: Int, i: Int) -> Bool {
    0 <= block < @count()
      and lands_on(@marks.block_words(block), @chosen.block_words(block), blocks.size, i)
  }

  fn write(self, block: Size, from: Size, edit words: [u64]) -> u64 {
    (marks, chosen) = (@marks.block_words(block), @chosen.block_words(block))
    proof { packed.ones_stay(chosen, chosen.size * 64, blocks.size) }

    move_block(marks, chosen, from, edit words)
  }
}

// Whether one of the marks before `end` moves to element j of those that are chosen.
spec fn lands_on(marks: [u64], chosen: [u64], end: Int, j: Int) -> Bool {
  any i in 0..end { bit_at(marks, i) and ones_before(chosen, i) == j }
}

// Writes a block's moved marks from bit `from` on, and returns those for the word after `words`.
simd fn move_block(marks: [u64], chosen: [u64], from: Size, edit words: [u64]) -> u64 {
  spec were_clear = are_clear(old words)

  require marks.size == chosen.size
  proved require from < 64 and words.size == (from + ones_before(chosen, chosen.size * 64)) / 64
  claim if were_clear {
    every i in 0..(words.size + 1) * 64 {
      is_written(words, result, i) == lands_on(marks, chosen, marks.size * 64, i - from)
    }
  }

  var writer = Writer { next: from }, is_moving = false
  for number, kept in chosen {
    invariant writer.next == from + ones_before(chosen, number * 64)
    invariant if were_clear {
      writer.is_ready(words) and every i in 0..(words.size + 1) * 64 {
        writer.has(words, i) == (i < writer.next and lands_on(marks, chosen, number * 64, i - from))
      }
    }

    // A mark that lands on the next chosen element waits in `is_moving` until there is one.
    invariant is_moving == lands_on(marks, chosen, number * 64, writer.next - from)

    (moved, is_still_moving) = move_marks(marks[number], kept, is_moving)
    packed_marks = simd.extract_bits(moved, kept)
    proof {
      word_is_moved(marks, chosen, number, is_moving, moved, is_still_moving, packed_marks)
      packed.ones_grow(chosen, number * 64 + 64, chosen.size * 64)
    }

    is_moving = is_still_moving
    writer.append(packed_marks, kept.count_ones(), edit words)
  }

  // A mark that leaves the block lands on the next element, whichever block that comes from.
  proof landings_are_in_range(marks, chosen, marks.size * 64)
  writer.append(u64(is_moving), 0, edit words)
  writer.word
}

// Moves one word's marks up to the bits that are kept. The Bools say whether a mark comes in from
// the word before, and whether one goes on to the next.
//
// The dropped bits make runs of 1s. Adding a mark to a run sends a carry to the kept bit above it.
inline fn move_marks(marks: u64, kept: u64, comes_in: Bool) -> (u64, Bool) {
  claim are_moved(result.0, marks, kept, comes_in) by bits
  claim result.1 == reaches(marks, kept, comes_in, 64) by bits

  dropped = ~kept
  sum = i128(dropped) + i128(marks & dropped) + i128(comes_in)
  ((u64.wrap(sum) | marks) & kept, sum >> 64 != 0)
}

spec fn are_moved(moved: u64, marks: u64, kept: u64, comes_in: Bool) -> Bool {
  every bit in 0..64 {
    has_bit(moved, bit)
      == (has_bit(kept, bit) and (has_bit(marks, bit) or reaches(marks, kept, comes_in, bit)))
  }
}

// Whether there's a mark below `bit`, or from an earlier word, with no kept bit to stop it.
spec fn reaches(marks: u64, kept: u64, comes_in: Bool, bit: Int) -> Bool {
  (comes_in and none_kept(kept, 0, bit)) or any from in 0..64 {
    from < bit and has_bit(marks, from) and none_kept(kept, from, bit)
  }
}

spec fn none_kept(kept: u64, from: Int, to: Int) -> Bool {
  every bit in 0..64 {
    if from <= bit < to { not has_bit(kept, bit) }
  }
}
