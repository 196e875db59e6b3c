// A yes or a no for each element of an array, packed 64 to a word.

import masks
import parallel
import cpu/simd512
import ./blocks
import ./packed { bit_at, ones_before, ones_below }

part proofs/marks

// Element i has bit i % 64 of word i / 64. The last word's spare bits are 0, so that whole words
// can be counted and compared.
pub type Marks { pub readonly size: Size, words: List<u64> } where words.size == (size + 63) / 64
  claim @size % 64 == 0 or @words[@size / 64] >> (@size % 64) == 0

Marks is Equal

// A test usually reads an array that can't be prefetched from here, and the processor fetches more
// of it at once if it's read in several places by turns. So `Marks.by` gives a thread a few blocks'
// words at a time, and `fill_words` takes one word from each of those blocks in turn.
const blocks_at_once = 4
const words_in_block = blocks.size / 64
const words_at_once = blocks_at_once * words_in_block

// Marks each index in 0..size that passes the test. The test runs on all cores.
pub fn Marks.by(size: Size, is_marked: pure fn(Int) -> Bool) -> Marks {
  claim result.size == size
  claim every i in 0..size { result.has(i) == is_marked(i) }

  var words = List.filled((size + 63) / 64, u64(0))
  words.parallel_chunks(words_at_once, (start, edit chunk) => {
    invariant words.size == (size + 63) / 64
    invariant every n in 0..words.size {
      if n < start { is_word_at(words[n], n * 64, size, is_marked) }
    }

    fill_words(edit chunk, start, size, is_marked)
  })

  prove every i in 0..size { has_bit(words[i / 64], i % 64) == is_marked(i) }

  Marks { size, words }
}

// Fills the words from number `start` on.
simd fn fill_words(edit words: [u64], start: Int, size: Size, is_marked: pure fn(Int) -> Bool) {
  require 0 <= start <= (size + 63) / 64 - words.size, words.size <= words_at_once
  claim every n in 0..words.size { is_word_at(words[n], (start + n) * 64, size, is_marked) }

  simd512.enable()
  for turn in 0..words_at_once {
    invariant every n in 0..words.size {
      if n % words_in_block * blocks_at_once + n / words_in_block < turn {
        is_word_at(words[n], (start + n) * 64, size, is_marked)
      }
    }

    number = turn % blocks_at_once * words_in_block + turn / blocks_at_once
    if number < words.size {
      words[number] = word_at((start + number) * 64, size, is_marked)
    }
  }
}

inline fn word_at(first: Size, size: Size, is_marked: pure fn(Int) -> Bool) -> u64 {
  claim is_word_at(result, first, size, is_marked)

  // A full word needs no test of the end, and without one a simple `is_marked` vectorizes.
  if first + 64 <= size {
    masks.bitmask_x64(bit => is_marked(first + bit))
  } else {
    masks.bitmask_x64(bit => first + bit < size and is_marked(first + bit))
  }
}

spec fn is_word_at(word: u64, first: Int, size: Size, is_marked: pure fn(Int) -> Bool) -> Bool {
  every bit in 0..64 {
    has_bit(word, bit) == (first + bit < size and is_marked(first + bit))
  }
}

// Marks the indexes whose flags are true.
pub fn Marks.of(flags: [Bool]) -> Marks {
  claim result.size == flags.size
  claim every i in 0..flags.size { result.has(i) == flags[i] }
  claim never panics
  claim terminates

  Marks.by(flags.size, i => flags[i])
}

// Drops any marks past the last element.
internal fn Marks.of_words(size: Size, take words: List<u64>) -> Marks {
  require words.size == size / 64 + 1
  claim result.size == size
  claim every i in 0..size { result.is_marked(i) == bit_at(words, i) }

  words[size / 64] &= (u64(1) << (size % 64)) - 1
  words.truncate((size + 63) / 64)
  Marks { size, words }
}

pub fn Marks.has(self, index: Int) -> Bool {
  require 0 <= index < @size

  (@words[index / 64] >> (index % 64)) & 1 == 1
}

internal fn Marks.mark(edit self, index: Int) {
  require 0 <= index < @size
  claim @size == old @size
  claim every i in 0..@size { @has(i) == (i == index or (old self).has(i)) }

  @words[index / 64] |= u64(1) << (index % 64)
}

// Whether there's an element at this index, and it's marked.
pub spec fn Marks.is_marked(self, index: Int) -> Bool {
  claim result == (0 <= index < @size and @has(index))

  bit_at(@words, index)
}

// How many elements are marked before this index. That's where compaction puts a chosen element.
pub spec fn Marks.count_before(self, index: Int) -> Int { ones_before(@words, index) }

// The last marked element up to and including this one, or 0 if there's none.
pub spec fn Marks.last_up_to(self, index: Int) -> Int {
  claim 0 <= result <= max(index, 0) and (result == 0 or @is_marked(result))
  claim every later in result + 1..index + 1 { not @is_marked(later) }

  packed.last_one(@words, index)
}

// The indexes of the marked elements, in order.
pub spec fn Marks.indexes(self) -> [Int] {
  opaque

  claim result.size == @count_before(@size)
  claim every j in 0..result.size { 0 <= result[j] < @size }

  proof @counts_match_indexes(@size)

  range_list(0, @size).filter(i => @is_marked(i))
}

// Returns how many elements are marked.
pub fn Marks.count(self) -> Int {
  claim result == @count_before(@size)
  claim never panics
  claim terminates

  proof {
    packed.ones_by_word(@words, @words.size)
    packed.ones_stay(@words, @size, @words.size * 64)
  }

  @words.sum(word => word.count_ones())
}

// Returns the words for a block, the last of which may be short.
internal fn Marks.block_words(self, block: Size) -> [u64] {
  require block < blocks.count(@size)
  claim result.size == (min(blocks.size, @size - block * blocks.size) + 63) / 64
  claim every i in 0..blocks.size { bit_at(result, i) == @is_marked(block * blocks.size + i) }

  @words.chunk_up_to(block, words_in_block)
}

internal spec fn Marks.has_block_bounds(self, bounds: [Int]) -> Bool {
  bounds.size == blocks.count(@size) + 1
    and bounds[0] == 0
    and bounds[bounds.size - 1] == @count_before(@size)
    and (every block in 0..bounds.size { bounds[block] == @count_before(block * blocks.size) })
    and every k in 0..bounds.size {
      every j in 0..k { bounds[j] <= bounds[k] }
    }
}

// Returns how many elements are marked before each block, and then in all.
internal fn Marks.block_bounds(self) -> List<Size> {
  claim @has_block_bounds(result)

  // These say again what removes guards from its callers.
  claim result.size == blocks.count(@size) + 1 and result[0] == 0
  claim every k in 1..result.size { result[k - 1] <= result[k] }
  claim every k in 0..result.size { result[k] <= result[result.size - 1] }

  counts = parallel.filled_by(blocks.count(@size), block => @count_in_block(block))
  bounds = blocks.bounds(counts) else never
  prove every block in 0..bounds.size { bounds[block] == @count_before(block * blocks.size) }
  proof packed.ones_stay(@words, @size, blocks.count(@size) * blocks.size)

  bounds
}

simd fn Marks.count_in_block(self, block: Size) -> Size {
  require block < blocks.count(@size)
  claim result <= blocks.size
  claim result == @count_before((block + 1) * blocks.size) - @count_before(block * blocks.size)

  words = @block_words(block)
  proof {
    packed.ones_by_word(words, words.size)
    packed.ones_stay(words, words.size * 64, blocks.size)
    packed.ones_in_slice(@words, words, block * blocks.size, blocks.size)
  }

  words.sum(word => word.count_ones())
}

// Returns the first marked element in `from..to`, or `to` if there's none.
internal inline fn Marks.first_between(self, from: Size, to: Size) -> Size {
  require from <= to <= @size
  claim from <= result <= to
  claim result == to or @is_marked(result)
  claim every i in from..result { not @is_marked(i) }

  if from == to { return to }
  nearby = @words[from / 64] >> (from % 64)
  if nearby != 0 { return min(from + masks.first_set_bit(nearby), to) }

  for number in from / 64 + 1..=(to - 1) / 64 {
    word = @words[number]
    if word != 0 { return min(number * 64 + masks.first_set_bit(word), to) }
  }

  to
}

// Returns the last marked element in `from..to`, if there is one.
internal fn Marks.last_between(self, from: Size, to: Size) -> Size? {
  require from <= to <= @size
  claim if result is some(found) { from <= found < to }
  claim if result is some(found) { @is_marked(found) }
  claim every i in from..to {
    if @is_marked(i) { result is some(found) and i <= found }
  }

  var end = to
  while end > from {
    invariant end <= to and every i in end..to { not @is_marked(i) }

    first = (end - 1) / 64 * 64
    if last_set_bit(@words[first / 64], end - first) is some(bit) {
      return if first + bit >= from { first + bit } else { none }
    }

    end = first
  }

  none
}

// Returns the last of a word's first `count` bits that's set.
inline fn last_set_bit(word: u64, count: Int) -> Int? {
  require 0 < count <= 64
  claim if result is some(bit) { 0 <= bit < count and has_bit(word, bit) } by bits
  claim every bit in 0..64 {
    if (result else -1) < bit < count { not has_bit(word, bit) }
  } by bits

  earlier = word <<% (64 - count)
  if earlier == 0 { none } else { count - 1 - earlier.leading_zeros() }
}

// Returns the marks of just the elements in `from..to`.
internal fn Marks.slice(self, from: Size, to: Size) -> Marks {
  require from <= to <= @size
  claim result.size == to - from
  claim every i in 0..result.size { result.is_marked(i) == @is_marked(from + i) }

  size = to - from
  Marks.of_words(size, List.filled_by(size / 64 + 1, number => @word_from(from + number * 64)))
}

// Returns the marks of the 64 elements from this one on. There are none past the last element.
inline fn Marks.word_from(self, first: Size) -> u64 {
  claim every bit in 0..64 { has_bit(result, bit) == @is_marked(first + bit) }

  (low, high) = (@words.get(first / 64) else 0, @words.get(first / 64 + 1) else 0)
  (low >> (first % 64)) | ((high <<% 1) <<% (63 - first % 64))
}
