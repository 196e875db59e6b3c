// What claims say about bits that are packed 64 to a word, and the lemmas about them.

// Bit i is bit i % 64 of word i / 64. There are none outside the words.
pub spec fn bit_at(words: [u64], i: Int) -> Bool {
  0 <= i < words.size * 64 and has_bit(words[i / 64], i % 64)
}

// How many of the bits before `end` are set.
pub spec fn ones_before(words: [u64], end: Int) -> Int {
  claim 0 <= result <= max(end, 0)

  if end <= 0 { 0 } else { ones_before(words, end - 1) + Int(bit_at(words, end - 1)) }
}

// The last bit that's set, up to and including bit i, or 0 if there's none.
pub spec fn last_one(words: [u64], i: Int) -> Int {
  claim 0 <= result <= max(i, 0) and (result == 0 or bit_at(words, result))
  claim every later in result + 1..i + 1 { not bit_at(words, later) }

  if i <= 0 { 0 } else if bit_at(words, i) { i } else { last_one(words, i - 1) }
}

// How many of a word's bits below `bit` are set, as the processor counts them.
pub spec fn ones_below(word: u64, bit: Int) -> Int {
  require 0 <= bit <= 64

  if bit == 64 { word.count_ones() } else { (word & ((u64(1) << bit) - 1)).count_ones() }
}

pub proof fn ones_below_next(word: u64, bit: Int) {
  require 0 <= bit < 64
  claim ones_below(word, bit + 1) == ones_below(word, bit) + Int(has_bit(word, bit))
}

pub proof fn ones_within_word(words: [u64], number: Int, bit: Int) {
  require 0 <= number < words.size, 0 <= bit <= 64
  decreases bit
  claim ones_before(words, number * 64 + bit)
    == ones_before(words, number * 64) + ones_below(words[number], bit)

  if bit > 0 {
    ones_within_word(words, number, bit - 1)
    ones_below_next(words[number], bit - 1)
  }
}

pub proof fn ones_grow(words: [u64], from: Int, to: Int) {
  require 0 <= from <= to
  decreases to
  claim ones_before(words, from) <= ones_before(words, to) <= ones_before(words, from) + to - from
  claim if from < to and bit_at(words, from) { ones_before(words, from) < ones_before(words, to) }

  if from < to { ones_grow(words, from, to - 1) }
}

pub proof fn ones_stay(words: [u64], from: Int, to: Int) {
  require 0 <= from <= to, every i in from..to { not bit_at(words, i) }
  decreases to
  claim ones_before(words, to) == ones_before(words, from)

  if from < to { ones_stay(words, from, to - 1) }
}

// `slice` is `words` from bit `first` on, for at least `end` bits.
pub proof fn ones_in_slice(words: [u64], slice: [u64], first: Int, end: Int) {
  require 0 <= first, 0 <= end, every i in 0..end { bit_at(slice, i) == bit_at(words, first + i) }
  decreases end
  claim ones_before(words, first + end) == ones_before(words, first) + ones_before(slice, end)

  if end > 0 { ones_in_slice(words, slice, first, end - 1) }
}

pub proof fn ones_by_word(words: [u64], count: Int) {
  require 0 <= count <= words.size
  decreases count
  claim ones_before(words, count * 64) == words[..count].sum(word => word.count_ones())

  if count > 0 {
    ones_by_word(words, count - 1)
    ones_within_word(words, count - 1, 64)
  }
}
