// Writing one set of marks on all cores. Each block of a job's input writes its part of the marks.

import parallel
import ./marks { Marks }
import ./packed { bit_at }

part proofs/marking

// Marks that can be written in parts, side by side. The parts needn't end between words.
internal trait Parts {
  count(self) -> Size uses nothing

  // How many elements a part has.
  spec size_of(self, part: Int) -> Int

  // Whether a part marks its element i. It may also mark the element just after its last.
  spec marks(self, part: Int, i: Int) -> Bool

  // Writes a part's marks from bit `from` of `words` on. The word in which the part ends belongs to
  // a later part, so it returns its marks for that one.
  //
  // The words have to be clear, but that isn't a `proved require`. A pass of a parallel loop has to
  // meet those whatever the other passes have done, which an importer's proof may fail to show.
  write(self, part: Size, from: Size, edit words: [u64]) -> u64 uses nothing
    require part < @count()
    proved require from < 64 and words.size == (from + @size_of(part)) / 64
    claim if are_clear(old words) {
      every i in 0..(words.size + 1) * 64 {
        is_written(words, result, i) == (0 <= i - from <= @size_of(part) and @marks(part, i - from))
      }
    }
}

internal spec fn are_clear(words: [u64]) -> Bool {
  every n in 0..words.size { words[n] == 0 }
}

// Whether a part marks this element of the whole.
internal spec fn is_marked_by<P: Parts>(parts: P, bounds: [Int], part: Int, index: Int) -> Bool {
  0 <= part < bounds.size - 1
    and bounds[part] <= index <= bounds[part + 1]
    and parts.marks(part, index - bounds[part])
}

// Builds marks on all cores. Part k starts at element bounds[k], and a mark past the last element
// is dropped.
internal fn in_parts<P: Parts>(bounds: [Size], parts: P) -> Marks {
  require bounds.size > 0, bounds.size == parts.count() + 1
  require every k in 0..bounds.size { bounds[k] <= bounds[bounds.size - 1] }
  proved require bounds[0] == 0
  proved require every k in 0..parts.count() {
    bounds[k] <= bounds[k + 1] == bounds[k] + parts.size_of(k)
  }

  claim result.size == bounds[bounds.size - 1]
  claim every i in 0..result.size {
    result.is_marked(i) == any part in 0..parts.count() { is_marked_by(parts, bounds, part, i) }
  }

  size = bounds[bounds.size - 1]
  var words = List.filled(size / 64 + 1, u64(0))
  proof bounds_are_sorted(bounds, bounds.size - 1)

  // allow(slow-guard): it checks one bound for each part.
  last_words = parallel.map_parts(edit words, bounds.map(bound => bound / 64), (part, edit own) => {
    invariant words.size == size / 64 + 1
    invariant every n in bounds[part] / 64..words.size { words[n] == 0 }
    invariant every i in 0..words.size * 64 {
      bit_at(words, i) == is_stored(parts, bounds, part, 0, i)
    }

    parts.write(part, bounds[part] % 64, edit own)
  })

  prove every k in 0..last_words.size {
    every bit in 0..64 {
      has_bit(last_words[k], bit) == is_marked_by(parts, bounds, k, bounds[k + 1] / 64 * 64 + bit)
    }
  }

  for part, word in last_words {
    invariant words.size == size / 64 + 1
    invariant every i in 0..words.size * 64 {
      bit_at(words, i) == is_stored(parts, bounds, last_words.size, part, i)
    }

    add_word(edit words, bounds[part + 1] / 64, word)
  }

  Marks.of_words(size, words)
}

inline fn add_word(edit words: [u64], number: Size, word: u64) {
  require number < words.size
  claim every i in 0..words.size * 64 {
    bit_at(words, i) == (bit_at(old words, i) or has_bit(word, i - number * 64))
  }

  words[number] |= word
}

// Bit i of a part's words, and then of the word in which the part ends.
internal spec fn is_written(words: [u64], last_word: u64, i: Int) -> Bool {
  bit_at(words, i) or has_bit(last_word, i - words.size * 64)
}

// Writes marks in order. `word` has those so far in the word that holds element `next`.
internal data Writer { next: Size, word: u64 = 0 }

// Whether the writer has marked element i of `words`, or of the word after them.
internal spec fn Writer.has(self, words: [u64], i: Int) -> Bool {
  if i / 64 == @next / 64 { has_bit(@word, i % 64) } else { bit_at(words, i) }
}

// The words that the writer hasn't come to are still 0, so a long strand can skip them.
internal spec fn Writer.is_ready(self, words: [u64]) -> Bool {
  @next / 64 <= words.size and every n in @next / 64 + 1..words.size { words[n] == 0 }
}

// Moves on by `count` elements, whose marks are `marks`. If they're more than 64, only the first
// may be marked. The word after `words` is never stored, and is left in the writer.
internal inline fn Writer.append(edit self, marks: u64, count: Int, edit words: [u64]) {
  proved require 0 <= count and (@next + count) / 64 <= words.size
  proved require marks <= 1 or (count <= 64 and every k in count + 1..64 { not has_bit(marks, k) })
  claim @next == old @next + count
  claim if (old self).is_ready(old words) {
    @is_ready(words) and every i in 0..(words.size + 1) * 64 {
      @has(words, i) == ((old self).has(old words, i) or has_bit(marks, i - old @next))
    }
  }

  (number, bit) = (@next / 64, @next % 64)
  @word |= marks <<% bit
  if number < words.size { words[number] = @word }
  @next += count

  // This is a choice of values, since a branch here would often be guessed wrong.
  spilled = (marks >> 1) >> (63 - bit)
  @word = if @next / 64 == number { @word } else { spilled }
}
