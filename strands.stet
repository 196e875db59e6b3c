// The layout of strands that lie end to end in one array.

import ./laying_out
import ./marks { Marks }
import ./trimming

part proofs/strands

// Every element belongs to a strand, so the first is always a start.
pub type Strands { pub readonly starts: Marks }
  claim @starts.size == 0 or @starts.has(0)

Strands is Equal

// The first element of the strand that this element is in.
pub spec fn Strands.start_of(self, index: Int) -> Int { @starts.last_up_to(index) }

// Starts a strand at each marked element, and at the first element whether or not it's marked.
pub fn Strands.of_starts(take starts: Marks) -> Strands {
  claim result.size() == old starts.size
  claim every i in 0..result.size() { result.starts.has(i) == (i == 0 or (old starts).has(i)) }
  claim never panics
  claim terminates

  if starts.size > 0 { starts.mark(0) }
  Strands { starts }
}

// Lays strands of these lengths end to end. One of length 0 has no element to mark, so it's left
// out, and isn't counted.
pub fn Strands.of_lengths(lengths: [u32]) -> Strands {
  claim result.size() == lengths.sum()
  claim every k in 0..lengths.size {
    every i in lengths[..k].sum()..lengths[..k + 1].sum() {
      result.start_of(i) == lengths[..k].sum()
    }
  }

  // That can only be called if the lengths add up to more than 2^56.
  claim never panics except [laying_out.too_many_elements]
  claim terminates

  strands = Strands.of_starts(laying_out.starts_of(lengths))
  proof lengths_are_laid_out(lengths, strands)
  strands
}

// Returns the number of elements in all the strands together.
pub fn Strands.size(self) -> Size { @starts.size }

// Returns the number of strands.
pub fn Strands.count(self) -> Int {
  claim result == @starts.indexes().size

  @starts.count()
}

// Returns the layout of the chosen elements once they're compacted. A strand starts at its first
// chosen element, and disappears if it has none. Compacting the starts like any other array would
// instead join a strand that lost its root to the one before.
pub fn Strands.compact(self, chosen: Marks) -> Strands {
  spec survivors = chosen.indexes()

  require chosen.size == @size()
  claim result.size() == survivors.size

  // A survivor starts a strand just if it came from another strand than the survivor before it.
  claim every j in 1..survivors.size {
    result.starts.has(j) == (@start_of(survivors[j]) != @start_of(survivors[j - 1]))
  }

  // So no strand of the result mixes two of the old ones.
  claim every j in 0..survivors.size {
    @start_of(survivors[result.start_of(j)]) == @start_of(survivors[j])
  }

  claim never panics
  claim terminates

  trimmed = Strands.of_starts(trimming.moved_to_chosen(@starts, chosen))
  proof survivors_keep_their_strands(self, chosen, trimmed, survivors.size)
  trimmed
}

// Returns the place just after the last angle that a refresh of `from..to` writes, which is the end
// of the range's last strand. An empty range has none, and gives its own end.
pub fn Strands.refresh_end(self, from: Int, to: Int) -> Size {
  require 0 <= from <= to <= @size()
  claim to <= result <= @size()
  claim if from == to { result == to } else { @is_first_start_from(to, result) }
  claim never panics
  claim terminates

  if from == to { to } else { @starts.first_between(to, @size()) }
}

// One machine's part of a layout: the elements in `from..to`, and a layout of just those.
pub data Share { from: Size, to: Size, strands: Strands }

// Returns share `number` of `count`, counting from 0. The shares are as even as whole strands
// allow, so one may be empty. Its `from` and `to` are places in this layout, even if that's a share
// itself.
pub fn Strands.share(self, number: Int, count: Int) -> Share {
  require 0 <= number < count
  claim @is_first_start_from(number * @size() / count, result.from)
  claim @is_first_start_from((number + 1) * @size() / count, result.to)
  claim result.from <= result.to and result.strands.size() == result.to - result.from

  // Each element's strand starts at the same element as before, so none is split or joined.
  claim every i in 0..result.strands.size() {
    result.from + result.strands.start_of(i) == @start_of(result.from + i)
  }

  claim never panics
  claim terminates

  (from, to) = (@share_start(number, count), @share_start(number + 1, count))
  Share { from, to, strands: Strands { starts: @starts.slice(from, to) } }
}

fn Strands.share_start(self, number: Int, count: Int) -> Size {
  require 0 <= number <= count, count > 0
  claim @is_first_start_from(number * @size() / count, result)

  // The product needn't fit an Int.
  even_start = @size().mul_div(number, count, :floor) else never
  @starts.first_between(even_start, @size())
}

// Whether `index` is the first start at or after `place`, or the end if there's none.
pub spec fn Strands.is_first_start_from(self, place: Int, index: Int) -> Bool {
  0 <= place <= index <= @size()
    and (index == @size() or @starts.is_marked(index))
    and every i in place..index { not @starts.is_marked(i) }
}
