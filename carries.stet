// Joining up a strand that crosses from one piece of an array into the next, once each piece has
// been scanned by itself. The pieces are an ordinary scan's blocks, or a steady scan's batches.

import ./blocks
import ./strands { Strands }

// A block's place follows from its number, while batches are uneven and need a list of bounds.
internal type Pieces = blocks | batches([Size])

internal fn Pieces.count(self, strands: Strands) -> Int {
  match self {
    :blocks => blocks.count(strands.size())
    :batches(bounds) => bounds.size - 1
  }
}

// Returns where piece k begins, which is where the one before it ends.
internal inline fn Pieces.bound(self, k: Size, strands: Strands) -> Size {
  require k <= @count(strands)

  match self {
    :blocks => min(k * blocks.size, strands.size())
    :batches(bounds) => bounds[k]
  }
}

// The pieces lie end to end in the layout, none is empty, and the first begins a strand.
internal spec fn Pieces.are_in_order(self, strands: Strands) -> Bool {
  match self {
    :blocks => true
    :batches(bounds) => every k in 0..bounds.size - 1 {
      bounds[k] < bounds[k + 1] <= strands.size() and strands.starts.is_marked(bounds[0])
    }
  }
}

// What element i's sum becomes, in a piece that begins at element `first`. Only the strand that
// began in an earlier piece takes the carry, which is the finished sum just before this piece.
internal spec fn with_carry<T: Plain>(
  sum: T,
  carry: T,
  strands: Strands,
  first: Int,
  i: Int,
  add: fn(T, T) -> T,
) -> T {
  if strands.start_of(i) < first { add(carry, sum) } else { sum }
}

// Total k has taken the total before it as its carry.
internal spec fn is_combined<T: Plain>(
  totals: [T],
  uncombined: [T],
  k: Size,
  pieces: Pieces,
  strands: Strands,
  add: fn(T, T) -> T,
) -> Bool {
  require k < totals.size == uncombined.size, totals.size == pieces.count(strands)

  (first, last) = (pieces.bound(k, strands), pieces.bound(k + 1, strands) - 1)
  identical(totals[k], with_carry(uncombined[k], totals[max(k - 1, 0)], strands, first, last, add))
}

// Each total comes in as the last sum of its piece, and leaves with that strand's earlier pieces
// added, from left to right.
internal fn combine_totals<T: Plain>(
  edit totals: [T],
  pieces: Pieces,
  strands: Strands,
  add: pure fn(T, T) -> T,
) {
  require totals.size == pieces.count(strands)
  proved require pieces.are_in_order(strands)
  claim every k in 0..totals.size { is_combined(totals, old totals, k, pieces, strands, add) }

  for piece in 0..totals.size {
    // The totals before this one are finished, and the others are as they came.
    invariant every k in 0..piece { is_combined(totals, old totals, k, pieces, strands, add) }
    invariant every k in piece..totals.size { identical(totals[k], (old totals)[k]) }

    (from, to) = (pieces.bound(piece, strands), pieces.bound(piece + 1, strands))
    if strands.starts.first_between(from, to) == to {
      totals[piece] = add(totals[piece - 1], totals[piece])
    }
  }
}

// Finishes the sums of one piece, which begins at element `first`, given the combined totals. It
// leaves the first `skipped` sums alone.
internal inline fn add_to_piece<T: Plain>(
  edit sums: [T],
  piece: Size,
  first: Size,
  skipped: Size,
  totals: [T],
  strands: Strands,
  add: pure fn(T, T) -> T,
) {
  spec carry = totals[max(piece - 1, 0)]

  require piece < totals.size, first + sums.size <= strands.size()
  proved require piece > 0 or strands.starts.is_marked(first)
  claim every i in 0..min(skipped, sums.size) { identical(sums[i], (old sums)[i]) }
  claim every i in skipped..sums.size {
    identical(sums[i], with_carry((old sums)[i], carry, strands, first, first + i, add))
  }

  carried = strands.starts.first_between(first, first + sums.size) - first
  if skipped < carried {
    carry_in(totals[piece - 1], edit sums[skipped..carried], add)
  }
}

simd fn carry_in<T: Plain>(carry: T, edit sums: [T], add: pure fn(T, T) -> T) {
  claim every i in 0..sums.size { identical(sums[i], add(carry, (old sums)[i])) }

  for edit sum in sums { sum = add(carry, sum) }
}
