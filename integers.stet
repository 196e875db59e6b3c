// The scan of integers, which has to agree with a left-to-right loop even about overflow.
//
// A tree adds up runs that a loop never does, and those can overflow where no running sum would.
// So the tree wraps, which leaves every sum that fits exactly right, and the sums are then searched
// for the first that didn't.

import parallel
import cpu/simd512
import ./blocks
import ./scans
import ./strands { Strands }
import ./tree

pub trait Integer: Number {
  wrapping_add(self, other: Self) -> Self uses nothing
  wrapping_sub(self, other: Self) -> Self uses nothing
}

Int is Integer {
  fn wrapping_add(self, other: Int) -> Int { self +% other }
  fn wrapping_sub(self, other: Int) -> Int { self -% other }
}

i32 is Integer {
  fn wrapping_add(self, other: i32) -> i32 { self +% other }
  fn wrapping_sub(self, other: i32) -> i32 { self -% other }
}

i16 is Integer {
  fn wrapping_add(self, other: i16) -> i16 { self +% other }
  fn wrapping_sub(self, other: i16) -> i16 { self -% other }
}

i8 is Integer {
  fn wrapping_add(self, other: i8) -> i8 { self +% other }
  fn wrapping_sub(self, other: i8) -> i8 { self -% other }
}

u64 is Integer {
  fn wrapping_add(self, other: u64) -> u64 { self +% other }
  fn wrapping_sub(self, other: u64) -> u64 { self -% other }
}

u32 is Integer {
  fn wrapping_add(self, other: u32) -> u32 { self +% other }
  fn wrapping_sub(self, other: u32) -> u32 { self -% other }
}

u16 is Integer {
  fn wrapping_add(self, other: u16) -> u16 { self +% other }
  fn wrapping_sub(self, other: u16) -> u16 { self -% other }
}

u8 is Integer {
  fn wrapping_add(self, other: u8) -> u8 { self +% other }
  fn wrapping_sub(self, other: u8) -> u8 { self -% other }
}

// The running sum at this index is the first that doesn't fit its type.
pub data Overflow { index: Int }

Overflow is Shown {
  fn text(self) -> LogLine { "the running sum overflows at element {@index}" }
}

internal fn scan<T: Integer>(values: [T], strands: Strands) -> List<T> fails Overflow {
  require values.size == strands.size()

  // Each block is searched while it's still in the cache. What's found isn't yet an overflow, since
  // the block's first sums may lack their carry.
  var all_sums = List<T>.filled(values.size, 0)
  var has_wraps = List.filled(blocks.count(values.size), false)
  parallel.each_index(has_wraps.size, block => {
    invariant scans.are_block_sums(
      all_sums,
      values,
      strands,
      0,
      min(block * blocks.size, values.size),
      wrapping_sum,
    )

    edit sums = all_sums.chunk_up_to(block, blocks.size)
    (added, starts) = (values.chunk_up_to(block, blocks.size), strands.starts.block_words(block))
    tree.scan_into(added, edit sums, starts, wrapping_sum)
    proof scans.block_is_summed(sums, added, values, strands, block, wrapping_sum)
    has_wraps[block] = first_wrap(added, sums) is not none
  })

  scans.carry_across_blocks(edit all_sums, strands, wrapping_sum, proof_only(values))

  // A block that had no wraps can only overflow among the sums that have since taken a carry.
  parallel.each_index(has_wraps.size, block => {
    first = block * blocks.size
    size = min(blocks.size, values.size - first)
    carried = strands.starts.first_in_block(block) else size
    end = first + if has_wraps[block] { size } else { carried }
    if first_wrap(values[first..end], all_sums[first..end]) is some(offset) {
      fail Overflow { index: first + offset }
    }
  })

  all_sums
}

fn wrapping_sum<T: Integer>(earlier: T, later: T) -> T { earlier.wrapping_add(later) }

// Returns the first sum that wrapped when its value was added.
simd fn first_wrap<T: Integer>(values: [T], sums: [T]) -> Int? {
  require sums.size == values.size

  simd512.enable()
  for i in 0..sums.size {
    if has_wrapped(values[i], sums[i]) { return i }
  }

  none
}

// A sum that fits goes down just when what's added is negative. One that wraps goes the other way.
// Taking away what was added gives the sum before, or 0 at a start, so the layout isn't needed.
inline fn has_wrapped<T: Integer>(added: T, after: T) -> Bool {
  (added < 0) != (after < after.wrapping_sub(added))
}

// For a signed type and an unsigned one, `has_wrapped` is true just when the sum is wrong.
pub proof fn wrapping_is_noticed(a: Int, b: Int, c: u32, d: u32) {
  claim has_wrapped(b, a.wrapping_add(b)) == (a.wrapping_add(b) != a + b)
  claim has_wrapped(d, c.wrapping_add(d)) == (c.wrapping_add(d) != c + d)
}
