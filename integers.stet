// The scan of integers, which has to agree with a left-to-right loop even about overflow.
//
// A tree adds up runs that a loop never does, and those can overflow where no running sum would.
// So the tree wraps, which leaves every sum that fits exactly right, and a second pass looks for
// the first that didn't.

import masks
import parallel
import ./blocks
import ./scans
import ./strands { Strands }

pub trait Integer: Number { wrapping_add(self, other: Self) -> Self uses nothing }

Int is Integer {
  fn wrapping_add(self, other: Int) -> Int { self +% other }
}

i32 is Integer {
  fn wrapping_add(self, other: i32) -> i32 { self +% other }
}

i16 is Integer {
  fn wrapping_add(self, other: i16) -> i16 { self +% other }
}

i8 is Integer {
  fn wrapping_add(self, other: i8) -> i8 { self +% other }
}

u64 is Integer {
  fn wrapping_add(self, other: u64) -> u64 { self +% other }
}

u32 is Integer {
  fn wrapping_add(self, other: u32) -> u32 { self +% other }
}

u16 is Integer {
  fn wrapping_add(self, other: u16) -> u16 { self +% other }
}

u8 is Integer {
  fn wrapping_add(self, other: u8) -> u8 { self +% other }
}

// The running sum at this index is the first that doesn't fit its type.
pub data Overflow { index: Int }

Overflow is Shown {
  fn text(self) -> LogLine { "the running sum overflows at element {@index}" }
}

internal fn scan<T: Integer>(values: [T], strands: Strands) -> List<T> fails Overflow {
  require values.size == strands.size()

  sums = scans.scan(values, strands, (a, b) => a.wrapping_add(b))
  parallel.each_index(blocks.count(values.size), block => {
    check_block(values, sums, strands, block)
  })

  sums
}

simd fn check_block<T: Integer>(values: [T], sums: [T], strands: Strands, block: Size)
    fails Overflow {
  require values.size == strands.size(), sums.size == values.size
  require block < blocks.count(values.size)

  for number, starts in strands.starts.block_words(block) {
    first = block * blocks.size + number * 64

    // The first branch is the second without its tests of the array's ends, so that it vectorizes.
    wrapped = if 0 < first <= sums.size - 64 {
      (before, added, after) =
        (sums[first - 1..first + 63], values[first..first + 64], sums[first..first + 64])
      masks.bitmask_x64(bit => has_wrapped(before[bit], added[bit], after[bit]))
    } else {
      masks.bitmask_x64(bit => {
        i = first + bit
        0 < i < sums.size and has_wrapped(sums[i - 1], values[i], sums[i])
      })
    }

    overflows = wrapped & ~starts
    if overflows != 0 {
      fail Overflow { index: first + masks.first_set_bit(overflows) }
    }
  }
}

// A sum that fits goes down just when what's added is negative. One that wraps goes the other way.
inline fn has_wrapped<T: Number>(before: T, added: T, after: T) -> Bool {
  (added < 0) != (after < before)
}

// For a signed type and an unsigned one, `has_wrapped` is true just when the sum is wrong.
pub proof fn wrapping_is_noticed(a: Int, b: Int, c: u32, d: u32) {
  claim has_wrapped(a, b, a.wrapping_add(b)) == (a.wrapping_add(b) != a + b)
  claim has_wrapped(c, d, c.wrapping_add(d)) == (c.wrapping_add(d) != c + d)
}
