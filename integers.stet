// The scan of integers, which has to agree with a left-to-right loop even about overflow.
//
// A tree adds up runs that a loop never does, and those can overflow where no running sum would.
// So the tree wraps, which leaves every sum that fits exactly right, and the sums are then searched
// for the first that didn't.

import parallel
import cpu/simd512
import ./blocks
import ./furscan { Overflow }
import ./order
import ./outputs
import ./scans
import ./strands { Strands }
import ./tree

part proofs/integers

pub trait Integer: Number {
  wrapping_add(self, other: Self) -> Self uses nothing
  wrapping_sub(self, other: Self) -> Self uses nothing

  // In a claim, an Int has no limits.
  spec exact(self) -> Int
  spec fits(n: Int) -> Bool
}

Int is Integer {
  fn wrapping_add(self, other: Int) -> Int { self +% other }
  fn wrapping_sub(self, other: Int) -> Int { self -% other }
  spec fn exact(self) -> Int { self }
  spec fn fits(n: Int) -> Bool { Int.min_value() <= n <= Int.max_value() }
}

i32 is Integer {
  fn wrapping_add(self, other: i32) -> i32 { self +% other }
  fn wrapping_sub(self, other: i32) -> i32 { self -% other }
  spec fn exact(self) -> Int { self }
  spec fn fits(n: Int) -> Bool { i32.min_value() <= n <= i32.max_value() }
}

i16 is Integer {
  fn wrapping_add(self, other: i16) -> i16 { self +% other }
  fn wrapping_sub(self, other: i16) -> i16 { self -% other }
  spec fn exact(self) -> Int { self }
  spec fn fits(n: Int) -> Bool { i16.min_value() <= n <= i16.max_value() }
}

i8 is Integer {
  fn wrapping_add(self, other: i8) -> i8 { self +% other }
  fn wrapping_sub(self, other: i8) -> i8 { self -% other }
  spec fn exact(self) -> Int { self }
  spec fn fits(n: Int) -> Bool { i8.min_value() <= n <= i8.max_value() }
}

u64 is Integer {
  fn wrapping_add(self, other: u64) -> u64 { self +% other }
  fn wrapping_sub(self, other: u64) -> u64 { self -% other }
  spec fn exact(self) -> Int { self }
  spec fn fits(n: Int) -> Bool { u64.min_value() <= n <= u64.max_value() }
}

u32 is Integer {
  fn wrapping_add(self, other: u32) -> u32 { self +% other }
  fn wrapping_sub(self, other: u32) -> u32 { self -% other }
  spec fn exact(self) -> Int { self }
  spec fn fits(n: Int) -> Bool { u32.min_value() <= n <= u32.max_value() }
}

u16 is Integer {
  fn wrapping_add(self, other: u16) -> u16 { self +% other }
  fn wrapping_sub(self, other: u16) -> u16 { self -% other }
  spec fn exact(self) -> Int { self }
  spec fn fits(n: Int) -> Bool { u16.min_value() <= n <= u16.max_value() }
}

u8 is Integer {
  fn wrapping_add(self, other: u8) -> u8 { self +% other }
  fn wrapping_sub(self, other: u8) -> u8 { self -% other }
  spec fn exact(self) -> Int { self }
  spec fn fits(n: Int) -> Bool { u8.min_value() <= n <= u8.max_value() }
}

// The sum of element i's strand up to there, with no wrapping.
pub spec fn exact_sum<T: Integer>(values: [T], strands: Strands, i: Int) -> Int {
  require 0 <= i < values.size

  values[strands.start_of(i)..i + 1].sum(value => value.exact())
}

pub spec fn are_exact<T: Integer>(sums: [T], values: [T], strands: Strands) -> Bool {
  sums.size == values.size
    and every i in 0..sums.size { sums[i].exact() == exact_sum(values, strands, i) }
}

pub spec fn is_first_overflow<T: Integer>(index: Int, values: [T], strands: Strands) -> Bool {
  0 <= index < values.size
    and not T.fits(exact_sum(values, strands, index))
    and every i in 0..index { T.fits(exact_sum(values, strands, i)) }
}

internal fn scan<T: Integer>(values: [T], strands: Strands) -> List<T> fails Overflow {
  require values.size == strands.size()
  claim if succeeds { are_exact(result, values, strands) }
  claim if fails Overflow { index } { is_first_overflow(index, values, strands) }

  // Each block is searched while it's still in the cache. What's found isn't yet an overflow, since
  // the block's first sums may lack their carry.
  var all_sums = outputs.zeros<T>(values.size)
  var has_wraps = List.filled(blocks.count(values.size), false)
  parallel.each_index(has_wraps.size, block => {
    edit sums = all_sums.chunk_up_to(block, blocks.size)
    (added, starts) = (values.chunk_up_to(block, blocks.size), strands.starts.block_words(block))
    tree.scan_into(added, edit sums, starts, wrapping_sum)
    proof scans.block_is_summed(sums, added, values, strands, block, wrapping_sum)
    has_wraps[block] = first_wrap(added, sums) is not none
  })

  spec block_sums = all_sums
  scans.carry_across_blocks(edit all_sums, strands, wrapping_sum, proof_only(values))
  proof only_carries_can_wrap(all_sums, block_sums, values, strands, has_wraps)

  overflow = first_overflow(values, all_sums, strands, has_wraps)
  proof sums_are_exact(all_sums, values, strands, overflow else values.size)
  if overflow is some(index) { fail Overflow { index } }
  all_sums
}

// Returns the first finished sum that wrapped.
fn first_overflow<T: Integer>(
  values: [T],
  all_sums: [T],
  strands: Strands,
  has_wraps: [Bool],
) -> Int? {
  require values.size == strands.size(),
    all_sums.size == values.size,
    has_wraps.size == blocks.count(values.size)
  proved require are_wraps_flagged(all_sums, values, strands, has_wraps)
  claim is_first_wrap(result, values, all_sums, 0, values.size)

  var found = List<Int?>.filled(has_wraps.size, none)
  parallel.each_index(found.size, block => {
    found[block] = overflow_in_block(values, all_sums, strands, block, has_wraps[block])
  })

  first = found.find_where(overflow => overflow is not none)
  proof blocks_find_first(found, values, all_sums, first else found.size)
  found[try first]
}

// A block that had no wraps can only overflow among the sums that have since taken a carry.
fn overflow_in_block<T: Integer>(
  values: [T],
  all_sums: [T],
  strands: Strands,
  block: Size,
  had_wraps: Bool,
) -> Int? {
  require values.size == strands.size(),
    all_sums.size == values.size,
    block < blocks.count(values.size)
  claim if had_wraps or only_carried_wrap(all_sums, values, strands, block) {
    is_first_in_block(result, values, all_sums, block)
  }

  first = block * blocks.size
  block_end = min(first + blocks.size, values.size)
  end = if had_wraps { block_end } else { strands.starts.first_between(first, block_end) }
  offset = try first_wrap(values[first..end], all_sums[first..end])
  first + offset
}

fn wrapping_sum<T: Integer>(earlier: T, later: T) -> T { earlier.wrapping_add(later) }

// Returns the first sum that wrapped when its value was added.
simd fn first_wrap<T: Integer>(values: [T], sums: [T]) -> Int? {
  require sums.size == values.size
  claim is_first_wrap(result, values, sums, 0, sums.size)

  simd512.enable()
  for i in 0..sums.size {
    if has_wrapped(values[i], sums[i]) { return i }
  }

  none
}

// A sum that fits goes down just when what's added is negative. One that wraps goes the other way.
// Taking away what was added gives the sum before, or 0 at a start, so the layout isn't needed.
inline fn has_wrapped<T: Integer>(added: T, after: T) -> Bool {
  (added < 0) != (after < after.wrapping_sub(added))
}

// `has_wrapped` is true just when the sum is wrong. proofs/instances.stet gives this each type.
pub proof fn wrapping_is_noticed<T: Integer>(a: T, b: T) {
  claim has_wrapped(b, a.wrapping_add(b)) == (a.wrapping_add(b).exact() != a.exact() + b.exact())
  claim has_wrapped(b, a.wrapping_add(b)) == not T.fits(a.exact() + b.exact())
  claim not has_wrapped(b, b) and T.fits(b.exact())
}
