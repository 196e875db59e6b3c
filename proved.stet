// This file is only here for its proofs. A generic function is proved for the types that it's
// given, so this gives it each type that README.md speaks of.
//
// A call's own claims only cover the arguments that its `require` lets in. So `never panics` here
// also shows that it lets in every array of the right size.

import ./furscan { Marks, Overflow, Share, Strands }
import ./laying_out
import ./order
import ./scans
import ./steady

pub fn scan_ints(values: [Int], strands: Strands) -> List<Int> fails Overflow {
  require values.size == strands.size()
  claim never panics

  furscan.scan_integers(values, strands)
}

pub fn scan_i32s(values: [i32], strands: Strands) -> List<i32> fails Overflow {
  require values.size == strands.size()
  claim never panics

  furscan.scan_integers(values, strands)
}

pub fn scan_i16s(values: [i16], strands: Strands) -> List<i16> fails Overflow {
  require values.size == strands.size()
  claim never panics

  furscan.scan_integers(values, strands)
}

pub fn scan_i8s(values: [i8], strands: Strands) -> List<i8> fails Overflow {
  require values.size == strands.size()
  claim never panics

  furscan.scan_integers(values, strands)
}

pub fn scan_u64s(values: [u64], strands: Strands) -> List<u64> fails Overflow {
  require values.size == strands.size()
  claim never panics

  furscan.scan_integers(values, strands)
}

pub fn scan_u32s(values: [u32], strands: Strands) -> List<u32> fails Overflow {
  require values.size == strands.size()
  claim never panics

  furscan.scan_integers(values, strands)
}

pub fn scan_u16s(values: [u16], strands: Strands) -> List<u16> fails Overflow {
  require values.size == strands.size()
  claim never panics

  furscan.scan_integers(values, strands)
}

pub fn scan_u8s(values: [u8], strands: Strands) -> List<u8> fails Overflow {
  require values.size == strands.size()
  claim never panics

  furscan.scan_integers(values, strands)
}

// No bend leaks. If two coats have the same strand in the same place, up to element i, then that
// element's angle has the same bits in both, whatever else they have.
pub proof fn no_bend_leaks<T: Float>(
  bends: [T],
  strands: Strands,
  other_bends: [T],
  other_strands: Strands,
  i: Int,
) {
  spec start = strands.start_of(i)

  require bends.size == strands.size(), other_bends.size == other_strands.size()
  require 0 <= i < min(bends.size, other_bends.size), other_strands.start_of(i) == start
  require every k in start..i + 1 { identical(bends[k], other_bends[k]) }

  claim identical(furscan.scan(bends, strands)[i], furscan.scan(other_bends, other_strands)[i])

  order.only_the_run_counts(bends, other_bends, start, i + 1, 0, scans.plus)
}

pub fn scan_f32s(edit bends: [F32], strands: Strands) -> List<F32> {
  require bends.size == strands.size()

  // Both scans give the same bits.
  claim identical(result, bends) and scans.is_scanned(result, old bends, strands, scans.plus)
  claim never panics

  // This has the lemma proved for this type.
  proof if bends.size > 0 { no_bend_leaks(bends, strands, bends, strands, 0) }
  angles = furscan.scan(bends, strands)
  furscan.scan_in_place(edit bends, strands)
  angles
}

pub fn scan_f64s(edit bends: [F64], strands: Strands) -> List<F64> {
  require bends.size == strands.size()

  // Both scans give the same bits.
  claim identical(result, bends) and scans.is_scanned(result, old bends, strands, scans.plus)
  claim never panics

  // This has the lemma proved for this type.
  proof if bends.size > 0 { no_bend_leaks(bends, strands, bends, strands, 0) }
  angles = furscan.scan(bends, strands)
  furscan.scan_in_place(edit bends, strands)
  angles
}

// A steady angle has the bits that the ordinary scan gives it if its strand is alone in the array.
// `hair` has the strand's bends, up to element i at least, and `alone` has no start but its first.
pub proof fn steady_is_as_if_alone<T: Float>(
  bends: [T],
  strands: Strands,
  i: Int,
  hair: [T],
  alone: Strands,
) {
  spec start = strands.start_of(i)

  require bends.size == strands.size(), hair.size == alone.size()
  require 0 <= i < bends.size, i - start < hair.size, alone.start_of(i - start) == 0
  require every k in 0..i + 1 - start { identical(hair[k], bends[start + k]) }

  claim identical(furscan.steady_scan(bends, strands)[i], furscan.scan(hair, alone)[i - start])

  order.is_sum_at_front(bends, hair, start, i + 1, scans.plus)
}

// Nothing but its own bends can change a steady angle. If elements i and j of two coats have the
// same bends from their roots up to them, then their angles have the same bits, wherever they lie.
pub proof fn only_own_bends_count<T: Float>(
  bends: [T],
  strands: Strands,
  i: Int,
  other_bends: [T],
  other_strands: Strands,
  j: Int,
) {
  spec start = strands.start_of(i)
  spec other_start = other_strands.start_of(j)

  require bends.size == strands.size(), other_bends.size == other_strands.size()
  require 0 <= i < bends.size, 0 <= j < other_bends.size, i - start == j - other_start
  require every k in 0..i + 1 - start { identical(bends[start + k], other_bends[other_start + k]) }

  claim identical(
    furscan.steady_scan(bends, strands)[i],
    furscan.steady_scan(other_bends, other_strands)[j],
  )
}

// A share's steady angles are those of the same elements in the whole coat.
pub proof fn share_scans_as_the_whole<T: Float>(
  bends: [T],
  strands: Strands,
  number: Int,
  count: Int,
  i: Int,
) {
  spec share = strands.share(number, count)

  require bends.size == strands.size(), 0 <= number < count, share.from <= i < share.to

  claim identical(
    furscan.steady_scan(bends[share.from..share.to], share.strands)[i - share.from],
    furscan.steady_scan(bends, strands)[i],
  )

  own = bends[share.from..share.to]
  only_own_bends_count(bends, strands, i, own, share.strands, i - share.from)
}

// This has those three lemmas proved for a type.
proof fn steady_lemmas_hold<T: Float>(bends: [T], strands: Strands) {
  require bends.size == strands.size()

  if bends.size > 0 {
    steady_is_as_if_alone(bends, strands, 0, bends, strands)
    share_scans_as_the_whole(bends, strands, 0, 1, 0)
  }
}

pub fn scan_f32s_steadily(edit bends: [F32], strands: Strands) -> List<F32> {
  require bends.size == strands.size()

  // Both scans give the same bits.
  claim identical(result, bends) and steady.is_scanned(result, old bends, strands, scans.plus)
  claim never panics

  // This has the lemmas proved for this type.
  proof steady_lemmas_hold(bends, strands)
  angles = furscan.steady_scan(bends, strands)
  furscan.steady_scan_in_place(edit bends, strands)
  angles
}

pub fn scan_f64s_steadily(edit bends: [F64], strands: Strands) -> List<F64> {
  require bends.size == strands.size()

  // Both scans give the same bits.
  claim identical(result, bends) and steady.is_scanned(result, old bends, strands, scans.plus)
  claim never panics

  // This has the lemmas proved for this type.
  proof steady_lemmas_hold(bends, strands)
  angles = furscan.steady_scan(bends, strands)
  furscan.steady_scan_in_place(edit bends, strands)
  angles
}

// A refresh leaves no angle stale. If the angles were the steady ones of `uncombed`, and only bends
// in `from..to` have changed, then they come out as a new scan's, wherever that range cuts a
// strand.
fn show_stroke<T: Float>(
  uncombed: [T],
  bends: [T],
  strands: Strands,
  from: Int,
  to: Int,
) -> List<T> {
  require uncombed.size == bends.size == strands.size(), 0 <= from <= to <= bends.size
  claim if steady.are_kept_outside(bends, uncombed, from, to) {
    steady.is_scanned(result, bends, strands, scans.plus)
  }

  var angles = furscan.steady_scan(uncombed, strands)
  furscan.refresh(bends, strands, edit angles, from, to)
  angles
}

pub fn comb_f32s(uncombed: [F32], bends: [F32], strands: Strands, from: Int, to: Int) -> List<F32> {
  require uncombed.size == bends.size == strands.size(), 0 <= from <= to <= bends.size
  claim never panics

  show_stroke(uncombed, bends, strands, from, to)
}

pub fn comb_f64s(uncombed: [F64], bends: [F64], strands: Strands, from: Int, to: Int) -> List<F64> {
  require uncombed.size == bends.size == strands.size(), 0 <= from <= to <= bends.size
  claim never panics

  show_stroke(uncombed, bends, strands, from, to)
}

// A refresh writes the steady angles from `from` up to the end that the caller is told, and no
// others.
fn refresh_to_end<T: Float>(
  bends: [T],
  strands: Strands,
  edit angles: [T],
  from: Int,
  to: Int,
) -> Size {
  require bends.size == angles.size == strands.size(), 0 <= from <= to <= bends.size
  claim to <= result <= angles.size and steady.are_kept_outside(angles, old angles, from, result)
  claim every i in from..result {
    identical(angles[i], order.sum_alone(bends, strands.start_of(i), i + 1, scans.plus))
  }

  furscan.refresh(bends, strands, edit angles, from, to)
  strands.refresh_end(from, to)
}

pub fn refresh_f32s(
  bends: [F32],
  strands: Strands,
  edit angles: [F32],
  from: Int,
  to: Int,
) -> Size {
  require bends.size == angles.size == strands.size(), 0 <= from <= to <= bends.size
  claim never panics

  refresh_to_end(bends, strands, edit angles, from, to)
}

pub fn refresh_f64s(
  bends: [F64],
  strands: Strands,
  edit angles: [F64],
  from: Int,
  to: Int,
) -> Size {
  require bends.size == angles.size == strands.size(), 0 <= from <= to <= bends.size
  claim never panics

  refresh_to_end(bends, strands, edit angles, from, to)
}

// An operation that's associative, but not commutative: it keeps the first and the last of a run.
pub data Ends { first: u32, last: u32 }

pub fn join_ends(earlier: Ends, later: Ends) -> Ends {
  Ends { first: earlier.first, last: later.last }
}

pub fn scan_ends(edit values: [Ends], strands: Strands) {
  require values.size == strands.size()
  claim every i in 0..values.size {
    values[i] == order.loop_sum(old values, strands.start_of(i), i + 1, join_ends)
  }

  claim never panics
  claim terminates

  furscan.scan_in_place_with(edit values, strands, join_ends)
  prove every i in 0..values.size {
    values[i] == order.loop_sum(old values, strands.start_of(i), i + 1, join_ends)
  } by {
    order.is_a_loop_if_associative(old values, strands.start_of(i), i + 1, join_ends)
  }
}

pub fn scan_ends_steadily(edit values: [Ends], strands: Strands) {
  require values.size == strands.size()
  claim every i in 0..values.size {
    values[i] == order.loop_sum(old values, strands.start_of(i), i + 1, join_ends)
  }

  claim never panics
  claim terminates

  furscan.steady_scan_in_place_with(edit values, strands, join_ends)
  prove every i in 0..values.size {
    values[i] == order.loop_sum(old values, strands.start_of(i), i + 1, join_ends)
  } by {
    order.alone_is_a_loop_if_associative(old values, strands.start_of(i), i + 1, join_ends)
  }
}

pub fn compact_f32s(edit values: [F32], chosen: Marks) -> (List<F32>, Size) {
  require values.size == chosen.size

  // Both compactions keep the same elements.
  claim result.1 <= values.size and identical(result.0, values[..result.1])
  claim identical(result.0, chosen.indexes().map(i => (old values)[i]))
  claim never panics

  kept = furscan.compact(values, chosen)
  (kept, furscan.compact_in_place(edit values, chosen))
}

pub fn trim_strands(starts: [Bool], chosen: [Bool]) -> Int {
  require starts.size == chosen.size
  claim never panics

  Strands.of_starts(Marks.of(starts)).compact(Marks.of(chosen)).count()
}

pub fn lay_out(lengths: [u32]) -> Strands {
  claim never panics except [laying_out.too_many_elements]

  Strands.of_lengths(lengths)
}

// The shares have every element once and in order: the first begins at 0, each ends where the next
// begins, and the last ends at the end.
pub proof fn shares_lie_end_to_end(strands: Strands, number: Int, count: Int) {
  require 0 <= number < count

  claim strands.share(0, count).from == 0 and strands.share(count - 1, count).to == strands.size()
  claim if number > 0 {
    strands.share(number - 1, count).to == strands.share(number, count).from
  }
}

pub fn share_out(strands: Strands, number: Int, count: Int) -> Share {
  require 0 <= number < count
  claim never panics

  strands.share(number, count)
}
