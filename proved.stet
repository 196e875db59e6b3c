// The laws that a user relies on, beyond what each call claims of itself. Each is named for what it
// promises. One that makes a call which edits its argument has to be a `fn`, and not a `proof fn`.
//
// A call's own claims only cover the arguments that its `require` lets in. So `never panics` here
// also shows that it lets in every array of the right size.

import ./furscan { Marks, Overflow, Share, Strands }
import ./integers { Integer }
import ./laying_out
import ./order
import ./scans
import ./steady

// That part has the generic laws proved for each type.
part proofs/instances

// Ordinary scans

// No bend leaks. If two coats have the same strand in the same place, up to element i, then that
// element's angle has the same bits in both, whatever else they have.
pub proof fn no_bend_leaks<T: Float>(
  bends: [T],
  strands: Strands,
  other_bends: [T],
  other_strands: Strands,
  i: Int,
) {
  spec start = strands.start_of(i)

  require bends.size == strands.size(), other_bends.size == other_strands.size()
  require 0 <= i < min(bends.size, other_bends.size), other_strands.start_of(i) == start
  require every k in start..i + 1 { identical(bends[k], other_bends[k]) }

  claim identical(furscan.scan(bends, strands)[i], furscan.scan(other_bends, other_strands)[i])

  order.only_the_run_counts(bends, other_bends, start, i + 1, 0, scans.plus)
}

pub fn scan_in_place_gives_the_same_bits<T: Float>(edit bends: [T], strands: Strands) -> List<T> {
  require bends.size == strands.size()
  claim identical(result, bends) and scans.is_scanned(result, old bends, strands, scans.plus)
  claim never panics

  angles = furscan.scan(bends, strands)
  furscan.scan_in_place(edit bends, strands)
  angles
}

// Steady scans

// A steady angle has the bits that the ordinary scan gives it if its strand is alone in the array.
// `hair` has the strand's bends, up to element i at least, and `alone` has no start but its first.
pub proof fn steady_is_as_if_alone<T: Float>(
  bends: [T],
  strands: Strands,
  i: Int,
  hair: [T],
  alone: Strands,
) {
  spec start = strands.start_of(i)

  require bends.size == strands.size(), hair.size == alone.size()
  require 0 <= i < bends.size, i - start < hair.size, alone.start_of(i - start) == 0
  require every k in 0..i + 1 - start { identical(hair[k], bends[start + k]) }

  claim identical(furscan.steady_scan(bends, strands)[i], furscan.scan(hair, alone)[i - start])

  order.is_sum_at_front(bends, hair, start, i + 1, scans.plus)
}

// Nothing but its own bends can change a steady angle. If elements i and j of two coats have the
// same bends from their roots up to them, then their angles have the same bits, wherever they lie.
pub proof fn only_own_bends_count<T: Float>(
  bends: [T],
  strands: Strands,
  i: Int,
  other_bends: [T],
  other_strands: Strands,
  j: Int,
) {
  spec start = strands.start_of(i)
  spec other_start = other_strands.start_of(j)

  require bends.size == strands.size(), other_bends.size == other_strands.size()
  require 0 <= i < bends.size, 0 <= j < other_bends.size, i - start == j - other_start
  require every k in 0..i + 1 - start { identical(bends[start + k], other_bends[other_start + k]) }

  claim identical(
    furscan.steady_scan(bends, strands)[i],
    furscan.steady_scan(other_bends, other_strands)[j],
  )
}

pub fn steady_scan_in_place_gives_the_same_bits<T: Float>(
  edit bends: [T],
  strands: Strands,
) -> List<T> {
  require bends.size == strands.size()
  claim identical(result, bends) and steady.is_scanned(result, old bends, strands, scans.plus)
  claim never panics

  angles = furscan.steady_scan(bends, strands)
  furscan.steady_scan_in_place(edit bends, strands)
  angles
}

// Scans with the caller's operation, and of integers

// An operation that's associative, but not commutative: it keeps the first and the last of a run.
pub data Ends { first: u32, last: u32 }

pub fn join_ends(earlier: Ends, later: Ends) -> Ends {
  Ends { first: earlier.first, last: later.last }
}

// With such an operation, which never rounds, either scan gives what a left-to-right loop does.
pub fn exact_scan_is_a_loop(edit values: [Ends], strands: Strands) {
  require values.size == strands.size()
  claim every i in 0..values.size {
    values[i] == order.loop_sum(old values, strands.start_of(i), i + 1, join_ends)
  }

  claim never panics
  claim terminates

  furscan.scan_in_place_with(edit values, strands, join_ends)
  prove every i in 0..values.size {
    values[i] == order.loop_sum(old values, strands.start_of(i), i + 1, join_ends)
  } by {
    order.is_a_loop_if_associative(old values, strands.start_of(i), i + 1, join_ends)
  }
}

pub fn exact_steady_scan_is_a_loop(edit values: [Ends], strands: Strands) {
  require values.size == strands.size()
  claim every i in 0..values.size {
    values[i] == order.loop_sum(old values, strands.start_of(i), i + 1, join_ends)
  }

  claim never panics
  claim terminates

  furscan.steady_scan_in_place_with(edit values, strands, join_ends)
  prove every i in 0..values.size {
    values[i] == order.loop_sum(old values, strands.start_of(i), i + 1, join_ends)
  } by {
    order.alone_is_a_loop_if_associative(old values, strands.start_of(i), i + 1, join_ends)
  }
}

pub fn integer_scan_never_panics<T: Integer>(values: [T], strands: Strands) -> List<T>
    fails Overflow {
  require values.size == strands.size()
  claim never panics

  furscan.scan_integers(values, strands)
}

// Refreshes

// A refresh leaves no angle stale. If the angles were the steady ones of `uncombed`, and only bends
// in `from..to` have changed, then they come out as a new scan's, wherever that range cuts a
// strand.
pub fn refresh_leaves_no_angle_stale<T: Float>(
  uncombed: [T],
  bends: [T],
  strands: Strands,
  from: Int,
  to: Int,
) -> List<T> {
  require uncombed.size == bends.size == strands.size(), 0 <= from <= to <= bends.size
  claim if steady.are_kept_outside(bends, uncombed, from, to) {
    steady.is_scanned(result, bends, strands, scans.plus)
  }

  claim never panics

  var angles = furscan.steady_scan(uncombed, strands)
  furscan.refresh(bends, strands, edit angles, from, to)
  angles
}

// A refresh writes the steady angles from `from` up to the end that the caller is told, and no
// others.
pub fn refresh_writes_just_up_to_its_end<T: Float>(
  bends: [T],
  strands: Strands,
  edit angles: [T],
  from: Int,
  to: Int,
) -> Size {
  require bends.size == angles.size == strands.size(), 0 <= from <= to <= bends.size
  claim to <= result <= angles.size and steady.are_kept_outside(angles, old angles, from, result)
  claim every i in from..result {
    identical(angles[i], order.sum_alone(bends, strands.start_of(i), i + 1, scans.plus))
  }

  claim never panics

  furscan.refresh(bends, strands, edit angles, from, to)
  strands.refresh_end(from, to)
}

// Shares

// The shares have every element once and in order: the first begins at 0, each ends where the next
// begins, and the last ends at the end.
pub proof fn shares_lie_end_to_end(strands: Strands, number: Int, count: Int) {
  require 0 <= number < count

  claim strands.share(0, count).from == 0 and strands.share(count - 1, count).to == strands.size()
  claim if number > 0 {
    strands.share(number - 1, count).to == strands.share(number, count).from
  }
}

// A share's steady angles are those of the same elements in the whole coat.
pub proof fn share_scans_as_the_whole<T: Float>(
  bends: [T],
  strands: Strands,
  number: Int,
  count: Int,
  i: Int,
) {
  spec share = strands.share(number, count)

  require bends.size == strands.size(), 0 <= number < count, share.from <= i < share.to

  claim identical(
    furscan.steady_scan(bends[share.from..share.to], share.strands)[i - share.from],
    furscan.steady_scan(bends, strands)[i],
  )

  own = bends[share.from..share.to]
  only_own_bends_count(bends, strands, i, own, share.strands, i - share.from)
}

pub fn sharing_never_panics(strands: Strands, number: Int, count: Int) -> Share {
  require 0 <= number < count
  claim never panics

  strands.share(number, count)
}

// Compactions and layouts

pub fn both_compactions_keep_just_the_chosen(
  edit values: [F32],
  chosen: Marks,
) -> (List<F32>, Size) {
  require values.size == chosen.size
  claim result.1 <= values.size and identical(result.0, values[..result.1])
  claim identical(result.0, chosen.indexes().map(i => (old values)[i]))
  claim never panics

  kept = furscan.compact(values, chosen)
  (kept, furscan.compact_in_place(edit values, chosen))
}

pub fn trimming_never_panics(starts: [Bool], chosen: [Bool]) -> Int {
  require starts.size == chosen.size
  claim never panics

  Strands.of_starts(Marks.of(starts)).compact(Marks.of(chosen)).count()
}

pub fn laying_out_panics_only_past_its_limit(lengths: [u32]) -> Strands {
  claim never panics except [laying_out.too_many_elements]

  Strands.of_lengths(lengths)
}
