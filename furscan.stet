// Parallel segmented prefix sums and compaction, for fur strands that lie end to end in one array.

pub module

import ./compaction
import ./integers
import ./marks
import ./scans
import ./steady
import ./strands

// A yes or a no for each element of an array, in one bit each.
pub type Marks = marks.Marks

// Where each strand starts, in an array of strands that lie end to end.
pub type Strands = strands.Strands

// One machine's part of a layout, from `Strands.share`. It has the elements in `from..to`, and
// `strands` is a layout of just those.
pub type Share = strands.Share

// A failure can't be an alias as those types are, since a caller's export can only pass it on to
// most languages if it's declared in a pub module.

// The failure of an integer scan. Its `index` is the first element whose running sum doesn't fit.
pub data Overflow { index: Int }

Overflow is Shown {
  fn text(self) -> LogLine { "the running sum overflows at element {@index}" }
}

// Turns each strand's bends into running angles: the sum of its bends up to and including each one.
// The bits of the result depend only on the arguments, and never on the number of threads.
pub fn scan<T: Float>(bends: [T], strands: Strands) -> List<T> {
  require bends.size == strands.size()
  claim scans.is_scanned(result, bends, strands, scans.plus)
  claim never panics
  claim terminates

  scans.scan(bends, strands)
}

// Gives the same bits as `scan`, in place of the bends.
pub fn scan_in_place<T: Float>(edit bends: [T], strands: Strands) {
  require bends.size == strands.size()
  claim scans.is_scanned(bends, old bends, strands, scans.plus)
  claim never panics
  claim terminates

  scans.scan_in_place(edit bends, strands, scans.plus)
}

// Returns each strand's running sums, exactly as a left-to-right loop would, for any integer type
// of up to 64 bits. It fails just where that loop would overflow.
pub fn scan_integers<T: integers.Integer>(values: [T], strands: Strands) -> List<T> fails Overflow {
  require values.size == strands.size()
  claim if succeeds { integers.are_exact(result, values, strands) }
  claim if fails Overflow { index } { integers.is_first_overflow(index, values, strands) }
  claim never panics
  claim terminates

  integers.scan(values, strands)
}

// Replaces each value by the combination of its strand's values up to and including it, for bends
// that aren't plain numbers, such as vectors or rotations.
//
// `combine(earlier, later)` only ever gets two neighbouring runs of one strand. It has to be
// associative, apart from rounding, but needn't be commutative or have an identity.
//
// A run needn't begin at its strand's start, so an integer `+` may overflow where a loop's
// wouldn't. For integers, use `scan_integers`, or combine them with `+%`.
pub fn scan_in_place_with<T: Plain>(
  edit values: [T],
  strands: Strands,
  combine: pure fn(T, T) -> T,
) {
  require values.size == strands.size()
  claim scans.is_scanned(values, old values, strands, combine)

  scans.scan_in_place(edit values, strands, combine)
}

// Gives each strand the bits that `scan` would if it were alone in the array. So an angle depends
// only on its own strand's bends up to it, and never on where the strand lies or on the others.
pub fn steady_scan<T: Float>(bends: [T], strands: Strands) -> List<T> {
  require bends.size == strands.size()
  claim steady.is_scanned(result, bends, strands, scans.plus)
  claim never panics
  claim terminates

  steady.scan(bends, strands)
}

// Gives the same bits as `steady_scan`, in place of the bends.
pub fn steady_scan_in_place<T: Float>(edit bends: [T], strands: Strands) {
  require bends.size == strands.size()
  claim steady.is_scanned(bends, old bends, strands, scans.plus)
  claim never panics
  claim terminates

  steady.scan_in_place(edit bends, strands, scans.plus)
}

// Gives each strand the results that `scan_in_place_with` would if it were alone in the array. It
// asks the same of `combine`, and gives it only neighbouring runs of one strand, earlier first.
pub fn steady_scan_in_place_with<T: Plain>(
  edit values: [T],
  strands: Strands,
  combine: pure fn(T, T) -> T,
) {
  require values.size == strands.size()
  claim steady.is_scanned(values, old values, strands, combine)

  steady.scan_in_place(edit values, strands, combine)
}

// Brings a coat's steady angles up to date, after the bends in `from..to` have changed. It writes
// the bits that `steady_scan` of the whole coat would, in that range and on to the tip of its last
// strand, since those angles add up the changed bends too. `strands.refresh_end(from, to)` says
// where it stops. The others are left as they were.
pub fn refresh<T: Float>(bends: [T], strands: Strands, edit angles: [T], from: Int, to: Int) {
  require bends.size == angles.size == strands.size(), 0 <= from <= to <= strands.size()
  claim steady.is_refreshed(angles, old angles, bends, strands, from, to)
  claim never panics
  claim terminates

  steady.refresh(bends, strands, edit angles, from, to)
}

// Returns the chosen elements, in order.
pub fn compact<T: Plain>(values: [T], chosen: Marks) -> List<T> {
  require values.size == chosen.size
  claim identical(result, compaction.chosen_values(values, chosen))
  claim never panics
  claim terminates

  compaction.compact(values, chosen)
}

// Moves the chosen elements to the front, in order, and returns how many there are. It needs no new
// array, and so is much quicker than `compact`. The elements after those are to be ignored.
pub fn compact_in_place<T: Plain>(edit values: [T], chosen: Marks) -> Size {
  require values.size == chosen.size
  claim result == chosen.indexes().size <= values.size
  claim identical(values[..result], compaction.chosen_values(old values, chosen))
  claim never panics
  claim terminates

  compaction.compact_in_place(edit values, chosen)
}
