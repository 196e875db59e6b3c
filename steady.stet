// The steady scan of an array or a patch of it, in which each strand rounds as it would by itself.
//
// Alone in an array, a strand would be cut into blocks from its root. So here the array is cut into
// batches that fit a block, and a strand is only cut where one of its own blocks starts. Threads
// share out the batches.
//
// The additions are those of scans.stet, since both use tree.stet and then carries.stet. The loops
// around them stay apart for two reasons. Batches are uneven, and threads have to be given their
// bounds. And a block has one tree for all its strands, which fills the vectors, while a batch has
// a tree for each. So the sums round differently, and are proved against `run_sum` there and
// `sum_alone` here.

import parallel
import ./blocks
import ./carries
import ./order { sum_alone }
import ./outputs
import ./scans { plus }
import ./strands { Strands }
import ./tree

part proofs/steady

// Each sum is that of its own strand so far, in the order that it would have in an array by itself.
pub spec fn is_scanned<T: Plain>(
  sums: [T],
  values: [T],
  strands: Strands,
  add: fn(T, T) -> T,
) -> Bool {
  sums.size == values.size and every i in 0..sums.size {
    identical(sums[i], sum_alone(values, strands.start_of(i), i + 1, add))
  }
}

// Each sum from `from` on whose strand has an element in `from..to` is as in `is_scanned`, and the
// others are as they were.
pub spec fn is_refreshed<T: Float>(
  sums: [T],
  before: [T],
  values: [T],
  strands: Strands,
  from: Int,
  to: Int,
) -> Bool {
  sums.size == before.size == values.size and every i in 0..sums.size {
    if from < to and from <= i and strands.start_of(i) < to {
      identical(sums[i], sum_alone(values, strands.start_of(i), i + 1, plus))
    } else {
      identical(sums[i], before[i])
    }
  }
}

// Each sum outside `from..to` is as it was.
pub spec fn are_kept_outside<T: Plain>(sums: [T], before: [T], from: Int, to: Int) -> Bool {
  sums.size == before.size
    and every i in 0..sums.size { from <= i < to or identical(sums[i], before[i]) }
}

// Replaces each value by the sum of its strand up to there.
internal fn scan_in_place<T: Plain>(edit values: [T], strands: Strands, add: pure fn(T, T) -> T) {
  require values.size == strands.size()
  claim is_scanned(values, old values, strands, add)

  original: ProofOnly<List<T>> = proof_only(values)
  bounds = batch_bounds(strands, 0, strands.size())
  parallel.parts(edit values, bounds, (batch, edit sums) => {
    scan_batch(edit sums, bounds[batch], strands, add, original)
  })

  carry_across_batches(edit values, bounds, strands, add, original)
}

// Returns the sum of each value's strand up to there.
internal fn scan<T: Float>(values: [T], strands: Strands) -> List<T> {
  require values.size == strands.size()
  claim is_scanned(result, values, strands, plus)

  original: ProofOnly<List<T>> = proof_only(values)

  var all_sums = outputs.zeros<T>(values.size)
  bounds = batch_bounds(strands, 0, strands.size())
  parallel.parts(edit all_sums, bounds, (batch, edit sums) => {
    sums.copy_from(values[bounds[batch]..bounds[batch + 1]])
    scan_batch(edit sums, bounds[batch], strands, plus, original)
  })

  carry_across_batches(edit all_sums, bounds, strands, plus, original)
  all_sums
}

// Writes the sums that the values in `from..to` go into, which run on to their last strand's tip.
internal fn refresh<T: Float>(
  values: [T],
  strands: Strands,
  edit all_sums: [T],
  from: Size,
  to: Size,
) {
  require values.size == all_sums.size == strands.size(), from <= to <= strands.size()
  claim is_refreshed(all_sums, old all_sums, values, strands, from, to)

  if from == to { return }

  root = strands.starts.last_between(0, from + 1) else never
  end = strands.refresh_end(from, to)
  bounds = batch_bounds(strands, root, end)

  spec stale = all_sums
  totals = parallel.map_parts(edit all_sums, bounds, (batch, edit sums) => {
    invariant are_batch_sums(all_sums, values, strands, from, bounds[batch], plus)
    invariant are_kept_outside(all_sums, stale, from, bounds[batch])

    refresh_batch(edit sums, bounds[batch], from, values, strands)
  })

  add_carries(edit all_sums, from, totals, bounds, strands, plus, proof_only(values))
}

// Scans the batch that begins at element `first`, and returns its last sum. The sums before element
// `from` mustn't be written, though later ones need their values, so it works in a copy.
fn refresh_batch<T: Float>(
  edit sums: [T],
  first: Size,
  from: Size,
  values: [T],
  strands: Strands,
) -> T {
  require 0 < sums.size <= blocks.size, first + sums.size <= values.size == strands.size()
  proved require starts_own_block(strands, first)
  claim is_batch_sum(result, values, strands, first + sums.size - 1, plus)
  claim are_kept_outside(sums, old sums, from - first, sums.size)
  claim every i in max(first, from)..first + sums.size {
    is_batch_sum(sums[i - first], values, strands, i, plus)
  }

  var scanned = copy values[first..first + sums.size]
  scan_batch(edit scanned, first, strands, plus, proof_only(values))
  skipped = max(from - first, 0)
  if skipped < sums.size { sums[skipped..].copy_from(scanned[skipped..]) }
  scanned[sums.size - 1]
}

// Returns where each batch of `root..end` starts, and then where the last one ends. A batch ends at
// the last start that keeps it within a block's size, and so only cuts a strand a whole block from
// where it began. Any two neighbours together are longer than a block, which keeps the list short.
fn batch_bounds(strands: Strands, root: Size, end: Size) -> List<Size> {
  // With this as a `proved require`, the laws in proved.stet can't tell that the call returns.
  spec is_root = root == end or strands.starts.is_marked(root)

  require root <= end <= strands.size()
  claim if is_root { are_batches(result, strands, root, end) }
  claim (result.size - 2) * blocks.size <= 2 * (end - root)

  var bounds: List<Size> = [root], from: Int = root
  while from < end {
    decreases end - from

    // The last bound is `from`, which stays in the range.
    invariant root <= from <= end
    invariant bounds.size > 0 and bounds[0] == root and bounds[bounds.size - 1] == from

    // The batches so far are sound, and the next one begins where a strand or one of its blocks
    // does.
    invariant if is_root { are_batches(bounds, strands, root, from) }
    invariant if is_root and from < end { starts_own_block(strands, from) }
    invariant are_few(bounds, strands, end)

    limit = from + blocks.size
    from = if limit < end {
      strands.starts.last_between(from + 1, limit + 1) else limit
    } else {
      end
    }

    bounds.push(from)
  }

  bounds
}

// Scans each strand of a batch by itself. `sums` begins at element `first`.
fn scan_batch<T: Plain>(
  edit sums: [T],
  first: Size,
  strands: Strands,
  add: pure fn(T, T) -> T,
  values: ProofOnly<List<T>>,
) {
  require sums.size <= blocks.size, first + sums.size <= strands.size()
  proved require values.size == strands.size() and starts_own_block(strands, first)
  proved require every i in 0..sums.size { identical(sums[i], values[first + i]) }
  claim every i in first..first + sums.size {
    is_batch_sum(sums[i - first], values, strands, i, add)
  }

  var from = 0
  while from < sums.size {
    decreases sums.size - from
    invariant 0 <= from <= sums.size
    invariant from == sums.size or starts_own_block(strands, first + from)
    invariant every i in first..first + from {
      is_batch_sum(sums[i - first], values, strands, i, add)
    }

    invariant every i in from..sums.size { identical(sums[i], values[first + i]) }

    to = strands.starts.first_between(first + from + 1, first + sums.size) - first
    sums.prefetch(from + blocks.lookahead)
    spec added = sums[from..to]
    tree.scan_strand(edit sums[from..to], add)
    proof strand_is_summed(sums[from..to], added, values, strands, first + from, add)
    from = to
  }
}

// Finishes the sums of batches that were each scanned by themselves.
fn carry_across_batches<T: Plain>(
  edit all_sums: [T],
  bounds: [Size],
  strands: Strands,
  add: pure fn(T, T) -> T,
  values: ProofOnly<List<T>>,
) {
  require all_sums.size == strands.size(), bounds.size > 0
  proved require are_batches(bounds, strands, 0, strands.size())
  proved require are_batch_sums(all_sums, values, strands, 0, all_sums.size, add)
  claim is_scanned(all_sums, values, strands, add)

  totals = parallel.filled_by(bounds.size - 1, batch => all_sums[bounds[batch + 1] - 1])
  add_carries(edit all_sums, 0, totals, bounds, strands, add, values)
}

// Finishes the batches' sums from element `from` on, given each batch's last sum so far.
fn add_carries<T: Plain>(
  edit all_sums: [T],
  from: Size,
  take totals: List<T>,
  bounds: [Size],
  strands: Strands,
  add: pure fn(T, T) -> T,
  values: ProofOnly<List<T>>,
) {
  spec end = bounds[bounds.size - 1]

  require all_sums.size == strands.size(), bounds.size > 0, totals.size == bounds.size - 1
  proved require are_batches(bounds, strands, bounds[0], end) and bounds[0] <= from
  proved require are_batch_sums(all_sums, values, strands, from, end, add)
  proved require every k in 0..totals.size {
    is_batch_sum(totals[k], values, strands, bounds[k + 1] - 1, add)
  }

  claim every i in from..end { is_sum(all_sums[i], values, strands, i, add) }
  claim are_kept_outside(all_sums, old all_sums, from, end)

  spec uncombined = totals
  carries.combine_totals(edit totals, :batches(bounds), strands, add)
  proof totals_are_finished(totals, uncombined, bounds, values, strands, totals.size, add)

  spec unfinished = all_sums

  // allow(slow-guard): it checks one bound for each batch.
  parallel.parts(edit all_sums, bounds, (batch, edit sums) => {
    invariant every i in from..bounds[batch] { is_sum(all_sums[i], values, strands, i, add) }
    invariant are_kept_outside(all_sums, unfinished, from, bounds[batch])

    spec uncarried = sums
    (first, skipped) = (bounds[batch], max(from - bounds[batch], 0))
    carries.add_to_piece(edit sums, batch, first, skipped, totals, strands, add)
    proof batch_takes_carry(
      sums,
      uncarried,
      totals[max(batch - 1, 0)],
      skipped,
      values,
      strands,
      first,
      add,
    )
  })
}
