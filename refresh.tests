// Tests of `refresh` and `Strands.refresh_end`.

import random
import ./blocks
import ./floats { big, big_double, bits_of, bits_of_doubles, uneven_bends }
import ./furscan { Marks, Strands }
import ./layouts
import ./panics { expect_panic }
import ./plain

// Returns angles that were all 7 before a refresh, which shows the ones that it wrote.
fn refreshed<T: Float>(bends: [T], lengths: [u32], from: Int, to: Int) -> List<T> {
  var angles = List<T>.filled(bends.size, 7)
  furscan.refresh(bends, Strands.of_lengths(lengths), edit angles, from, to)
  angles
}

test "a refresh shows a combed strand" {
  strands = Strands.of_lengths([3, 2, 4])
  var bends = List.filled(9, F32(0.5))
  var angles = furscan.steady_scan(bends, strands)
  expect angles == [0.5, 1.0, 1.5, 0.5, 1.0, 0.5, 1.0, 1.5, 2.0]

  (bends[3], bends[4]) = (1.0, -3.0)
  furscan.refresh(bends, strands, edit angles, 3, 5)
  expect angles == [0.5, 1.0, 1.5, 1.0, -2.0, 0.5, 1.0, 1.5, 2.0]
}

test "a refresh rounds as the steady scan does, and leaves the other strands alone" {
  bends: List<F32> = [5.0, big, 1.0, 1.0, 1.0, 2.0, 2.0]
  expect refreshed(bends, [1, 4, 2], 1, 5) == [7.0, big, big, big, big + 2.0, 7.0, 7.0]
  expect refreshed(bends, [1, 4, 2], 0, 7) == [5.0, big, big, big, big + 2.0, 2.0, 4.0]
}

test "a block boundary doesn't cut a refreshed strand" {
  c = big_double
  expect refreshed(List.filled(4095, 0.0) + [c, 1.0, 1.0, 1.0], [4095, 4], 4095, 4099)
    == List.filled(4095, 7.0) + [c, c, c, c + 2.0]
}

test "a refreshed long strand counts its blocks from its root" {
  angles = refreshed(List.filled(15_003, F32(0.1)), [5000, 10_000, 3], 5000, 15_000)
  expect bits_of([angles[9095], angles[9096], angles[14_999]])
    == [0x43cc_cccd, 0x43cc_d99a, 0x447a_0000]

  expect angles[4999] == 7.0 and angles[15_000] == 7.0
}

test "a refresh keeps negative zeros, and takes no NaN or infinity from the neighbours" {
  (nan, zero, infinity) = (F32(0.0 / 0.0), F32.from_bits(0x8000_0000), F32.infinity())
  expect bits_of(refreshed([nan, 1.0, zero, zero, infinity, 1.0], [2, 2, 2], 2, 4))
    == bits_of([7.0, 7.0, zero, zero, 7.0, 7.0])
}

test "a NaN that's combed out leaves no trace in the angles" {
  (strands, nan) = (Strands.of_lengths([3, 2]), 0.0 / 0.0)
  var bends: List<F64> = [1.0, nan, 1.0, 2.0, 2.0]
  var angles = furscan.steady_scan(bends, strands)
  expect bits_of_doubles(angles) == bits_of_doubles([1.0, nan, nan, 2.0, 4.0])

  bends[1] = 0.5
  furscan.refresh(bends, strands, edit angles, 1, 2)
  expect angles == [1.0, 1.5, 2.5, 2.0, 4.0]
  expect strands.refresh_end(1, 2) == 3
}

test "two strokes on one strand may be refreshed with the later one first" {
  strands = Strands.of_lengths([4, 2])
  var bends = List.filled(6, F32(1))
  var angles = furscan.steady_scan(bends, strands)
  (bends[0], bends[2]) = (2.0, 5.0)
  furscan.refresh(bends, strands, edit angles, 2, 3)
  expect angles == [1.0, 2.0, 8.0, 9.0, 1.0, 2.0]

  furscan.refresh(bends, strands, edit angles, 0, 1)
  expect angles == [2.0, 3.0, 8.0, 9.0, 1.0, 2.0]
}

test "refreshing an empty range changes nothing, even inside a strand" {
  at = each(0..=9)
  expect refreshed(List.filled(9, F32(0.5)), [3, 2, 4], at, at) == List.filled(9, F32(7))
  expect refreshed(List<F32>(), [], 0, 0) == []
}

test "a refresh panics if its range is backwards or outside, or if the sizes differ" {
  (bend_count, angle_count, from, to) = each(
    (9, 9, 5, 3),
    (9, 9, -1, 3),
    (9, 9, 5, 10),
    (9, 9, -1, -1),
    (9, 9, 10, 10),
    (9, 8, 3, 5),
    (9, 8, 3, 3),
    (9, 10, 3, 5),
    (8, 9, 3, 5),
    (8, 8, 3, 5),
  )

  expect_panic(() => {
    bends = List.filled(bend_count, F32(0.5))
    var angles = List.filled(angle_count, F32(7))
    furscan.refresh(bends, Strands.of_lengths([3, 2, 4]), edit angles, from, to)
  })
}

test "a range that begins inside a strand has its earlier bends, and leaves their angles alone" {
  bends: List<F32> = [5.0, big, 1.0, 1.0, 1.0, 2.0, 2.0]
  expect refreshed(bends, [1, 4, 2], 3, 5) == [7.0, 7.0, 7.0, big, big + 2.0, 7.0, 7.0]
}

test "a range that ends inside a strand is refreshed on to that strand's tip" {
  expect refreshed(List.filled(9, F32(0.5)), [3, 2, 4], 1, 4)
    == [7.0, 1.0, 1.5, 0.5, 1.0, 7.0, 7.0, 7.0, 7.0]
}

fn expect_plain_refresh(lengths: [u32], from: Int, to: Int) {
  starts = plain.starts_of_lengths(lengths)
  bends = uneven_bends(starts.size, 2027)
  (sums, reached) = (plain.steady_sums(bends, starts), plain.reached_by(starts, from, to))
  expect bits_of(refreshed(bends, lengths, from, to))
    == bits_of(List.filled_by(sums.size, i => if reached[i] { sums[i] } else { 7.0 }))

  end = Strands.of_lengths(lengths).refresh_end(from, to)
  expect from <= end <= starts.size and reached == List.filled_by(starts.size, i => from <= i < end)
}

test "every range of a small coat is refreshed as the plain version says" {
  to = each(0..=30)
  for from in 0..=to { expect_plain_refresh([1, 5, 0, 19, 1, 4], from, to) }
}

test "a range may begin at any edge of a long strand's blocks" {
  from = 5 + each(0..4) * blocks.size + each(-1, 0, 1)
  expect_plain_refresh([5, 3 * 4096 + 1, 4], from, from + each(1, 3))
}

// Combs a few ranges, one after another, and compares the angles with a new scan after each. A
// renderer that's sent just the changed angles has the same ones.
fn expect_strokes_show(strands: Strands, seed: u64) {
  var rng = random.new(~seed), bends = uneven_bends(strands.size(), seed)
  var angles = furscan.steady_scan(bends, strands)
  var rendered = copy angles
  for longest in [1, 300, bends.size] {
    from = rng.between(0, bends.size)
    to = min(from + rng.between(0, longest), bends.size)
    for edit bend in bends[from..to] { bend = F32(rng.float() - 0.5) }
    furscan.refresh(bends, strands, edit angles, from, to)
    expect bits_of(angles) == bits_of(furscan.steady_scan(bends, strands))

    end = strands.refresh_end(from, to)
    rendered[from..end].copy_from(angles[from..end])
    expect bits_of(rendered) == bits_of(angles)
  }
}

test "after each stroke and its refresh, the angles are those of a new scan" (seed: u64) {
  expect_strokes_show(Strands.of_lengths(layouts.awkward_lengths(seed)), seed)
}

test "a trimmed layout and a share's can be refreshed too" (seed: u64) {
  strands = Strands.of_lengths(layouts.awkward_lengths(seed))
  expect_strokes_show(strands.compact(Marks.by(strands.size(), i => i % 7 != 0)), seed)
  expect_strokes_show(strands.share(1, 2).strands, seed)
}

test "a refresh stops at the tip of its range's last strand, or at an empty range's own end" {
  (from, to, end) =
    each((6, 7, 9), (3, 5, 5), (1, 4, 5), (0, 1, 3), (0, 9, 9), (4, 4, 4), (9, 9, 9))
  expect Strands.of_lengths([3, 2, 4]).refresh_end(from, to) == end
  expect Strands.of_lengths([]).refresh_end(0, 0) == 0
}

test "a refresh may stop several blocks past its range" {
  expect Strands.of_lengths([5000, 10_000, 3]).refresh_end(4999, 5001) == 15_000
}

test "in a share, a refresh's end counts from the share's first element" {
  share = Strands.of_lengths([3, 2, 4, 1]).share(1, 3).strands
  expect share.size() == 6
  expect share.refresh_end(0, 1) == 2 and share.refresh_end(2, 3) == 6
}

test "asking for a refresh's end panics if its range is backwards or outside" {
  (from, to) = each((5, 3), (5, 10), (-1, 3), (-1, -1), (10, 10))
  expect_panic(() => { _ = Strands.of_lengths([3, 2, 4]).refresh_end(from, to) })
}
