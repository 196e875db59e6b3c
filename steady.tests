// Tests of `steady_scan`, `steady_scan_in_place` and `steady_scan_in_place_with`.

import random
import ./floats { big, big_double, bits_of, bits_of_doubles, uneven_bends, uneven_doubles }
import ./furscan { Marks }
import ./layouts { strands_at }
import ./panics { expect_panic }
import ./plain

fn expect_own_strand_only(starts: [Bool]) {
  plain.expect_own_strand_only(starts, (edit spans) => {
    furscan.steady_scan_in_place_with(edit spans, strands_at(starts), plain.join_spans)
  })
}

test "each sum has just its own strand so far, whatever the layout" (seed: u64) {
  expect_own_strand_only(layouts.awkward(seed))
}

test "each sum has just its own strand so far, with a start beside a block boundary" {
  start = each(1, 2, 3) * blocks.size + each(-1, 0, 1)
  size = 3 * blocks.size + each(-1, 0, 1, 2)
  expect_own_strand_only(List.filled_by(size, i => i == start))
}

test "arrays of no elements, one and two are scanned" {
  expect_own_strand_only(List.filled(each(0, 1, 2), each(false, true)))
}

test "steady floats round as each strand would alone, bit for bit" (seed: u64) {
  starts = layouts.awkward(seed)
  doubles = uneven_doubles(starts.size, seed)
  expect bits_of_doubles(furscan.steady_scan(doubles, strands_at(starts)))
    == bits_of_doubles(plain.steady_sums(doubles, starts))

  var singles = uneven_bends(starts.size, seed)
  expected = bits_of(plain.steady_sums(singles, starts))
  expect bits_of(furscan.steady_scan(singles, strands_at(starts))) == expected
  furscan.steady_scan_in_place(edit singles, strands_at(starts))
  expect bits_of(singles) == expected
}

// It's neither associative nor commutative, so any other grouping or order gives another number.
fn mix(earlier: u64, later: u64) -> u64 {
  (earlier.rotate_left(23) +% later) *% 0x9e37_79b9_7f4a_7c15
}

fn expect_grouped_as_if_alone(lengths: [u32]) {
  strands = Strands.of_lengths(lengths)
  var sums = List.filled_by(strands.size(), i => u64(i + 1))
  var alone = copy sums, from = 0
  furscan.steady_scan_in_place_with(edit sums, strands, mix)
  for length in lengths {
    furscan.scan_in_place_with(edit alone[from..from + length], Strands.of_lengths([length]), mix)
    from += length
  }

  expect sums == alone
}

test "each strand is grouped as the ordinary scan groups it alone" (seed: u64) {
  expect_grouped_as_if_alone(layouts.awkward_lengths(seed))
}

test "a short strand is grouped as it is alone, whatever its length" {
  expect_grouped_as_if_alone(List.filled_by(200, i => u32(i)))
}

test "a long strand is grouped as it is alone, wherever it starts and ends" {
  before = each(0, 1, 63, blocks.size - 1, blocks.size, blocks.size + 1)
  length = each(1, 3) * blocks.size + each(-1, 0, 1, 9)
  expect_grouped_as_if_alone([u32(before), u32(length), each(0, 5)])
}

test "no batch is longer than a block, and there are at most two for each block" (seed: u64) {
  strands = Strands.of_lengths(layouts.awkward_lengths(seed))
  bounds = batch_bounds(strands, 0, strands.size())
  for k in 1..bounds.size { expect 0 < bounds[k] - bounds[k - 1] <= blocks.size }
  expect bounds.size - 1 <= 2 * blocks.count(strands.size())
}

test "the batches of a range cover just that, and count their blocks from each root" {
  strands = Strands.of_lengths([5, 9000, 3, 4090, 7])
  expect batch_bounds(strands, 5, 13_098) == [5, 4101, 8197, 9008, 13_098]
  expect batch_bounds(strands, 9005, 9008) == [9005, 9008]
}

test "an operation needs no identity, and needn't be commutative" {
  var maps = [(2, 1), (3, 4), (5, 6), (2, 0), (1, 7)]
  furscan.steady_scan_in_place_with(edit maps, Strands.of_lengths([3, 2]), ((a, b), (c, d)) => {
    (a * c, b * c + d)
  })

  expect maps == [(2, 1), (6, 7), (30, 41), (2, 0), (2, 7)]
}

// Returns the bits of the steady angles, having checked that both scans give them.
fn steady_bits(bends: [F32], strands: Strands) -> List<u32> {
  var angles = copy bends
  furscan.steady_scan_in_place(edit angles, strands)
  expect bits_of(furscan.steady_scan(bends, strands)) == bits_of(angles)
  bits_of(angles)
}

test "a steady strand's tree starts at its root, and an ordinary one's at its block" {
  strands = Strands.of_lengths([1, 4])
  bends: List<F32> = [5.0, big, 1.0, 1.0, 1.0]
  expect steady_bits(bends, strands) == bits_of([5.0, big, big, big, big + 2.0])
  expect furscan.scan(bends, strands) == [5.0, big, big, big + 2.0, big + 4.0]
}

test "a block boundary doesn't cut a steady strand" {
  (strands, c) = (Strands.of_lengths([4095, 4]), big_double)
  var bends = List.filled(4095, 0.0) + [c, 1.0, 1.0, 1.0]
  expect furscan.scan(bends, strands)[4095..] == [c, c, c + 2.0, c + 4.0]
  expect furscan.steady_scan(bends, strands)[4095..] == [c, c, c, c + 2.0]
  furscan.steady_scan_in_place(edit bends, strands)
  expect bends[4095..] == [c, c, c, c + 2.0]
}

test "a long strand has the same angles wherever it lies" {
  before = each(0, 1, 4095, 5000)
  hair = List.filled(10_000, F32(0.1))
  strands = Strands.of_lengths([u32(before), 10_000])
  angles = steady_bits(List.filled(before, F32(1)) + hair, strands)[before..]
  expect angles == bits_of(furscan.scan(hair, Strands.of_lengths([10_000])))
  expect [angles[4095], angles[4096], angles[9999]] == [0x43cc_cccd, 0x43cc_d99a, 0x447a_0000]
}

test "a strand that loses its tip keeps its angles, and one that loses its root is a new strand" {
  strands = Strands.of_lengths([2, 5])
  bends: List<F32> = [9.0, 9.0, big, 1.0, 1.0, 1.0, 1.0]
  expect steady_bits(bends, strands) == bits_of([9.0, 18.0, big, big, big, big + 2.0, big + 4.0])

  no_tips = Marks.by(7, i => i != 1 and i != 6)
  expect steady_bits(furscan.compact(bends, no_tips), strands.compact(no_tips))
    == bits_of([9.0, big, big, big, big + 2.0])

  no_root = Marks.by(7, i => i != 2)
  expect steady_bits(furscan.compact(bends, no_root), strands.compact(no_root))
    == bits_of([9.0, 18.0, 1.0, 2.0, 3.0, 4.0])
}

test "a strand that loses a middle segment is a new strand of the survivors" {
  chosen = Marks.by(5, i => i != 1)
  bends: List<F32> = [big, 8.0, 1.0, 1.0, 1.0]
  expect steady_bits(furscan.compact(bends, chosen), Strands.of_lengths([5]).compact(chosen))
    == bits_of([big, big, big, big + 2.0])
}

test "a float sum that's too large is an infinity, even where a loop's would fit" {
  most = F32.max_value()
  expect steady_bits([-most, 0.0, most, most, 1.0], Strands.of_lengths([4, 1]))
    == bits_of([-most, -most, 0.0, F32.infinity(), 1.0])
}

test "NaNs and infinities stay in their strands, and negative zeros keep their sign" {
  (nan, zero, infinity) = (F32(0.0 / 0.0), F32.from_bits(0x8000_0000), F32.infinity())
  expect steady_bits([nan, 1.0, zero, zero, infinity, 1.0, 2.0], Strands.of_lengths([2, 2, 2, 1]))
    == bits_of([nan, nan, zero, zero, infinity, infinity, 2.0])

  expect steady_bits(List.filled(9000, zero), Strands.of_lengths([1, 8995, 4]))
    == List.filled(9000, u32(0x8000_0000))
}

test "an empty array has no angles" { expect steady_bits([], Strands.of_lengths([])) == [] }

test "an array of the wrong size panics" {
  (size, form) = (each(0, 2, 4), each(0..3))
  expect_panic(() => {
    var bends = List.filled(size, 1.0)
    strands = Strands.of_lengths([3])
    match form {
      0 => _ = furscan.steady_scan(bends, strands)
      1 => furscan.steady_scan_in_place(edit bends, strands)
      else => furscan.steady_scan_in_place_with(edit bends, strands, (a, b) => a + b)
    }
  })
}

test "cutting off tips and whole strands changes no angle that remains" (seed: u64) {
  lengths = layouts.awkward_lengths(seed)
  strands = Strands.of_lengths(lengths)
  bends = uneven_bends(strands.size(), seed)
  var rng = random.new(~seed), flags = List<Bool>()
  for length in lengths {
    kept = [0, rng.below(length), length - 1, length][rng.below(4)]
    for place in 0..Int(length) { flags.push(place < kept) }
  }

  chosen = Marks.of(flags)
  expect steady_bits(furscan.compact(bends, chosen), strands.compact(chosen))
    == furscan.compact(steady_bits(bends, strands), chosen)
}

test "the steady scans of the shares, joined, are the whole coat's" (seed: u64, more: u8) {
  strands = Strands.of_lengths(layouts.awkward_lengths(seed))
  bends = uneven_bends(strands.size(), seed)
  var joined = List<u32>()
  for number in 0..=Int(more) {
    share = strands.share(number, Int(more) + 1)
    joined.append(steady_bits(bends[share.from..share.to], share.strands))
  }

  expect joined == steady_bits(bends, strands)
}
