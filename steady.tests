import random
import ./furscan

// Up to eight strands, whose lengths tend to be within two of a whole number of rows or blocks.
fn awkward_lengths(seed: u64) -> List<u32> {
  var rng = random.new(seed)
  List.filled_by(rng.below(9), _ => {
    step = [1, 4, 16, 64, 1000, blocks.size / 2, blocks.size][rng.below(7)]
    u32(max(step * rng.between(1, 3) + rng.between(-2, 2), 1))
  })
}

// It's neither associative nor commutative, so any other grouping or order gives another number.
fn mix(earlier: u64, later: u64) -> u64 {
  (earlier.rotate_left(23) +% later) *% 0x9e37_79b9_7f4a_7c15
}

fn expect_grouped_as_if_alone(lengths: [u32]) {
  strands = Strands.of_lengths(lengths)
  var sums = List.filled_by(strands.size(), i => u64(i + 1))
  var alone = copy sums, from = 0
  furscan.steady_scan_in_place_with(edit sums, strands, mix)
  for length in lengths {
    furscan.scan_in_place_with(edit alone[from..from + length], Strands.of_lengths([length]), mix)
    from += length
  }

  expect sums == alone
}

test "each strand is grouped as the ordinary scan groups it alone" (seed: u64) {
  expect_grouped_as_if_alone(awkward_lengths(seed))
}

test "a short strand is grouped as it is alone, whatever its length" {
  expect_grouped_as_if_alone(List.filled_by(200, i => u32(i)))
}

test "a long strand is grouped as it is alone, wherever it starts and ends" {
  before = each(0, 1, 63, blocks.size - 1, blocks.size, blocks.size + 1)
  length = each(1, 3) * blocks.size + each(-1, 0, 1, 9)
  expect_grouped_as_if_alone([u32(before), u32(length), each(0, 5)])
}

test "no part is longer than a block, and there are at most two for each block" (seed: u64) {
  strands = Strands.of_lengths(awkward_lengths(seed))
  bounds = part_bounds(strands)
  for k in 1..bounds.size { expect 0 < bounds[k] - bounds[k - 1] <= blocks.size }
  expect bounds.size - 1 <= 2 * blocks.count(strands.size())
}

test "an operation needs no identity, and needn't be commutative" {
  var maps = [(2, 1), (3, 4), (5, 6), (2, 0), (1, 7)]
  furscan.steady_scan_in_place_with(edit maps, Strands.of_lengths([3, 2]), ((a, b), (c, d)) => {
    (a * c, b * c + d)
  })

  expect maps == [(2, 1), (6, 7), (30, 41), (2, 0), (2, 7)]
}
