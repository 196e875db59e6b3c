import ./blocks
import ./layouts
import ./plain

fn strands_at(starts: [Bool]) -> Strands { Strands.of_starts(Marks.of(starts)) }

fn expect_own_strand_only(starts: [Bool]) {
  singles = plain.single_spans(starts.size)
  var spans = copy singles
  scan_in_place_with(edit spans, strands_at(starts), plain.join_spans)
  expect spans == plain.running_sums(singles, starts, plain.join_spans)
}

test "each sum has just its own strand so far, whatever the layout" (seed: u64) {
  expect_own_strand_only(layouts.awkward(seed))
}

test "each sum has just its own strand so far, with a start beside a block boundary" {
  start = each(1, 2, 3) * blocks.size + each(-1, 0, 1)
  size = 3 * blocks.size + each(-1, 0, 1, 2)
  expect_own_strand_only(List.filled_by(size, i => i == start))
}

test "arrays of no elements, one and two are scanned" {
  expect_own_strand_only(List.filled(each(0, 1, 2), each(false, true)))
}

data Bend { pitch: F32, yaw: F32 }
Bend is vector

test "bends may be vectors" {
  var bends = List.filled(3, Bend { pitch: 0.5, yaw: -1.0 })
  scan_in_place_with(edit bends, Strands.of_lengths([2, 1]), (a, b) => a + b)
  expect bends.map(bend => (bend.pitch, bend.yaw)) == [(0.5, -1.0), (1.0, -2.0), (0.5, -1.0)]
}
