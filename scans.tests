// Tests of `scan`, `scan_in_place` and `scan_in_place_with`.

import ./floats { bits_of, bits_of_doubles, uneven_bends, uneven_doubles }
import ./furscan { Marks }
import ./layouts { strands_at }
import ./panics { expect_panic }
import ./plain

fn expect_own_strand_only(starts: [Bool]) {
  plain.expect_own_strand_only(starts, (edit spans) => {
    furscan.scan_in_place_with(edit spans, strands_at(starts), plain.join_spans)
  })
}

test "each sum has just its own strand so far, whatever the layout" (seed: u64) {
  expect_own_strand_only(layouts.awkward(seed))
}

test "each sum has just its own strand so far, with a start beside a block boundary" {
  start = each(1, 2, 3) * blocks.size + each(-1, 0, 1)
  size = 3 * blocks.size + each(-1, 0, 1, 2)
  expect_own_strand_only(List.filled_by(size, i => i == start))
}

test "arrays of no elements, one and two are scanned" {
  expect_own_strand_only(List.filled(each(0, 1, 2), each(false, true)))
}

data Bend { pitch: F32, yaw: F32 }
Bend is vector

test "bends may be vectors" {
  var bends = List.filled(3, Bend { pitch: 0.5, yaw: -1.0 })
  furscan.scan_in_place_with(edit bends, Strands.of_lengths([2, 1]), (a, b) => a + b)
  expect bends.map(bend => (bend.pitch, bend.yaw)) == [(0.5, -1.0), (1.0, -2.0), (0.5, -1.0)]
}

test "bends become running angles" {
  bends: List<F32> = [0.5, 0.25, 0.25, -1.0, 0.5]
  expect furscan.scan(bends, Strands.of_lengths([3, 2])) == [0.5, 0.75, 1.0, -1.0, -0.5]
  expect furscan.scan(List<F32>(), Strands.of_lengths([])) == []
}

test "floats round in the documented order, bit for bit" (seed: u64) {
  starts = layouts.awkward(seed)
  doubles = uneven_doubles(starts.size, seed)
  expect bits_of_doubles(furscan.scan(doubles, strands_at(starts)))
    == bits_of_doubles(plain.tree_sums(doubles, starts))

  var singles = uneven_bends(starts.size, seed)
  expected = bits_of(plain.tree_sums(singles, starts))
  expect bits_of(furscan.scan(singles, strands_at(starts))) == expected
  furscan.scan_in_place(edit singles, strands_at(starts))
  expect bits_of(singles) == expected
}

test "a wild strand changes no bit of its neighbours" {
  wild = each(0.0 / 0.0, F64.infinity(), -F64.infinity(), F64.max_value())
  (from, to) = each((3, 5), (5, blocks.size), (blocks.size - 1, 2 * blocks.size + 1))
  size = 3 * blocks.size + 7
  strands = Strands.of_starts(Marks.by(size, i => i == from or i == to))
  var bends = uneven_doubles(size, 1)
  calm = bits_of_doubles(furscan.scan(bends, strands))
  bends[from..to].fill(wild)
  angles = bits_of_doubles(furscan.scan(bends, strands))
  expect angles[..from] == calm[..from] and angles[to..] == calm[to..]
}

test "negative zeros keep their sign, as they would in a loop" {
  zero = F32.from_bits(0x8000_0000)
  angles = furscan.scan(List.filled(9000, zero), Strands.of_lengths([1, 8995, 4]))
  expect angles.all(angle => angle.bits() == 0x8000_0000)
}

test "a float sum that's too large is an infinity, even where a loop's would fit" {
  most = F32.max_value()
  expect furscan.scan([-most, 0.0, most, most, 1.0], Strands.of_lengths([4, 1]))
    == [-most, -most, 0.0, F32.infinity(), 1.0]
}

test "an array of the wrong size panics" {
  (size, form) = (each(2, 4), each(0..3))
  expect_panic(() => {
    var bends = List.filled(size, 1.0)
    strands = Strands.of_lengths([3])
    match form {
      0 => _ = furscan.scan(bends, strands)
      1 => furscan.scan_in_place(edit bends, strands)
      else => furscan.scan_in_place_with(edit bends, strands, (a, b) => a + b)
    }
  })
}
