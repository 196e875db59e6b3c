// Tests of `scan_integers`.

import random
import ./layouts
import ./panics { expect_panic }
import ./plain

// Runs the loop in 128 bits, where nothing overflows, and expects its sums or its first misfit.
fn expect_same_as_loop<T: Integer>(
  values: [T],
  starts: [Bool],
  narrow: fn(i128) -> T?,
  widen: fn(T) -> i128,
) {
  strands = layouts.strands_at(starts)
  exact = plain.running_sums(values.map(value => widen(value)), starts, (a, b) => a + b)
  if exact.find_where(sum => narrow(sum) is none) is some(first) {
    expect scan(values, strands) fails Overflow { index: first }
  } else {
    expect scan(values, strands).map(sum => widen(sum)) == exact
  }
}

test "integers become running sums" {
  expect scan([1, 2, 3, -4, 5], Strands.of_lengths([3, 2])) == [1, 3, 6, -4, 1]
  expect scan(List<Int>(), Strands.of_lengths([])) == []
}

test "an integer scan gives running sums, or the element that overflows" {
  strands = Strands.of_lengths([2, 2])
  expect furscan.scan_integers([u8(200), 55, 200, 55], strands) == [200, 255, 200, 255]
  expect furscan.scan_integers([u8(200), 55, 200, 56], strands) fails Overflow { index: 3 }
}

test "a run inside the tree may overflow where the loop doesn't" {
  big = Int.max_value()
  expect scan([-big, 0, big, big], Strands.of_lengths([4])) == [-big, -big, 0, big]
}

test "neighbouring strands don't overflow each other" {
  values = List.filled(200, Int.max_value())
  expect scan(values, Strands.of_lengths(List.filled(200, u32(1)))) == values
}

test "the first overflow is the one that's reported" {
  at = each(1, 63, 64, 65, blocks.size - 1, blocks.size, 2 * blocks.size + 9)
  var values = List.filled(2 * blocks.size + 10, u8(255))
  values[1..at].fill(0)
  expect scan(values, Strands.of_lengths([u32(values.size)])) fails Overflow { index: at }
}

test "an overflow is found when no block has one by itself" {
  at = blocks.size + each(0, 1, 99, blocks.size - 1, blocks.size)
  var values = List.filled(2 * blocks.size + 10, u8(0))
  (values[0], values[at]) = (255, 1)
  lengths = [u32(at + 1), u32(values.size - at - 1)]
  expect scan(values, Strands.of_lengths(lengths)) fails Overflow { index: at }
}

test "an overflow says where it is" {
  expect "{Overflow { index: 7 }}" == "the running sum overflows at element 7"
}

// The running sums are drawn, and the values worked out from them, so that they use the type's
// whole range and still fit. Changing one value then usually makes a later sum overflow.
test "long scans match the loop" (seed: u64, is_spoiled: Bool) {
  starts = layouts.awkward(seed)
  var rng = random.new(seed), sum = 0, values = List<i16>()
  for is_start in starts {
    if is_start { sum = 0 }
    value = rng.between(max(-32_768, -32_768 - sum), min(32_767, 32_767 - sum))
    values.push(i16(value))
    sum += value
  }

  if is_spoiled { values[rng.below(values.size)] = i16.wrap(rng.next()) }
  expect_same_as_loop(values, starts, n => i16.of(n), n => n)
}

test "every integer type matches the loop" (elements: List<(Int, Bool)>) {
  starts = elements.map(element => element.1)
  values = elements.map(element => element.0)
  expect_same_as_loop(values, starts, n => Int.of(n), n => n)
  expect_same_as_loop(values.map(n => i32.wrap(n)), starts, n => i32.of(n), n => n)
  expect_same_as_loop(values.map(n => i16.wrap(n)), starts, n => i16.of(n), n => n)
  expect_same_as_loop(values.map(n => i8.wrap(n)), starts, n => i8.of(n), n => n)
  expect_same_as_loop(values.map(n => u64.wrap(n)), starts, n => u64.of(n), n => n)
  expect_same_as_loop(values.map(n => u32.wrap(n)), starts, n => u32.of(n), n => n)
  expect_same_as_loop(values.map(n => u16.wrap(n)), starts, n => u16.of(n), n => n)
  expect_same_as_loop(values.map(n => u8.wrap(n)), starts, n => u8.of(n), n => n)
}

test "an array of the wrong size panics" {
  values = List.filled(each(2, 4), 1)
  expect_panic(() => {
    _ = furscan.scan_integers(values, Strands.of_lengths([3])) catch _ { [] }
  })
}
