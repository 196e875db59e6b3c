// Tests of `compact` and `compact_in_place`.

import random
import ./furscan { Strands }
import ./layouts
import ./panics { expect_panic }
import ./plain

test "compaction keeps the chosen elements in order" {
  expect furscan.compact([10, 20, 30, 40], Marks.of([true, false, false, true])) == [10, 40]
}

test "compaction may keep everything or nothing" {
  size = each(0, 1, 64, blocks.size, 2 * blocks.size + 1)
  values = List.filled_by(size, i => i)
  expect furscan.compact(values, Marks.by(size, _ => true)) == values
  expect furscan.compact(values, Marks.by(size, _ => false)) == []
}

test "compaction matches the loop, whatever is chosen" (seed: u64) {
  chosen = layouts.awkward(seed)
  values = List.filled_by(chosen.size, i => i)
  expect furscan.compact(values, Marks.of(chosen)) == plain.chosen_values(values, chosen)
}

test "compaction in place matches the loop, whatever is chosen" (seed: u64) {
  chosen = layouts.awkward(seed)
  var values = List.filled_by(chosen.size, i => i)
  expected = plain.chosen_values(values, chosen)
  count = furscan.compact_in_place(edit values, Marks.of(chosen))
  expect values[..count] == expected
}

test "compaction matches the loop at any density" (seed: u64, density: u8) {
  var rng = random.new(seed)
  chosen = List.filled_by(rng.below(2 * blocks.size), _ => rng.below(255) < density)
  values = List.filled_by(chosen.size, i => (i, u8.wrap(i)))
  expect furscan.compact(values, Marks.of(chosen)) == plain.chosen_values(values, chosen)
}

test "compaction in place matches the loop, however fast the gap grows" {
  var rng = random.new(1)
  (size, density) =
    (each(0, 1, 20 * blocks.size, 20 * blocks.size + 9), each(0.0, 0.3, 0.67, 0.9, 0.9999, 1.0))
  chosen = List.filled_by(size, _ => rng.chance(density))
  var values = List.filled_by(size, i => i)
  expected = plain.chosen_values(values, chosen)
  count = furscan.compact_in_place(edit values, Marks.of(chosen))
  expect values[..count] == expected
}

type Odd = u32 where it % 2 == 1

test "an output of one block or many is whole, even of a type that has a where" {
  size = each(1, 100) * blocks.size + each(0, 1, 2)
  values = List<Odd>.filled_by(size, i => Odd(2 * i + 1))
  expect furscan.compact(values, Marks.by(size, i => i > 0)) == values[1..]
}

test "a share's slice is compacted in place, and the rest of the array is left alone" {
  var values = List.filled_by(10, i => i)
  share = Strands.of_lengths([3, 2, 4, 1]).share(1, 3)
  chosen = Marks.of([false, true, true, false, false, true])
  expect furscan.compact_in_place(edit values[share.from..share.to], chosen) == 3
  expect values[..6] == [0, 1, 2, 4, 5, 8] and values[9] == 9
  expect share.strands.compact(chosen) == Strands.of_lengths([1, 2])
}

test "an array of the wrong size panics" {
  (size, is_in_place) = (each(2, 4), each(false, true))
  expect_panic(() => {
    var values = List.filled(size, 1)
    chosen = Marks.of([true, false, true])
    if is_in_place {
      _ = furscan.compact_in_place(edit values, chosen)
    } else {
      _ = furscan.compact(values, chosen)
    }
  })
}
