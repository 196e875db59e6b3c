import random
import ./plain

test "compaction matches the loop at any density" (seed: u64, density: u8) {
  var rng = random.new(seed)
  chosen = List.filled_by(rng.below(2 * blocks.size), _ => rng.below(255) < density)
  values = List.filled_by(chosen.size, i => (i, u8.wrap(i)))
  expect compact(values, Marks.of(chosen)) == plain.chosen_values(values, chosen)
}

type Odd = u32 where it % 2 == 1

test "a large output is whole, even of a type that has a where" {
  size = large_output + each(0, 1, 2)
  values = List<Odd>.filled_by(size, i => Odd(2 * i + 1))
  expect compact(values, Marks.by(size, i => i > 0)) == values[1..]
}
