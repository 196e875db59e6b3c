// Layouts for the tests, which put the boundaries of words, rows and blocks to work.

import random
import ./blocks
import ./furscan { Marks, Strands }

pub fn strands_at(starts: [Bool]) -> Strands { Strands.of_starts(Marks.of(starts)) }

// Returns flags for up to four blocks. They come in stretches that are empty, sparse, dense or
// full, and that tend to end within an element or two of a boundary.
pub fn awkward(seed: u64) -> List<Bool> {
  var rng = random.new(seed), flags = List<Bool>()
  size = end_after(0, 4, edit rng)
  while flags.size < size {
    density = [0.0, 0.0, 0.002, 0.2, 0.8, 1.0][rng.below(6)]
    end = min(end_after(flags.size, 2, edit rng), size)
    while flags.size < end { flags.push(rng.chance(density)) }
    if flags.size < size { flags.push(rng.chance(0.5)) }
  }

  flags
}

fn end_after(at: Int, most_steps: Int, edit rng: random.Rng) -> Int {
  step = [blocks.size, blocks.size, blocks.size, 64, 1000][rng.below(5)]
  (at / step + 1 + rng.below(most_steps)) * step + rng.below(5) - 2
}

// Returns up to eight lengths, which tend to be within two of a whole number of rows or blocks.
pub fn awkward_lengths(seed: u64) -> List<u32> {
  var rng = random.new(seed)
  List.filled_by(rng.below(9), _ => {
    step = [1, 4, 16, 64, 1000, blocks.size / 2, blocks.size][rng.below(7)]
    u32(max(step * rng.between(1, 3) + rng.between(-2, 2), 1))
  })
}
