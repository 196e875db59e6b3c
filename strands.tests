import random
import ./blocks
import ./layouts
import ./plain

fn start_indexes(strands: Strands) -> List<Int> {
  List.filled_by(strands.size(), i => i).filter(i => strands.starts.has(i))
}

test "strands of given lengths lie end to end" {
  strands = Strands.of_lengths([3, 1, 60, 70, 2])
  expect start_indexes(strands) == [0, 3, 4, 64, 134]
  expect strands.size() == 136 and strands.count() == 5
}

test "a strand with no elements is left out" {
  expect Strands.of_lengths([0, 2, 0, 0, 1, 0]) == Strands.of_lengths([2, 1])
  expect Strands.of_lengths([0]).count() == 0
}

test "the first element starts a strand even if it isn't marked" {
  expect Strands.of_starts(Marks.of([false, false, true])) == Strands.of_lengths([2, 1])
}

test "lengths and marked starts describe the same strands" (lengths: List<u8>) {
  flags = lengths.flat_map(length => List.filled_by(length, i => i == 0))
  expect Strands.of_lengths(lengths.map(length => u32(length))).starts == Marks.of(flags)
}

// Each block of lengths has its own kind, so that some have no elements, some fit in a word, and
// some have groups of eight that only just fit in one.
test "lengths are laid out across blocks, whatever their mix" (seed: u64) {
  var rng = random.new(seed), lengths = List<u32>()
  count = rng.below(4) * blocks.size + [0, 1, 7, 8, 1000][rng.below(5)]
  while lengths.size < count {
    (shortest, longest) = [(0, 1), (3, 8), (7, 9), (8, 8), (0, 16)][rng.below(5)]
    empty_chance = [0.0, 0.0, 0.5, 0.999, 1.0][rng.below(5)]
    for _ in 0..min(blocks.size, count - lengths.size) {
      length = if rng.chance(0.005) { rng.below(300) } else { rng.between(shortest, longest) }
      lengths.push(if rng.chance(empty_chance) { 0 } else { u32(length) })
    }
  }

  expect Strands.of_lengths(lengths).starts == Marks.of(plain.starts_of_lengths(lengths))
}

test "empty strands at the end mark nothing, wherever the last word ends" {
  var lengths = List.filled(each(2, 8, 9, blocks.size + 8), u32(0))
  lengths[0] = each(1, 63, 64, 65, 128)
  expect Strands.of_lengths(lengths).starts == Marks.of(plain.starts_of_lengths(lengths))
}

test "a strand that loses its root stays apart, and one that loses everything is gone" {
  chosen = Marks.of([true, true, false, true, true, false, true])
  expect Strands.of_lengths([2, 3, 1, 1]).compact(chosen) == Strands.of_lengths([2, 2, 1])
}

fn expect_survivors_keep_their_strands(starts: [Bool], chosen: [Bool]) {
  trimmed = Strands.of_starts(Marks.of(starts)).compact(Marks.of(chosen))
  expect trimmed.starts == Marks.of(plain.surviving_starts(starts, chosen))
}

test "survivors keep their strands, for every trim of 6 elements across a word boundary" {
  for layout in 0..64 {
    for trim in 0..64 {
      expect_survivors_keep_their_strands(
        List.filled_by(67, i => i >= 61 and (layout >> (i - 61)) & 1 == 1),
        List.filled_by(67, i => i < 61 or (trim >> (i - 61)) & 1 == 1),
      )
    }
  }
}

test "survivors keep their strands, whatever the layout and the trim" (seed: u64, trim_seed: u64) {
  (starts, chosen) = (layouts.awkward(seed), layouts.awkward(~trim_seed))
  size = min(starts.size, chosen.size)
  expect_survivors_keep_their_strands(starts[..size], chosen[..size])
}

test "a lost root is passed on across whole blocks that are dropped" {
  root = blocks.size - each(1, 70)
  survivor = 3 * blocks.size + each(0, 1, 64)
  size = survivor + each(0, 1, 100)
  expect_survivors_keep_their_strands(
    List.filled_by(size, i => i == root),
    List.filled_by(size, i => i < 64 or i >= survivor),
  )
}

test "trimming everything leaves no strands" {
  strands = Strands.of_lengths([each(0, 1, 200)])
  expect strands.compact(Marks.by(strands.size(), _ => false)) == Strands.of_lengths([])
}
