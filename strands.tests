// Tests of `Strands.of_lengths`, `Strands.of_starts`, `Strands.compact` and `Strands.share`.

import random
import runtime
import ./blocks
import ./layouts { strands_at }
import ./panics { expect_panic }
import ./plain

fn start_indexes(strands: Strands) -> List<Int> {
  List.filled_by(strands.size(), i => i).filter(i => strands.starts.has(i))
}

test "strands of given lengths lie end to end" {
  strands = Strands.of_lengths([3, 1, 60, 70, 2])
  expect start_indexes(strands) == [0, 3, 4, 64, 134]
  expect strands.size() == 136 and strands.count() == 5
}

test "a strand with no elements is left out" {
  expect Strands.of_lengths([0, 2, 0, 0, 1, 0]) == Strands.of_lengths([2, 1])
  expect Strands.of_lengths([0]).count() == 0
}

test "the first element starts a strand even if it isn't marked" {
  expect Strands.of_starts(Marks.of([false, false, true])) == Strands.of_lengths([2, 1])
}

fn expect_plain_layout(lengths: [u32]) {
  expect Strands.of_lengths(lengths).starts == Marks.of(plain.starts_of_lengths(lengths))
}

test "lengths and marked starts describe the same strands" (short_lengths: List<u8>) {
  expect_plain_layout(short_lengths.map(length => u32(length)))
}

// Each block of lengths has its own kind, so that some have no elements, some fit in a word, and
// some have groups of eight that only just fit in one.
test "lengths are laid out across blocks, whatever their mix" (seed: u64) {
  var rng = random.new(seed), lengths = List<u32>()
  count = rng.below(4) * blocks.size + [0, 1, 7, 8, 1000][rng.below(5)]
  while lengths.size < count {
    (shortest, longest) = [(0, 1), (3, 8), (7, 9), (8, 8), (0, 16)][rng.below(5)]
    empty_chance = [0.0, 0.0, 0.5, 0.999, 1.0][rng.below(5)]
    for _ in 0..min(blocks.size, count - lengths.size) {
      length = if rng.chance(0.005) { rng.below(300) } else { rng.between(shortest, longest) }
      lengths.push(if rng.chance(empty_chance) { 0 } else { u32(length) })
    }
  }

  expect_plain_layout(lengths)
}

test "empty strands at the end mark nothing, wherever the last word ends" {
  var lengths = List.filled(each(2, 8, 9, blocks.size + 8), u32(0))
  lengths[0] = each(1, 63, 64, 65, 128)
  expect_plain_layout(lengths)
}

test "lengths that add up to more than 2^56 panic" {
  expect_panic(() => {
    _ = Strands.of_lengths(List.filled(16_777_217, u32(4_294_967_295)))
  })

  expect runtime.last_stop() is some(stop)
    and stop.message == "the strands have more than 2^56 elements"
}

test "a strand that loses its root stays apart, and one that loses everything is gone" {
  chosen = Marks.of([true, true, false, true, true, false, true])
  expect Strands.of_lengths([2, 3, 1, 1]).compact(chosen) == Strands.of_lengths([2, 2, 1])
}

fn expect_survivors_keep_their_strands(starts: [Bool], chosen: [Bool]) {
  trimmed = strands_at(starts).compact(Marks.of(chosen))
  expect trimmed.starts == Marks.of(plain.surviving_starts(starts, chosen))
}

test "survivors keep their strands, for every trim of 6 elements across a word boundary" {
  for layout in 0..64 {
    for trim in 0..64 {
      expect_survivors_keep_their_strands(
        List.filled_by(67, i => i >= 61 and (layout >> (i - 61)) & 1 == 1),
        List.filled_by(67, i => i < 61 or (trim >> (i - 61)) & 1 == 1),
      )
    }
  }
}

test "survivors keep their strands, whatever the layout and the trim" (seed: u64, trim_seed: u64) {
  (starts, chosen) = (layouts.awkward(seed), layouts.awkward(~trim_seed))
  size = min(starts.size, chosen.size)
  expect_survivors_keep_their_strands(starts[..size], chosen[..size])
}

test "a lost root is passed on across whole blocks that are dropped" {
  root = blocks.size - each(1, 70)
  survivor = 3 * blocks.size + each(0, 1, 64)
  size = survivor + each(0, 1, 100)
  expect_survivors_keep_their_strands(
    List.filled_by(size, i => i == root),
    List.filled_by(size, i => i < 64 or i >= survivor),
  )
}

test "trimming everything leaves no strands" {
  strands = Strands.of_lengths([each(0, 1, 200)])
  expect strands.compact(Marks.by(strands.size(), _ => false)) == Strands.of_lengths([])
}

test "trimming by marks of the wrong size panics" {
  chosen = Marks.by(each(2, 4), _ => true)
  expect_panic(() => { _ = Strands.of_lengths([3]).compact(chosen) })
}

fn share_of(from: Size, to: Size, lengths: [u32]) -> Share {
  Share { from, to, strands: Strands.of_lengths(lengths) }
}

fn all_shares(lengths: [u32], count: Size) -> List<Share> {
  List.filled_by(count, number => Strands.of_lengths(lengths).share(number, count))
}

test "a share begins at the first strand start at or after its even place" {
  expect all_shares([3, 2, 4, 1], 3)
    == [share_of(0, 3, [3]), share_of(3, 9, [2, 4]), share_of(9, 10, [1])]
}

test "a share may be empty" {
  empty = share_of(10, 10, [])
  expect all_shares([10, 1, 1], 4)
    == [share_of(0, 10, [10]), empty, empty, share_of(10, 12, [1, 1])]
  expect empty.strands.count() == 0
  expect all_shares([], 2) == [share_of(0, 0, []), share_of(0, 0, [])]
}

test "a share that doesn't exist panics" {
  (number, count) = each((3, 3), (-1, 3), (0, 0), (-1, 0), (-2, -1), (Int.max_value(), 1))
  strands = Strands.of_lengths([each(0, 10)])
  expect_panic(() => { _ = strands.share(number, count) })
}

fn expect_plain_share(starts: [Bool], number: Int, count: Int) {
  from = plain.share_start(starts, number, count)
  to = plain.share_start(starts, number + 1, count)
  expect strands_at(starts).share(number, count)
    == Share { from, to, strands: strands_at(starts[from..to]) }
}

test "shares match a plain search, whatever the layout" (seed: u64) {
  starts = layouts.awkward(seed)
  for count in [1, 2, 7] {
    for number in 0..count { expect_plain_share(starts, number, count) }
  }
}

test "shares match a plain search, even if there are more than elements" (
  starts: List<Bool>,
  more: u8,
) {
  for number in 0..=Int(more) { expect_plain_share(starts, number, Int(more) + 1) }
}

test "there may be as many shares as an Int can count" {
  count = each(1 << 56, 1 << 62, Int.max_value())
  number = each(0, 1, count / 3, count / 2 - 1, count / 2, count - 2, count - 1)
  expect_plain_share(List.filled(1000, true), number, count)
}

test "a trimmed layout and a share can be shared, and a share trimmed" {
  chosen = Marks.by(140, i => i != 70)
  half = Strands.of_lengths([70, 3, 60, 4, 3]).compact(chosen).share(1, 2)
  expect half == share_of(70, 139, [2, 60, 4, 3])
  expect half.strands.share(1, 2) == share_of(62, 69, [4, 3])
  expect half.strands.compact(Marks.by(69, i => i % 2 == 0)) == Strands.of_lengths([1, 30, 2, 2])
}
