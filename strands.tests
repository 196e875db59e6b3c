fn start_indexes(strands: Strands) -> List<Int> {
  List.filled_by(strands.size(), i => i).filter(i => strands.starts.has(i))
}

test "strands of given lengths lie end to end" {
  strands = Strands.of_lengths([3, 1, 60, 70, 2])
  expect start_indexes(strands) == [0, 3, 4, 64, 134]
  expect strands.size() == 136 and strands.count() == 5
}

test "a strand with no elements is left out" {
  expect Strands.of_lengths([0, 2, 0, 0, 1, 0]) == Strands.of_lengths([2, 1])
  expect Strands.of_lengths([0]).count() == 0
}

test "the first element starts a strand even if it isn't marked" {
  expect Strands.of_starts(Marks.of([false, false, true])) == Strands.of_lengths([2, 1])
}

test "lengths and marked starts describe the same strands" (lengths: List<u8>) {
  flags = lengths.flat_map(length => List.filled_by(length, i => i == 0))
  expect Strands.of_lengths(lengths.map(length => u32(length))).starts == Marks.of(flags)
}
