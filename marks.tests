// Tests of `Marks`.

import ./panics { expect_panic }

test "marks read back as they were given" (flags: List<Bool>) {
  marks = Marks.of(flags)
  expect List.filled_by(marks.size, i => marks.has(i)) == flags
  expect marks.count() == flags.count(flag => flag)
}

test "a test is asked about every element, and about nothing past the end" {
  size = each(0, 1, 63, 64, 65, 128, 200, 257, 400, 16_384, 16_385, 40_000)
  lengths = List.filled_by(size, i => i % 3)
  marks = Marks.by(size, i => lengths[i] != 1)
  expect List.filled_by(size, i => marks.has(i)) == lengths.map(length => length != 1)
  expect Marks.by(size, _ => true).count() == size
}

test "asking about an element that isn't there panics" {
  index = each(-1, 3)
  expect_panic(() => { _ = Marks.of([true, false, true]).has(index) })
}
