import ./floats { big }
import ./marks { Marks }
import ./plain

fn scan<T: Plain>(edit values: [T], starts: [Bool], add: pure fn(T, T) -> T) {
  if values.is_empty() { return }
  scan_in_place(edit values, Marks.of(starts).block_words(0), add)
}

fn expect_own_strand_only(starts: [Bool]) {
  plain.expect_own_strand_only(starts, (edit spans) => scan(edit spans, starts, plain.join_spans))
}

test "each sum has just its own strand so far, for every layout of up to 12 elements" {
  for size in 0..=12 {
    for layout in 0..1 << size {
      expect_own_strand_only(List.filled_by(size, i => (layout >> i) & 1 == 1))
    }
  }
}

test "each sum has just its own strand so far, for every layout of a row that follows another" {
  for layout in 0..1 << row_size {
    expect_own_strand_only(
      List.filled_by(2 * row_size, i => i >= row_size and (layout >> (i - row_size)) & 1 == 1)
    )
  }
}

test "each sum has just its own strand so far, in deeper trees" (size: u8, marked: List<u8>) {
  expect_own_strand_only(List.filled_by(size, i => marked.has(u8(i))))
}

// A loop would lose each 1 by itself, and end on 2^24.
test "floats are added in pairs" {
  var values: List<F32> = [big, 1.0, 1.0, 1.0]
  scan(edit values, [true, false, false, false], (a, b) => a + b)
  expect values == [big, big, big, big + 2.0]
}

test "a strand that covers whole rows rounds as in a plain tree, whichever row it starts in" {
  values = List.filled_by(blocks.size, i => F32(i * i % 1009 - 500) * F32(1 << (i % 11)) / 7.0)
  for row in 0..blocks.size / row_size {
    // The strand before it has left its own nodes in the upper levels.
    starts = List.filled_by(blocks.size, i => i == row * row_size + row % row_size)
    var sums = List.filled(blocks.size, F32(0))
    scan_into(values, edit sums, Marks.of(starts).block_words(0), (a, b) => a + b)
    expect sums == plain.tree_sums(values, starts)
  }
}
