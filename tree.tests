import ./plain

fn expect_own_strand_only(starts: [Bool]) {
  singles = plain.single_spans(starts.size)
  var spans = copy singles
  scan(edit spans, starts, plain.join_spans)
  expect spans == plain.running_sums(singles, starts, plain.join_spans)
}

test "each sum has just its own strand so far, for every layout of up to 12 elements" {
  for size in 0..=12 {
    for layout in 0..1 << size {
      expect_own_strand_only(List.filled_by(size, i => (layout >> i) & 1 == 1))
    }
  }
}

test "each sum has just its own strand so far, in deeper trees" (size: u8, marked: List<u8>) {
  expect_own_strand_only(List.filled_by(size, i => marked.has(u8(i))))
}

// A loop would lose each 1 by itself, and end on 2^24.
test "floats are added in pairs" {
  var values: List<F32> = [16_777_216.0, 1.0, 1.0, 1.0]
  scan(edit values, [true, false, false, false], (a, b) => a + b)
  expect values == [16_777_216.0, 16_777_216.0, 16_777_216.0, 16_777_218.0]
}
