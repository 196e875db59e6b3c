// Slow, plain versions for the other tests to compare with. They call nothing of the package's.

// The left-to-right loop.
pub fn running_sums<T: Plain>(values: [T], starts: [Bool], add: fn(T, T) -> T) -> List<T> {
  var sums = List<T>()
  for i, value in values {
    sums.push(if i == 0 or starts[i] { value } else { add(sums[i - 1], value) })
  }

  sums
}

pub fn starts_of_lengths(lengths: [u32]) -> List<Bool> {
  lengths.flat_map(length => List.filled_by(length, i => i == 0))
}

pub fn chosen_values<T: Plain>(values: [T], chosen: [Bool]) -> List<T> {
  var kept = List<T>()
  for i, value in values {
    if chosen[i] { kept.push(value) }
  }

  kept
}

// A survivor starts a strand if it came from a different strand than the survivor before it.
pub fn surviving_starts(starts: [Bool], chosen: [Bool]) -> List<Bool> {
  var strand_numbers = List<Int>(), number = 0
  for is_start in starts {
    if is_start { number += 1 }
    strand_numbers.push(number)
  }

  kept = chosen_values(strand_numbers, chosen)
  List.filled_by(kept.size, i => i == 0 or kept[i] != kept[i - 1])
}

// Where share k of p begins. Share p begins at the end.
pub fn share_start(starts: [Bool], k: Int, p: Int) -> Int {
  var at = Int(i128(k) * i128(starts.size) / i128(p))
  while 0 < at < starts.size and not starts[at] { at += 1 }
  at
}

// This is written out, so that a change to the package's block size, and so to its rounding, fails.
const block_size = 4096

// The order in which floats are added, worked out for each element by itself.
pub fn tree_sums<T: Float>(values: [T], starts: [Bool]) -> List<T> {
  var sums = List<T>(), start = 0
  for i in 0..values.size {
    if starts[i] { start = i }
    block_start = i - i % block_size

    // The block so far is cut into runs whose sizes are powers of two, largest first. The last run
    // is added pairwise, and then to the sum of the others.
    var run = 1
    while run < block_size and (i + 1) % (2 * run) == 0 { run *= 2 }
    run_start = i + 1 - run
    last_run = pairwise_sum(values, run_start, run, start)
    sums.push(
      if run_start > max(start, block_start) { sums[run_start - 1] + last_run } else { last_run }
    )
  }

  // Then a strand that began in an earlier block adds its sum at the end of the block before.
  start = 0
  for i in 0..values.size {
    if starts[i] { start = i }
    block_start = i - i % block_size
    if start < block_start { sums[i] = sums[block_start - 1] + sums[i] }
  }

  sums
}

// Each strand's sums as they'd be if it were alone.
pub fn steady_sums<T: Float>(values: [T], starts: [Bool]) -> List<T> {
  var sums = List<T>()
  for end in 1..=values.size {
    if end == values.size or starts[end] {
      sums.append(tree_sums(values[sums.size..end], starts[sums.size..end]))
    }
  }

  sums
}

// Which angles add up one of the bends in `from..to`.
pub fn reached_by(starts: [Bool], from: Int, to: Int) -> List<Bool> {
  var reached = List<Bool>()
  for i, is_start in starts {
    reached.push(from <= i < to or (i > 0 and not is_start and reached[i - 1]))
  }

  reached
}

// Adds the two halves of a run, leaving out what comes before `start`.
fn pairwise_sum<T: Float>(values: [T], from: Int, size: Int, start: Int) -> T {
  if size == 1 { return values[from] }
  half = size / 2
  right = pairwise_sum(values, from + half, half, start)
  if start >= from + half { right } else { pairwise_sum(values, from, half, start) + right }
}

// A stand-in for a sum, which says which elements went into it: those in `from..to`.
pub data Span { from: Int, to: Int }

// Panics if an element is skipped, added twice or added out of order.
pub fn join_spans(left: Span, right: Span) -> Span {
  require left.to == right.from

  Span { from: left.from, to: right.to }
}

// Expects a scan that adds with `join_spans` to give each element just its own strand so far.
pub fn expect_own_strand_only(starts: [Bool], scan: fn(edit [Span])) {
  var spans = List.filled_by(starts.size, i => Span { from: i, to: i + 1 })
  expected = running_sums(spans, starts, join_spans)
  scan(edit spans)
  expect spans == expected
}
