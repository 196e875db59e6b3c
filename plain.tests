// Slow, plain versions for the other tests to compare with. They call nothing of the package's.

// The left-to-right loop.
pub fn running_sums<T: Plain>(values: [T], starts: [Bool], add: fn(T, T) -> T) -> List<T> {
  var sums = List<T>()
  for i, value in values {
    sums.push(if i == 0 or starts[i] { value } else { add(sums[i - 1], value) })
  }

  sums
}

// A stand-in for a sum, which says which elements went into it: those in `from..to`.
pub data Span { from: Int, to: Int }

pub fn single_spans(size: Int) -> List<Span> {
  List.filled_by(size, i => Span { from: i, to: i + 1 })
}

// Panics if an element is skipped, added twice or added out of order.
pub fn join_spans(left: Span, right: Span) -> Span {
  require left.to == right.from

  Span { from: left.from, to: right.to }
}
