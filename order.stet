// The order in which a scan adds, which decides how floats round. It's only for claims, and the
// block size is written out, so that a change to the code's size can't pass for the same order.

part proofs/order

// The sum of `values[from..to]`. That's a run, which is any stretch of one strand. A run is cut in
// two, and the earlier one's sum is added to the later one's. So each of its elements goes in once,
// in order, and nothing else does.
pub spec fn run_sum<T: Plain>(values: [T], from: Int, to: Int, add: fn(T, T) -> T) -> T {
  opaque

  require 0 <= from < to <= values.size
  decreases to - from

  if to - from == 1 { return values[from] }
  add(run_sum(values, from, cut(from, to), add), run_sum(values, cut(from, to), to, add))
}

// A run that crosses blocks is cut where its last block starts. One within a block is cut as a
// binary tree over that block would cut it.
pub spec fn cut(from: Int, to: Int) -> Int {
  opaque

  require 0 <= from < to - 1
  claim from < result < to

  block_start = (to - 1) / 4096 * 4096
  if from < block_start { block_start } else { to - last_part(to - block_start, to - from, 2048) }
}

// The largest power of two, up to `most`, that divides `end` and is less than `size`.
spec fn last_part(end: Int, size: Int, most: Int) -> Int {
  require end > 0, size > 1
  decreases most
  claim 1 <= result < size

  if most <= 1 {
    1
  } else if most < size and end % most == 0 {
    most
  } else {
    last_part(end, size, most / 2)
  }
}

// What a left-to-right loop gives for the same run.
pub spec fn loop_sum<T: Plain>(values: [T], from: Int, to: Int, add: fn(T, T) -> T) -> T {
  require 0 <= from < to <= values.size
  decreases to - from

  if to - from == 1 {
    values[from]
  } else {
    add(loop_sum(values, from, to - 1, add), values[to - 1])
  }
}

// A run's sum depends on nothing but its own elements and its place in a block.
pub proof fn only_the_run_counts<T: Plain>(
  values: [T],
  others: [T],
  from: Int,
  to: Int,
  shift: Int,
  add: fn(T, T) -> T,
) {
  require 0 <= from < to <= values.size, 0 <= shift, shift % 4096 == 0, shift + to <= others.size
  require every i in from..to { identical(values[i], others[shift + i]) }
  decreases to - from
  claim identical(run_sum(values, from, to, add), run_sum(others, shift + from, shift + to, add))

  if to - from > 1 {
    only_the_run_counts(values, others, from, cut(from, to), shift, add)
    only_the_run_counts(values, others, cut(from, to), to, shift, add)
  }
}

// The sum that `values[from..to]` would have if it were the whole array. Steady scans give this.
pub spec fn sum_alone<T: Plain>(values: [T], from: Int, to: Int, add: fn(T, T) -> T) -> T {
  opaque

  require 0 <= from < to <= values.size

  run_sum(values[from..to], 0, to - from, add)
}

// That's also the sum of the same run at the front of any array, whatever follows it.
pub proof fn is_sum_at_front<T: Plain>(
  values: [T],
  others: [T],
  from: Int,
  to: Int,
  add: fn(T, T) -> T,
) {
  require 0 <= from < to <= values.size, to - from <= others.size
  require every i in 0..to - from { identical(others[i], values[from + i]) }
  claim identical(sum_alone(values, from, to, add), run_sum(others, 0, to - from, add))

  only_the_run_counts(values[from..to], others, 0, to - from, 0, add)
}

pub spec fn is_associative<T: Plain>(add: fn(T, T) -> T) -> Bool {
  every a: T {
    every b: T {
      every c: T { identical(add(add(a, b), c), add(a, add(b, c))) }
    }
  }
}

// Where nothing rounds, the order makes no difference.
pub proof fn is_a_loop_if_associative<T: Plain>(
  values: [T],
  from: Int,
  to: Int,
  add: fn(T, T) -> T,
) {
  require 0 <= from < to <= values.size, is_associative(add)
  decreases to - from
  claim identical(run_sum(values, from, to, add), loop_sum(values, from, to, add))

  if to - from > 1 {
    is_a_loop_if_associative(values, from, cut(from, to), add)
    is_a_loop_if_associative(values, cut(from, to), to, add)
    loops_join(values, from, cut(from, to), to, add)
  }
}

pub proof fn alone_is_a_loop_if_associative<T: Plain>(
  values: [T],
  from: Int,
  to: Int,
  add: fn(T, T) -> T,
) {
  require 0 <= from < to <= values.size, is_associative(add)
  claim identical(sum_alone(values, from, to, add), loop_sum(values, from, to, add))

  is_sum_at_front(values, values[from..], from, to, add)
  is_a_loop_if_associative(values[from..], 0, to - from, add)
  loops_shift(values, from, to, add)
}
