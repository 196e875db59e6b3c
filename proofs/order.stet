part of order

proof fn loops_join<T: Plain>(values: [T], from: Int, middle: Int, to: Int, add: fn(T, T) -> T) {
  require 0 <= from < middle < to <= values.size, is_associative(add)
  decreases to - middle
  claim identical(
    add(loop_sum(values, from, middle, add), loop_sum(values, middle, to, add)),
    loop_sum(values, from, to, add),
  )

  if to - middle > 1 { loops_join(values, from, middle, to - 1, add) }
}

proof fn loops_shift<T: Plain>(values: [T], from: Int, to: Int, add: fn(T, T) -> T) {
  require 0 <= from < to <= values.size
  decreases to - from
  claim identical(loop_sum(values[from..], 0, to - from, add), loop_sum(values, from, to, add))

  if to - from > 1 { loops_shift(values, from, to - 1, add) }
}

// `last_part` with its recursion written out, which leaves only division by constants.
internal spec fn step(end: Int, size: Int) -> Int {
  claim 1 <= result < max(size, 2)
  claim if end > 0 { result <= end }

  if end % 2 != 0 or size <= 2 { return 1 }
  if end % 4 != 0 or size <= 4 { return 2 }
  if end % 8 != 0 or size <= 8 { return 4 }
  if end % 16 != 0 or size <= 16 { return 8 }
  if end % 32 != 0 or size <= 32 { return 16 }
  if end % 64 != 0 or size <= 64 { return 32 }
  if end % 128 != 0 or size <= 128 { return 64 }
  if end % 256 != 0 or size <= 256 { return 128 }
  if end % 512 != 0 or size <= 512 { return 256 }
  if end % 1024 != 0 or size <= 1024 { return 512 }
  if end % 2048 != 0 or size <= 2048 { return 1024 }
  2048
}

internal proof fn is_cut_in_block<T: Plain>(values: [T], from: Int, to: Int, add: fn(T, T) -> T) {
  spec middle = to - step(to, to - from)

  require 0 <= from < to - 1, to <= values.size, to <= 4096

  claim from < middle < to
  claim identical(
    run_sum(values, from, to, add),
    add(run_sum(values, from, middle, add), run_sum(values, middle, to, add)),
  )

  steps_agree(to, to - from)
}

proof fn steps_agree(end: Int, size: Int) {
  require 0 < end <= 4096, 1 < size <= 4096
  claim last_part(end, size, 2048) == step(end, size)
}

internal proof fn is_one_element<T: Plain>(values: [T], at: Int, add: fn(T, T) -> T) {
  require 0 <= at < values.size
  claim identical(run_sum(values, at, at + 1, add), values[at])
}

internal proof fn is_cut_at_own_block<T: Plain>(
  values: [T],
  from: Int,
  first: Int,
  to: Int,
  add: fn(T, T) -> T,
) {
  require 0 <= from < first < to <= values.size, (first - from) % 4096 == 0, to <= first + 4096
  claim identical(
    sum_alone(values, from, to, add),
    add(sum_alone(values, from, first, add), sum_alone(values, first, to, add)),
  )

  run = values[from..to]
  is_sum_at_front(values, run, from, first, add)
  only_the_run_counts(values[first..to], run, 0, to - first, first - from, add)
}
