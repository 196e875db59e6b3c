part of marking

// Whether `in_parts` has element i marked, once some parts have written their own words, and some
// have had their last words added.
spec fn is_stored<P: Parts>(parts: P, bounds: [Int], written: Int, added: Int, i: Int) -> Bool {
  any k in 0..written {
    is_marked_by(parts, bounds, k, i) and (i / 64 < bounds[k + 1] / 64 or k < added)
  }
}

proof fn bounds_are_sorted(bounds: [Int], last: Int) {
  require 0 <= last < bounds.size, every k in 0..bounds.size - 1 { bounds[k] <= bounds[k + 1] }
  decreases last
  claim every k in 0..=last {
    every j in 0..=k { bounds[j] <= bounds[k] }
  }

  if last > 0 { bounds_are_sorted(bounds, last - 1) }
}
