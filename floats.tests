// Bends for the tests, whose sums show how they were rounded.

import random

// From these on, only even numbers fit, so a 1 that's added by itself is rounded away.
pub const big: F32 = 16_777_216.0
pub const big_double: F64 = 9_007_199_254_740_992.0

// Their sizes differ so much that almost any other grouping would round differently.
pub fn uneven_doubles(size: Size, seed: u64) -> List<F64> {
  var rng = random.new(seed)
  List.filled_by(size, _ => (rng.float() - 0.5) * F64(1 << rng.below(12)))
}

pub fn uneven_bends(size: Size, seed: u64) -> List<F32> {
  uneven_doubles(size, seed).map(bend => F32(bend))
}

// Unlike the angles, their bits tell 0 from -0, and are equal for NaNs.
pub fn bits_of(angles: [F32]) -> List<u32> { angles.map(angle => angle.bits()) }
pub fn bits_of_doubles(angles: [F64]) -> List<u64> { angles.map(angle => angle.bits()) }
