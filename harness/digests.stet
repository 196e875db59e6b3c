// Short hashes of results, by which the scripts compare one run, build or machine with another.

pub fn of_floats(floats: [F32]) -> Text { of(floats.size, i => floats[i].bits()) }

pub fn of(size: Size, number_at: fn(Int) -> u32) -> Text {
  hash(size, i => u64(number_at(i)), folds: false)
}

// A product only carries a bit upward. So for numbers of 64 bits, each step also folds the hash's
// top half into its bottom half, which lets a sign bit reach the others.
pub fn of_u64s(numbers: [u64]) -> Text { hash(numbers.size, i => numbers[i], folds: true) }

// FNV-1a, taking each number as one step.
fn hash(size: Size, number_at: fn(Int) -> u64, folds: Bool) -> Text {
  var state: u64 = 0xcbf2_9ce4_8422_2325
  for i in 0..size {
    state = (state ^ number_at(i)) *% 0x100_0000_01b3
    if folds { state ^= state >> 32 }
  }

  state.hex(16)
}
