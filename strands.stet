// The layout of strands that lie end to end in one array.

import ./marks { Marks }
import ./runs

// Every element belongs to a strand, so the first is always a start.
pub type Strands { pub readonly starts: Marks }
  claim @starts.size == 0 or @starts.has(0)

Strands is Equal

// Starts a strand at each marked element, and at the first element whether or not it's marked.
pub fn Strands.of_starts(take starts: Marks) -> Strands {
  claim result.size() == old starts.size
  claim every i in 0..result.size() { result.starts.has(i) == (i == 0 or (old starts).has(i)) }

  if starts.size > 0 { starts.mark(0) }
  Strands { starts }
}

// Lays strands of these lengths end to end. One of length 0 has no element to mark, so it's left
// out, and isn't counted.
pub fn Strands.of_lengths(lengths: [u32]) -> Strands { Strands.of_starts(runs.starts_of(lengths)) }

// Returns the number of elements in all the strands together.
pub fn Strands.size(self) -> Size { @starts.size }

// Returns the number of strands.
pub fn Strands.count(self) -> Int { @starts.count() }

// Returns the layout of the chosen elements once they're compacted. A strand starts at its first
// chosen element, and disappears if it has none. Compacting the starts like any other array would
// instead join a strand that lost its root to the one before.
pub fn Strands.compact(self, chosen: Marks) -> Strands {
  require chosen.size == @size()

  Strands.of_starts(@starts.moved_to_chosen(chosen))
}
