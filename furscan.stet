// Parallel segmented prefix sums and compaction, for fur strands that lie end to end in one array.

pub module

import ./marks

// A yes or a no for each element of an array, in one bit each.
pub type Marks = marks.Marks
