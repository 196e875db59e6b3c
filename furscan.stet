// Parallel segmented prefix sums and compaction, for fur strands that lie end to end in one array.

pub module

import ./marks
import ./strands

// A yes or a no for each element of an array, in one bit each.
pub type Marks = marks.Marks

// Where each strand starts, in an array of strands that lie end to end.
pub type Strands = strands.Strands
