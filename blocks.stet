// How an array is divided among threads.

import parallel

// This decides how floats round, so it must never depend on the machine, and changing it changes
// the package's results. A block of F32s and its sums fit in a core's first-level cache.
internal const size = 4096

// How many elements ahead a loop asks for memory. That runs on into the next block, which the same
// thread usually gets. It changes no result.
internal const lookahead = 1024

// Returns how many blocks hold this many elements. The last may be short.
internal fn count(elements: Size) -> Size { elements.ceil_div(size) }

// For a job whose blocks have outputs of different sizes, returns where each block's output starts,
// and then where the last one ends. With those, the blocks can be written side by side.
internal fn bounds(elements: Size, output_size: pure fn(Size) -> Int) -> List<Int> {
  claim result.size == count(elements) + 1 and result[0] == 0
  claim every block in 0..count(elements) {
    result[block + 1] == result[block] + output_size(block)
  }

  var ends = parallel.filled_by(count(elements) + 1, end => {
    if end == 0 { 0 } else { output_size(end - 1) }
  })

  spec sizes = ends
  for end in 1..ends.size {
    invariant ends.size == sizes.size and ends[0] == 0
    invariant every k in 1..ends.size {
      ends[k] == if k < end { ends[k - 1] + sizes[k] } else { sizes[k] }
    }

    ends[end] += ends[end - 1]
  }

  ends
}
