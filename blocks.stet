// How an array is divided among threads.

// This decides how floats round, so it must never depend on the machine, and changing it changes
// the package's results. A block of F32s and its sums fit in a core's first-level cache.
internal const size = 4096

// How many elements ahead a loop asks for memory. That runs on into the next block, which the same
// thread usually gets. It changes no result.
internal const lookahead = 1024

// Returns how many blocks hold this many elements. The last may be short.
internal fn count(elements: Size) -> Size { elements.ceil_div(size) }

// For a job whose blocks have outputs of different sizes, returns where each block's output starts,
// and then where the last one ends. With those, the blocks can be written side by side. It returns
// none if that end doesn't fit a Size.
internal fn bounds(output_sizes: [Size]) -> List<Size>? {
  require output_sizes.size <= count(1 << 56)
  claim if result is none { output_sizes.sum() > 1 << 56 }
  claim if output_sizes.all(output => output <= size) { result is not none }
  claim if result is some(found) { found.size == output_sizes.size + 1 and found[0] == 0 }
  claim if result is some(found) {
    every k in 1..found.size { found[k - 1] <= found[k] }
  }

  claim if result is some(found) {
    every k in 0..found.size { found[k] <= found[found.size - 1] }
  }

  claim if result is some(found) {
    every block in 0..output_sizes.size { found[block + 1] == found[block] + output_sizes[block] }
  }

  var ends = List<Size>.filled(output_sizes.size + 1, 0)
  for block, output in output_sizes {
    invariant ends[block] == output_sizes[..block].sum()

    ends[block + 1] = try Size.of(ends[block] + output)
  }

  ends
}
