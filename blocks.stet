// How an array is divided among threads.

// This decides how floats round, so it must never depend on the machine, and changing it changes
// the package's results. A block of F32s and its tree fit in a core's first-level cache.
internal const size = 4096

// Returns how many blocks hold this many elements. The last may be short.
internal fn count(elements: Size) -> Size { elements.ceil_div(size) }
