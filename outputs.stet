// Making the new array that a call returns, with little more memory than that, frame after frame.

// Returns zeros, whose memory isn't touched until it's written, so each thread brings in its own.
internal fn zeros<T: Addable>(size: Size) -> List<T> {
  claim result.size == size

  // Fewer numbers than this come to well under 32 MB, and so reuse what the heap has kept.
  if size >= 1 << 20 { reclaim_earlier_output<T>(size) }
  List<T>.filled(size, 0)
}

// Returns a list that's to be overwritten. `parallel.filled_by` would be quicker for most types,
// but for one with a `where` it builds the list in parts, of which the heap then keeps some 60 MB.
internal fn filled<T: Plain>(size: Size, filler: T) -> List<T> {
  claim result.size == size

  reclaim_earlier_output<T>(size)
  List.filled(size, filler)
}

// The list in `reclaim_earlier_output` has to begin smaller than what the heap kept, and not leap
// over it. These are well within what works in test/trim_frames.sh, which passes with a first room
// of 1 and with a growth of 2 or 16. A first room of 65,536, or a growth of 1,024, leaves 30 MB.
const first_room = 256
const growth = 4

// The heap keeps a dropped list of up to 32 MB for reuse, and gives a larger list new memory beside
// it. So a small output from an earlier frame would add to this one's peak. But a list that grows
// through the sizes takes over what was kept. Dropping it then returns that memory to the system,
// or if it's still small enough, leaves it for the output. Room that's only reserved isn't touched.
fn reclaim_earlier_output<T: Plain>(size: Size) {
  var list = List<T>(), room = first_room
  while room < size {
    room = min(room * growth, size)
    list.reserve_exact(room)
  }
}
