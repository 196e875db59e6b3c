#!/bin/sh
# A program that trims a layout, and claims that it never panics, is proved and released.
set -e
. harness/caller.sh

expect_release_prints() {
  cat > src/main.stet
  stet release
  printed=$(out/main)
  [ "$printed" = "$1" ] || { echo "it printed $printed, and not $1"; exit 1; }
}

new_caller tool layout
expect_release_prints 2 << 'END'
import studio/furscan { Marks, Strands }

fn trim(strands: Strands, chosen: Marks) -> Strands {
  require chosen.size == strands.size()
  claim never panics

  strands.compact(chosen)
}

fn main() {
  Console.print("{trim(Strands.of_lengths([2, 1]), Marks.of([false, true, true])).count()}")
}
END

new_caller tool coat
expect_release_prints "[0.5, 0.75, 0.5]" << 'END'
import studio/furscan { Marks, Strands }

fn trimmed_angles(bends: [F32], strands: Strands, chosen: Marks) -> List<F32> {
  require bends.size == strands.size() == chosen.size
  claim never panics

  furscan.steady_scan(furscan.compact(bends, chosen), strands.compact(chosen))
}

fn main() {
  chosen = Marks.of([true, true, false, false, true])
  angles = trimmed_angles([0.5, 0.25, 0.25, -1.0, 0.5], Strands.of_lengths([3, 2]), chosen)
  Console.print("{angles}")
}
END
