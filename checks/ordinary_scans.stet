// Scans and trims a large coat, and prints digests of the results for test/threads.sh to compare.
// The compaction and the integer scan are compared with plain loops here.

import cli
import furscan { Marks, Strands }
import random
import /harness/digests
import /harness/mismatches { Mismatch }

// Scans and compacts, and prints a digest of each result.
data Options {
  strands: Size = 10_000_000,  // how many strands to grow
  longest: Length = 8,         // the most segments that a strand has
}

type Length = u32 where it > 0

Options is cli.Cli

fn main() -> u8 {
  options = cli.read<Options>("ordinary_scans") catch e { return cli.report(e) }
  var rng = random.new(2027)
  lengths = List.filled_by(options.strands, _ => u32(rng.between(1, options.longest)))
  strands = Strands.of_lengths(lengths)
  Console.print("{strands.count()} strands, {strands.size()} segments")

  bend_and_trim(strands, edit rng)
  sum_integers(strands, edit rng)
  0
}

fn bend_and_trim(strands: Strands, edit rng: random.Rng) {
  var bends = List.filled_by(strands.size(), _ => F32(rng.float() - 0.5))
  angles = furscan.scan(bends, strands)
  Console.print("scan {digests.of_floats(angles)}")
  furscan.scan_in_place(edit bends, strands)
  Console.print("scan in place {digests.of_floats(bends)}")

  chosen = Marks.by(angles.size, i => angles[i] < 0.25)
  kept = furscan.compact(angles, chosen)
  trimmed = strands.compact(chosen)
  Console.print(
    "compact {digests.of_floats(kept)}, {trimmed.count()} strands, {trimmed.size()} segments"
  )

  var next = 0
  for angle in angles {
    if angle >= 0.25 { continue }
    if kept.get(next) != angle { fail Mismatch { job: "compaction" } }
    next += 1
  }

  if next != kept.size { fail Mismatch { job: "compaction" } }
}

fn sum_integers(strands: Strands, edit rng: random.Rng) {
  steps = List.filled_by(strands.size(), _ => i32(rng.between(-1000, 1000)))
  sums = furscan.scan_integers(steps, strands)
  var sum: i32 = 0
  for i, step in steps {
    sum = if strands.starts.has(i) { step } else { sum + step }
    if sums[i] != sum { fail Mismatch { job: "the integer scan" } }
  }

  Console.print("scan integers matches a plain loop")
}
