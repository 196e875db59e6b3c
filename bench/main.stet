// Times the package on a large coat, and prints a digest of each result.
//
// The digests go to standard output and the times to standard error, so that runs on different
// machines, or with different values of STET_CORES, can be compared.

import cli
import furscan { Marks, Strands }
import io
import random

// Times scans and compaction, and prints a digest of each result.
data Options {
  strands: Size = 10_000_000,  // how many strands to grow
  longest: Length = 8,         // the most segments that a strand has
}

type Length = u32 where it > 0

Options is cli.Cli

data Mismatch { job: Text }

Mismatch is Shown {
  fn text(self) -> Text { "{@job} doesn't match a plain loop" }
}

fn main() -> u8 {
  options = cli.read<Options>("bench") catch e { return cli.report(e) }
  var rng = random.new(2027)
  lengths = List.filled_by(options.strands, _ => u32(rng.between(1, options.longest)))
  strands = timed("layout", () => Strands.of_lengths(lengths))
  Console.print("{strands.count()} strands, {strands.size()} segments")

  bend_and_trim(strands, edit rng)
  sum_integers(strands, edit rng)
  0
}

fn bend_and_trim(strands: Strands, edit rng: random.Rng) {
  var bends = List.filled_by(strands.size(), _ => F32(rng.float() - 0.5))
  angles = timed("scan", () => furscan.scan(bends, strands))
  Console.print("scan {digest(angles)}")
  timed("scan in place", () => furscan.scan_in_place(edit bends, strands))
  Console.print("scan in place {digest(bends)}")

  chosen = timed("choose", () => Marks.by(angles.size, i => angles[i] < 0.25))
  kept = timed("compact", () => furscan.compact(angles, chosen))
  trimmed = timed("compact the layout", () => strands.compact(chosen))
  Console.print("compact {digest(kept)}, {trimmed.count()} strands, {trimmed.size()} segments")

  var next = 0
  for angle in angles {
    if angle >= 0.25 { continue }
    if kept.get(next) != angle { fail Mismatch { job: "compaction" } }
    next += 1
  }

  if next != kept.size { fail Mismatch { job: "compaction" } }
}

fn sum_integers(strands: Strands, edit rng: random.Rng) {
  steps = List.filled_by(strands.size(), _ => i32(rng.between(-1000, 1000)))
  sums = timed("scan integers", () => furscan.scan_integers(steps, strands))
  var sum: i32 = 0
  for i, step in steps {
    sum = if strands.starts.has(i) { step } else { sum + step }
    if sums[i] != sum { fail Mismatch { job: "the integer scan" } }
  }

  Console.print("scan integers matches a plain loop")
}

fn timed<R: Owned, E>(job: Str, run: fn() -> R fails E) -> R fails E {
  start = Clock.monotonic()
  answer = run()
  io.print_error("{job}: {Clock.monotonic() - start}")
  answer
}

// FNV-1a, taking each float's bits as one step.
fn digest(values: [F32]) -> Text {
  var hash: u64 = 0xcbf2_9ce4_8422_2325
  for value in values { hash = (hash ^ u64(value.bits())) *% 0x100_0000_01b3 }
  hash.hex(16)
}
