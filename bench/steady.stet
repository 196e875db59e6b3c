// Times the ordinary scans and the steady ones side by side, on one coat.

import cli
import furscan { Strands }
import parallel
import random

// Prints how long each scan takes in its quickest frame.
data Options {
  strands: Size = 10_000_000,  // how many strands to grow
  shortest: u32 = 3,           // the fewest segments that a strand has
  longest: u32 = 8,            // the most segments that a strand has
  frames: Count = 12,          // how many times to run each scan
} where shortest <= longest, "--shortest can't be more than --longest"

type Count = Int where it > 0

Options is cli.Cli

data Point { x: F32, y: F32, z: F32 }
Point is vector

fn add_points(a: Point, b: Point) -> Point { a + b }

fn main() -> u8 {
  options = cli.read<Options>("steady") catch e { return cli.report(e) }
  var rng = random.new(2027)
  strands = Strands.of_lengths(
    List.filled_by(options.strands, _ => u32(rng.between(options.shortest, options.longest)))
  )

  Console.print("{strands.count()} strands, {strands.size()} segments")
  bends = parallel.filled_by(strands.size(), i => F32(i % 1009 - 504) / 1009.0)
  var angles = copy bends
  var points = parallel.map(bends, bend => Point { x: bend, y: -bend, z: 0.1 })

  frames = options.frames
  time("scan", frames, () => { _ = furscan.scan(bends, strands) })
  time("steady_scan", frames, () => { _ = furscan.steady_scan(bends, strands) })
  time("scan_in_place", frames, () => furscan.scan_in_place(edit angles, strands))
  time("steady_scan_in_place", frames, () => furscan.steady_scan_in_place(edit angles, strands))
  time("scan_in_place_with", frames, () => {
    furscan.scan_in_place_with(edit points, strands, add_points)
  })

  time("steady_scan_in_place_with", frames, () => {
    furscan.steady_scan_in_place_with(edit points, strands, add_points)
  })

  time("refresh", frames, () => furscan.refresh(bends, strands, edit angles, 0, bends.size))
  time("share", frames, () => { _ = strands.share(0, 1) })
  0
}

fn time(job: Str, frames: Count, run: fn()) {
  var quickest = F64.infinity()
  for _ in 0..frames {
    start = Clock.monotonic()
    run()
    quickest = min(quickest, (Clock.monotonic() - start).float_seconds())
  }

  Console.print("{job.pad_end(26)}{(quickest * 1000.0).to_fixed(1).pad_start(8)} ms")
}
