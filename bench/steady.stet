// Times the ordinary scans and the steady ones side by side, on one coat.

import cli
import furscan { Strands }
import parallel
import random
import /harness/points { Point }
import /harness/timing { Times }

// Prints how long each scan takes in its quickest frame.
data Options {
  strands: Size = 10_000_000,  // how many strands to grow
  shortest: u32 = 3,           // the fewest segments that a strand has
  longest: u32 = 8,            // the most segments that a strand has
  frames: Count = 12,          // how many times to run each scan
} where shortest <= longest, "--shortest can't be more than --longest"

type Count = Int where it > 0

Options is cli.Cli

fn add_points(a: Point, b: Point) -> Point { a + b }

fn main() -> u8 {
  options = cli.read<Options>("steady") catch e { return cli.report(e) }
  var rng = random.new(2027)
  strands = Strands.of_lengths(
    List.filled_by(options.strands, _ => u32(rng.between(options.shortest, options.longest)))
  )

  Console.print("{strands.count()} strands, {strands.size()} segments")
  bends = parallel.filled_by(strands.size(), i => F32(i % 1009 - 504) / 1009.0)
  var angles = copy bends
  var points = parallel.map(bends, bend => Point { x: bend, y: -bend, z: 0.1 })

  frames = options.frames
  var times = Times.new()
  times.repeat("scan", frames, () => { _ = furscan.scan(bends, strands) })
  times.repeat("steady_scan", frames, () => { _ = furscan.steady_scan(bends, strands) })
  times.repeat("scan_in_place", frames, () => furscan.scan_in_place(edit angles, strands))
  times.repeat(
    "steady_scan_in_place",
    frames,
    () => furscan.steady_scan_in_place(edit angles, strands),
  )
  times.repeat("scan_in_place_with", frames, () => {
    furscan.scan_in_place_with(edit points, strands, add_points)
  })

  times.repeat("steady_scan_in_place_with", frames, () => {
    furscan.steady_scan_in_place_with(edit points, strands, add_points)
  })

  times.repeat("refresh", frames, () => furscan.refresh(bends, strands, edit angles, 0, bends.size))
  times.repeat("share", frames, () => { _ = strands.share(0, 1) })
  for job, time in times.quickest() { Console.print(timing.row(job, time)) }
  0
}
