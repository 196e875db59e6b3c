// Times the refresh of a small patch, in a coat of any size.

import cli
import furscan { Strands }
import parallel
import random
import /harness/timing { Times }

// Prints how long it takes to comb and refresh 100 neighbouring strands ten thousand times, in the
// quickest of five rounds.
data Options {
  strands: Count = 10_000_000,  // how many strands to grow, of 3 to 8 segments
  reach: Count = 10_000_000,    // how many of them, in the middle of the coat, the comb roams over
} where reach <= strands, "--reach can't be more than --strands"

const patch_strands = 100

type Count = Int where it >= patch_strands

Options is cli.Cli

fn main() -> u8 {
  options = cli.read<Options>("strokes") catch e { return cli.report(e) }
  var rng = random.new(2027), roots: List<Int> = [0]
  lengths = List.filled_by(options.strands, _ => u32(rng.between(3, 8)))
  for k, length in lengths { roots.push(roots[k] + length) }
  strands = Strands.of_lengths(lengths)
  var bends = parallel.filled_by(strands.size(), i => F32(i % 1009 - 504) / 1009.0)
  var angles = furscan.steady_scan(bends, strands)

  var times = Times.new()
  times.repeat("strokes", 5, () => {
    for _ in 0..10_000 {
      first = (options.strands - options.reach) / 2 + rng.between(0, options.reach - patch_strands)
      (from, to) = (roots[first], roots[first + patch_strands])
      for edit bend in bends[from..to] { bend += 0.01 }
      furscan.refresh(bends, strands, edit angles, from, to)
    }
  })

  if angles != furscan.steady_scan(bends, strands) {
    Log.line("the refreshed angles aren't those of a new scan")
    return 1
  }

  Console.print("{times.quickest()["strokes"].micros()} microseconds")
  0
}
