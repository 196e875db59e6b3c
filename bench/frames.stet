// Animates a coat as a caller would, and times each job of a frame.
//
// The digests go to standard output and the times to standard error.

import cli
import furscan { Marks, Strands }
import io
import parallel
import random
import /harness/digests
import /harness/points { Point }
import /harness/timing { Times }

// Animates a coat, and prints a digest of its last frame.
data Options {
  strands: Size = 10_000_000,  // how many strands to grow
  frames: Size = 24,           // how many frames to animate
  long_one_in: Count = 1000,   // one strand in this many is a long hair
  kept_percent: u8 = 67,       // about how many segments in a hundred survive a trim
  in_place: Bool = false,      // compact the angles and the points in place
}

type Count = Int where it > 0

Options is cli.Cli

type Coat { lengths: List<u32>, bends: List<F32>, segment_lengths: List<i32> }

fn Coat.new(options: Options) -> Coat {
  var rng = random.new(2027)
  lengths = List.filled_by(options.strands, _ => {
    u32(if rng.below(options.long_one_in) == 0 { rng.between(30, 300) } else { rng.between(3, 8) })
  })

  size = lengths.sum(length => Int(length))
  Coat {
    lengths,
    bends: parallel.filled_by(size, i => F32(noise(i, 1)) / 65_536.0 - 0.5),
    segment_lengths: parallel.filled_by(size, i => i32(noise(i, 2) / 64) + 1),
  }
}

// A number below 65,536 that any thread can work out for itself.
fn noise(index: Int, seed: Int) -> u16 {
  mixed = (u32.wrap(index) +% u32.wrap(seed) *% 0x632b_e5ab) *% 0x9e37_79b1
  u16(((mixed ^ (mixed >> 15)) *% 0x85eb_ca6b) >> 16)
}

fn main() -> u8 {
  options = cli.read<Options>("frames") catch e { return cli.report(e) }
  coat = Coat.new(options)
  var points = List.filled(coat.bends.size, Point { x: 0.0, y: 0.0, z: 0.0 })
  var times = Times.new()
  for frame in 0..options.frames { animate(coat, frame, options, edit points, edit times) }
  for job, time in times.means() { io.print_error("{timing.row(job, time)} a frame") }
  0
}

fn animate(coat: Coat, frame: Int, options: Options, edit points: [Point], edit times: Times) {
  strands = times.of("layout", () => Strands.of_lengths(coat.lengths))
  var angles = times.of("scan", () => furscan.scan(coat.bends, strands))
  times.of("the caller's steps", () => {
    wind = F32(frame) / 24.0
    points.parallel_each((i, edit step) => {
      step = Point { x: angles[i], y: 1.0 - angles[i] * angles[i], z: wind }
    })
  })

  times.of("scan points", () => furscan.scan_in_place_with(edit points, strands, (a, b) => a + b))
  reaches = times.of("scan integers", () => furscan.scan_integers(coat.segment_lengths, strands))

  limit = Int(options.kept_percent) * 65_536 / 100
  chosen = times.of("mark", () => Marks.by(reaches.size, i => noise(reaches[i], frame) < limit))
  trimmed = times.of("compact layout", () => strands.compact(chosen))

  is_last = frame == options.frames - 1
  if is_last {
    Console.print("{strands.count()} strands, {strands.size()} segments")
    Console.print("reaches {digests.of(reaches.size, i => u32.wrap(reaches[i]))}")
  }

  if options.in_place {
    count = times.of("compact angles", () => furscan.compact_in_place(edit angles, chosen))
    _ = times.of("compact points", () => furscan.compact_in_place(edit points, chosen))
    if is_last { print_trimmed(trimmed, angles[..count], points[..count]) }
  } else {
    kept_angles = times.of("compact angles", () => furscan.compact(angles, chosen))
    kept_points = times.of("compact points", () => furscan.compact(points, chosen))
    if is_last { print_trimmed(trimmed, kept_angles, kept_points) }
  }
}

fn print_trimmed(strands: Strands, angles: [F32], points: [Point]) {
  Console.print("{strands.count()} strands, {strands.size()} segments after the trim")
  Console.print("angles {digests.of_floats(angles)}")
  Console.print("points {digests.of(points.size, i => bits_of(points[i]))}")
  Console.print("layout {digests.of(strands.size(), i => u32(strands.starts.has(i)))}")
}

fn bits_of(point: Point) -> u32 {
  point.x.bits() ^ point.y.bits().rotate_left(11) ^ point.z.bits().rotate_left(22)
}
