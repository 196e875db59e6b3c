// Trims a coat frame after frame, for trims.sh to measure.

import cli
import furscan { Marks, Strands }

// Makes the job's call in each frame and drops its output. Prints the bytes in the largest output.
data Options {
  job: Job = :pieces,           // what to trim, or how to scan the survivors
  elements: Size = 55_000_000,  // how many elements there are before a trim
  frames: Size = 24,            // with none, it only makes the inputs
  least: Percent = 80,          // the least that a frame keeps
  most: Percent = 80,           // the most that a frame keeps
} where least <= most, "--least can't be more than --most"

Options is cli.Cli { job as "--job" }

type Percent = Int where 0 <= it <= 100

type Job =
  | lengths
  | pieces
  | wide_pieces
  | huge_pieces
  | floats
  | scan
  | steady_scan
  | scan_integers

type Length = i32 where it > 0
data Piece<n> { length: Length, angles: [F32; n] }

fn main() -> u8 {
  options = cli.read<Options>("trims") catch e { return cli.report(e) }
  match options.job {
    :lengths => trim(Length(1), 4, options)
    :pieces => trim(Piece<2> { length: 1, angles: [0.5; 2] }, 12, options)
    :wide_pieces => trim(Piece<15> { length: 1, angles: [0.5; 15] }, 64, options)
    :huge_pieces => trim(Piece<255> { length: 1, angles: [0.5; 255] }, 1024, options)
    :floats => trim(F32(0.5), 4, options)
    :scan => scan_survivors(F32(0.5), options, (bends, strands) => furscan.scan(bends, strands))
    :steady_scan => {
      scan_survivors(F32(0.5), options, (bends, strands) => furscan.steady_scan(bends, strands))
    }
    :scan_integers => {
      scan_survivors(i32(1), options, (steps, strands) => {
        furscan.scan_integers(steps, strands) catch _ { panic("no strand is that long") }
      })
    }
  }

  0
}

fn trim<T: Plain>(element: T, element_bytes: Int, options: Options) {
  values = List.filled(options.elements, element)
  animate(options, chosen => furscan.compact(values, chosen).size * element_bytes)
}

// Trims the layout, and scans as many elements of 4 bytes as are left. Both count as output.
fn scan_survivors<T: Plain>(element: T, options: Options, scan: fn([T], Strands) -> List<T>) {
  values = List.filled(options.elements, element)
  strands = Strands.of_starts(Marks.by(values.size, i => i % 5 == 0))
  animate(options, chosen => {
    trimmed = strands.compact(chosen)
    scan(values[..trimmed.size()], trimmed).size * 4 + trimmed.size() / 8
  })
}

fn animate(options: Options, output_bytes: fn(Marks) -> Int) {
  // This keeps one element. So a run of no frames has used its inputs, and has made one Marks.
  var largest = output_bytes(Marks.by(options.elements, i => i == 0))
  for frame in 0..options.frames {
    percent = options.least + 37 * frame % (options.most - options.least + 1)
    largest = max(largest, output_bytes(Marks.by(options.elements, i => i % 100 < percent)))
  }

  Console.print("{largest}")
}
