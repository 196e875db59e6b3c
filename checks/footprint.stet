// Makes one call of the package on a large coat, for footprint.sh to measure.

import cli
import furscan { Marks, Strands }

// Makes one call, and prints the bytes in its output and the milliseconds that it took.
data Options {
  job: Job = :nothing,         // the call to make
  strands: Size = 10_000_000,  // how many strands to grow
  joined: Bool = false,        // lay all their segments out as one strand
}

Options is cli.Cli { job as "--job" }

type Job =
  | nothing
  | layout
  | mark
  | scan
  | scan_in_place
  | scan_in_place_with
  | scan_integers
  | steady_scan
  | steady_scan_in_place
  | steady_scan_in_place_with
  | share
  | refresh
  | refresh_last
  | compact
  | compact_lengths
  | compact_pieces
  | compact_in_place
  | compact_layout

// Some ways to make a list take more memory for types like these (see `outputs.filled`).
type Length = i32 where it > 0
data Piece { length: Length, pitch: F32, yaw: F32 }

fn add(a: F32, b: F32) -> F32 { a + b }

fn main() -> u8 {
  options = cli.read<Options>("footprint") catch e { return cli.report(e) }

  // Every job has the same inputs. Making them frees nothing large, which a job could then reuse.
  lengths = List.filled_by(options.strands, i => u32(3 + i % 6))
  total = lengths.sum(length => Int(length))
  strands = if options.joined {
    Strands.of_lengths([u32(total)])
  } else {
    Strands.of_lengths(lengths)
  }

  size = strands.size()
  var bends = List.filled_by(size, i => F32(i % 7) - 2.5)
  var angles = copy bends
  segments = List<Length>.filled_by(size, i => Length(i32(1 + i % 9)))
  pieces = List.filled_by(size, i => Piece { length: segments[i], pitch: bends[i], yaw: 0.0 })
  steps = List.filled_by(size, i => i16(1 + i % 9))
  chosen = Marks.by(size, i => i % 3 != 0)

  start = Clock.monotonic()
  output_bytes = match options.job {
    :nothing => 0
    :layout => Strands.of_lengths(lengths).size() / 8
    :mark => Marks.by(size, i => i % 5 == 0).size / 8
    :scan => furscan.scan(bends, strands).size * 4
    :scan_in_place => {
      furscan.scan_in_place(edit bends, strands)
      0
    }
    :scan_in_place_with => {
      furscan.scan_in_place_with(edit bends, strands, add)
      0
    }
    :scan_integers => furscan.scan_integers(steps, strands).size * 2
    :steady_scan => furscan.steady_scan(bends, strands).size * 4
    :steady_scan_in_place => {
      furscan.steady_scan_in_place(edit bends, strands)
      0
    }
    :steady_scan_in_place_with => {
      furscan.steady_scan_in_place_with(edit bends, strands, add)
      0
    }
    :share => strands.share(0, 2).strands.size() / 8
    :refresh => {
      furscan.refresh(bends, strands, edit angles, 0, size)
      0
    }
    :refresh_last => {
      furscan.refresh(bends, strands, edit angles, size - 1, size)
      0
    }
    :compact => furscan.compact(bends, chosen).size * 4
    :compact_lengths => furscan.compact(segments, chosen).size * 4
    :compact_pieces => furscan.compact(pieces, chosen).size * 12
    :compact_in_place => {
      _ = furscan.compact_in_place(edit bends, chosen)
      0
    }
    :compact_layout => strands.compact(chosen).size() / 8
  }

  milliseconds = (Clock.monotonic() - start).ms()

  // Using the inputs here keeps them all in memory until the job is over.
  sample = "{lengths[1]},{bends[1]},{angles[1]},{segments[1]},{pieces[1]},{steps[1]}"
  Console.print("{output_bytes} {milliseconds} {sample},{chosen.count()},{strands.count()}")
  0
}
