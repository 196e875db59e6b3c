// Checks the built package's steady scans, shares and refreshes on coats of their real size, and
// prints their digests for test/large_coat.sh to compare.

import furscan { Marks, Strands }
import random
import /harness/digests
import /harness/mismatches { Mismatch }

fn main() { check_all() }

pub fn check_all() {
  var rng = random.new(2027)
  var lengths = List.filled_by(10_000_000, _ => u32(rng.between(3, 8)))
  lengths[5_000_000] = 100_000
  strands = Strands.of_lengths(lengths)
  bends = List.filled_by(strands.size(), _ => F32(rng.float() - 0.5))
  angles = furscan.steady_scan(bends, strands)
  Console.print("{strands.count()} strands, {strands.size()} segments: {digests.of_floats(angles)}")

  for count in [1, 7, 60] { share_out(bends, strands, angles, count) }
  cut_off(Int(lengths[0]) - 1, bends, strands, angles)
  scan_long_hair(bends[..50_000_001])
  comb(0, bends.size, bends, strands)
  comb(1_000_001, 40_000_000, bends, strands)
  comb(30_000_000, 30_000_300, bends[..50_000_001], Strands.of_lengths([1, 50_000_000]))
}

fn share_out(bends: [F32], strands: Strands, angles: [F32], count: Int) {
  var next = 0
  for number in 0..count {
    share = strands.share(number, count)
    own = furscan.steady_scan(bends[share.from..share.to], share.strands)
    if share.from != next or not have_same_bits(own, angles[share.from..share.to]) {
      fail Mismatch { job: "share {number} of {count}" }
    }

    next = share.to
  }

  if next != angles.size { fail Mismatch { job: "the last share of {count}" } }
  Console.print("the shares of {count} match the whole coat")
}

fn cut_off(tip: Int, bends: [F32], strands: Strands, angles: [F32]) {
  chosen = Marks.by(bends.size, i => i != tip)
  var trimmed = furscan.compact(bends, chosen)
  furscan.steady_scan_in_place(edit trimmed, strands.compact(chosen))
  if not have_same_bits(trimmed[..tip], angles[..tip])
      or not have_same_bits(trimmed[tip..], angles[tip + 1..]) {
    fail Mismatch { job: "the scan after a trim" }
  }

  Console.print("cutting off the first tip changes no other angle")
}

// The first bend is a strand by itself, which puts the hair out of step with the array's blocks.
fn scan_long_hair(bends: [F32]) {
  length = u32(bends.size - 1)
  alone = furscan.scan(bends[1..], Strands.of_lengths([length]))
  if not have_same_bits(furscan.steady_scan(bends, Strands.of_lengths([1, length]))[1..], alone) {
    fail Mismatch { job: "the long hair" }
  }

  Console.print("a hair of {length} segments matches the ordinary scan of it alone")
}

fn comb(from: Int, to: Int, uncombed: [F32], strands: Strands) {
  var bends = copy uncombed, angles = furscan.steady_scan(uncombed, strands)
  var rendered = copy angles
  for edit bend in bends[from..to] { bend += 0.25 }
  furscan.refresh(bends, strands, edit angles, from, to)
  if not have_same_bits(angles, furscan.steady_scan(bends, strands)) {
    fail Mismatch { job: "the refresh of {from} to {to}" }
  }

  end = strands.refresh_end(from, to)
  rendered[from..end].copy_from(angles[from..end])
  if not have_same_bits(rendered, angles) { fail Mismatch { job: "the copy of {from} to {end}" } }

  Console.print("refreshing {from} to {to} of {strands.count()} strands matches a new scan")
}

fn have_same_bits(angles: [F32], others: [F32]) -> Bool {
  angles.size == others.size and every i in 0..angles.size { angles[i].bits() == others[i].bits() }
}
