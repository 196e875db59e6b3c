// Gives the built package the inputs on which threads or vector code are likeliest to show, and
// prints a line for each result. A result that's exact is compared with a plain loop's here, and
// one that rounds is printed as a digest, for test/hard_inputs.sh to compare.

import furscan { Marks, Overflow, Strands }
import random
import /harness/digests
import /harness/mismatches { Mismatch }

fn main() { check_all() }

pub fn check_all() {
  var rng = random.new(2027)
  strands = Strands.of_lengths(mixed_lengths(edit rng))
  Console.print("{strands.count()} strands, {strands.size()} segments")

  scan_floats("F64", strands, edit rng, x => x, F64.max_value(), 5e-324, x => x.bits())
  scan_floats("F32", strands, edit rng, x => F32(x), F32.max_value(), 1e-45, x => x.bits())
  scan_turns(strands, edit rng)
  scan_exact_maps(strands, edit rng)

  scan_integers("Int", strands, edit rng, Int.min_value(), Int.max_value(), wide => {
    furscan.scan_integers(wide.map(n => Int(n)), strands).map(sum => i128(sum))
  })

  scan_integers("i32", strands, edit rng, i32.min_value(), i32.max_value(), wide => {
    furscan.scan_integers(wide.map(n => i32(n)), strands).map(sum => i128(sum))
  })

  scan_integers("u8", strands, edit rng, 0, u8.max_value(), wide => {
    furscan.scan_integers(wide.map(n => u8(n)), strands).map(sum => i128(sum))
  })

  for density in [0.01, 0.5, 0.999] { trim(strands, density, edit rng) }
}

// Stretches of strands that are empty, that share a vector, that cover several vectors, and that
// cover several blocks. They come to a few hundred blocks, so that every thread gets some.
fn mixed_lengths(edit rng: random.Rng) -> List<u32> {
  var lengths = List<u32>()
  for _ in 0..20 {
    for (count, longest) in [(100, 1), (2000, 9), (100, 400), (3, 20_000)] {
      for _ in 0..count { lengths.push(u32(rng.between(0, longest))) }
    }
  }

  lengths
}

// Scans calm bends, and then makes some strands wild, which mustn't change a bit of the others.
fn scan_floats<T: Float>(
  name: Str,
  strands: Strands,
  edit rng: random.Rng,
  convert: fn(F64) -> T,
  largest: T,
  smallest: T,
  bits: fn(T) -> u64,
) {
  var bends =
    List.filled_by(strands.size(), _ => { convert((rng.float() - 0.5) * F64(1 << rng.below(12))) })

  calm = furscan.scan(bends, strands).map(angle => bits(angle))
  Console.print("{name} {digests.of_u64s(calm)}")

  (nan, infinity, zero) = (convert(0.0 / 0.0), convert(F64.infinity()), convert(0.0))
  var is_wild = List<Bool>(), kind = 0
  for i, edit bend in bends {
    if strands.starts.has(i) { kind = rng.below(12) }
    is_wild.push(kind < 6)
    bend = match kind {
      0 => if rng.chance(0.1) { nan } else { bend }
      1 => if rng.chance(0.1) { infinity } else { bend }
      2 => if rng.chance(0.1) { infinity * bend } else { bend }  // opposite ones make a NaN
      3 => if rng.chance(0.5) { largest } else { -largest }  // the grouping decides what's left
      4 => smallest * bend  // some machines can flush these to 0
      5 => -zero
      else => bend
    }
  }

  wild = furscan.scan(bends, strands).map(angle => bits(angle))
  Console.print("{name} with NaNs and infinities {digests.of_u64s(wild)}")
  for i in 0..wild.size {
    if not is_wild[i] and wild[i] != calm[i] { fail Mismatch { job: "a calm strand of {name}s" } }
  }

  scan_steadily(name, bends, strands, bits)
  furscan.scan_in_place(edit bends, strands)
  if bends.map(angle => bits(angle)) != wild { fail Mismatch { job: "{name}s in place" } }
}

// Returns what the ordinary scan gives each strand when it's alone in the array.
fn scanned_alone<T: Plain>(values: [T], strands: Strands, scan: fn(edit [T], Strands)) -> List<T> {
  var sums = copy values, from = 0
  for to in 1..=sums.size {
    if to < sums.size and not strands.starts.has(to) { continue }
    scan(edit sums[from..to], Strands.of_lengths([u32(to - from)]))
    from = to
  }

  sums
}

fn scan_steadily<T: Float>(name: Str, bends: [T], strands: Strands, bits: fn(T) -> u64) {
  alone = scanned_alone(
    bends,
    strands,
    (edit hair, layout) => furscan.scan_in_place(edit hair, layout),
  ).map(angle => bits(angle))

  var angles = copy bends
  furscan.steady_scan_in_place(edit angles, strands)
  if angles.map(angle => bits(angle)) != alone
      or furscan.steady_scan(bends, strands).map(angle => bits(angle)) != alone {
    fail Mismatch { job: "a steady scan of {name}s" }
  }

  // These patches begin and end anywhere in a strand.
  angles = copy bends
  for from in 0..bends.size by 10_007 {
    furscan.refresh(bends, strands, edit angles, from, min(from + 10_007, bends.size))
  }

  if angles.map(angle => bits(angle)) != alone { fail Mismatch { job: "a refresh of {name}s" } }
  Console.print("steady {name} {digests.of_u64s(alone)}")
}

// A turn and then a step, in the plane. Joining two isn't commutative, and it has products that a
// compiler could fuse with their sums on only some machines.
data Turn { cos: F32, sin: F32, x: F32, y: F32 }

fn Turn.then(self, later: Turn) -> Turn {
  Turn {
    cos: @cos * later.cos - @sin * later.sin,
    sin: @sin * later.cos + @cos * later.sin,
    x: @x + @cos * later.x - @sin * later.y,
    y: @y + @sin * later.x + @cos * later.y,
  }
}

fn scan_turns(strands: Strands, edit rng: random.Rng) {
  var turns = List.filled_by(strands.size(), _ => {
    sin = rng.float() - 0.5
    Turn { cos: F32((1.0 - sin * sin).sqrt()), sin: F32(sin), x: F32(rng.float()), y: 0.0 }
  })

  var steady = copy turns
  furscan.steady_scan_in_place_with(edit steady, strands, Turn.then)
  alone = scanned_alone(turns, strands, (edit hair, layout) => {
    furscan.scan_in_place_with(edit hair, layout, Turn.then)
  })

  if steady != alone { fail Mismatch { job: "the steady scan of turns" } }
  Console.print("steady turns match each strand alone")

  furscan.scan_in_place_with(edit turns, strands, Turn.then)
  numbers = turns.flat_map(turn => [turn.cos, turn.sin, turn.x, turn.y])
  Console.print("turns {digests.of_u64s(numbers.map(number => u64(number.bits())))}")
}

// The map from n to n * factor + offset. Joining two is exact, and isn't commutative.
data ExactMap { factor: u32, offset: u32 }

fn ExactMap.then(self, later: ExactMap) -> ExactMap {
  ExactMap { factor: @factor *% later.factor, offset: @offset *% later.factor +% later.offset }
}

fn scan_exact_maps(strands: Strands, edit rng: random.Rng) {
  // An odd factor loses nothing, so each sum depends on all of its strand.
  var maps = List.filled_by(strands.size(), _ => {
    ExactMap { factor: u32.wrap(rng.next()) | 1, offset: u32.wrap(rng.next()) }
  })

  var expected = copy maps
  for i in 1..expected.size {
    if not strands.starts.has(i) { expected[i] = expected[i - 1].then(expected[i]) }
  }

  furscan.scan_in_place_with(edit maps, strands, (a, b) => a.then(b))
  if maps != expected { fail Mismatch { job: "the scan of exact maps" } }
  Console.print("exact maps match a plain loop")
}

// Scans integers whose sums roam the range of a type. Then it makes them overflow in more and more
// places, from the back, so that threads find later overflows while the first is being looked for.
fn scan_integers(
  name: Str,
  strands: Strands,
  edit rng: random.Rng,
  low: i128,
  high: i128,
  scan: fn([i128]) -> List<i128> fails Overflow,
) {
  var values = List<i128>(), sums = List<i128>(), sum: i128 = 0
  for i in 0..strands.size() {
    if strands.starts.has(i) { sum = 0 }
    (least, most) = (max(low, low - sum), min(high, high - sum))
    value = least + i128(rng.next()) % (most - least + 1)
    sum += value
    values.push(value)
    sums.push(sum)
  }

  if scan(values) != sums { fail Mismatch { job: "the scan of {name}s" } }

  var first = values.size
  for gap in [50_000, 4096, 1, 300_000, 9000, 100_000, 700_000] {
    for i in reverse max(first - 3 * gap, 1)..first - gap + 1 {
      if strands.starts.has(i) or sums[i - 1] <= 0 { continue }
      (values[i], first) = (high - sums[i - 1] + 1, i)
      break
    }

    if overflow_of(() => scan(values)) != first { fail Mismatch { job: "an overflow of {name}s" } }
  }

  Console.print("{name} matches a plain loop, and at last overflows at {first}")
}

fn overflow_of(scan: fn() -> List<i128> fails Overflow) -> Int? {
  _ = scan() catch overflow { return overflow.index }
  none
}

fn trim(strands: Strands, density: F64, edit rng: random.Rng) {
  chosen = Marks.of(List.filled_by(strands.size(), _ => rng.chance(density)))
  var expected = List<u64>(), starts = List<Bool>(), is_new_strand = false
  var values = List.filled_by(strands.size(), i => if i % 7 == 0 { 0.0 / 0.0 } else { F64(i) })
  for i, value in values {
    if strands.starts.has(i) { is_new_strand = true }
    if chosen.has(i) {
      expected.push(value.bits())
      starts.push(is_new_strand)
      is_new_strand = false
    }
  }

  kept = furscan.compact(values, chosen)
  if kept.map(value => value.bits()) != expected { fail Mismatch { job: "compact" } }
  count = furscan.compact_in_place(edit values, chosen)
  if values[..count].map(value => value.bits()) != expected {
    fail Mismatch { job: "compact_in_place" }
  }

  if strands.compact(chosen).starts != Marks.of(starts) { fail Mismatch { job: "Strands.compact" } }
  Console.print("a trim to {count} segments matches a plain loop")
}
