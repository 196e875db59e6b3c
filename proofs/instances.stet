part of proved

// A generic function is only proved for the types that it's given. These functions promise nothing
// themselves, and just give the laws each type that README.md speaks of.

pub fn use_with_f32s(uncombed: [F32], edit bends: [F32], strands: Strands, from: Int, to: Int) {
  use_float_laws(uncombed, edit bends, strands, from, to)
}

pub fn use_with_f64s(uncombed: [F64], edit bends: [F64], strands: Strands, from: Int, to: Int) {
  use_float_laws(uncombed, edit bends, strands, from, to)
}

fn use_float_laws<T: Float>(uncombed: [T], edit bends: [T], strands: Strands, from: Int, to: Int) {
  require uncombed.size == bends.size == strands.size(), 0 <= from <= to <= bends.size

  // No proof needs this step. It has the lemmas proved for this type.
  proof use_float_lemmas(bends, strands)
  _ = scan_in_place_gives_the_same_bits(edit bends, strands)
  _ = steady_scan_in_place_gives_the_same_bits(edit bends, strands)
  var angles = refresh_leaves_no_angle_stale(uncombed, bends, strands, from, to)
  _ = refresh_writes_just_up_to_its_end(bends, strands, edit angles, from, to)
}

proof fn use_float_lemmas<T: Float>(bends: [T], strands: Strands) {
  require bends.size == strands.size()

  // No proof needs these steps either.
  if bends.size > 0 {
    no_bend_leaks(bends, strands, bends, strands, 0)
    steady_is_as_if_alone(bends, strands, 0, bends, strands)
    only_own_bends_count(bends, strands, 0, bends, strands, 0)
    share_scans_as_the_whole(bends, strands, 0, 1, 0)
  }
}

pub fn use_with_ints(values: [Int], strands: Strands) { use_integer_laws(values, strands) }
pub fn use_with_i32s(values: [i32], strands: Strands) { use_integer_laws(values, strands) }
pub fn use_with_i16s(values: [i16], strands: Strands) { use_integer_laws(values, strands) }
pub fn use_with_i8s(values: [i8], strands: Strands) { use_integer_laws(values, strands) }
pub fn use_with_u64s(values: [u64], strands: Strands) { use_integer_laws(values, strands) }
pub fn use_with_u32s(values: [u32], strands: Strands) { use_integer_laws(values, strands) }
pub fn use_with_u16s(values: [u16], strands: Strands) { use_integer_laws(values, strands) }
pub fn use_with_u8s(values: [u8], strands: Strands) { use_integer_laws(values, strands) }

fn use_integer_laws<T: Integer>(values: [T], strands: Strands) {
  require values.size == strands.size()

  // No proof needs this step. It has the lemma proved for this type.
  proof if values.size > 0 { integers.wrapping_is_noticed(values[0], values[0]) }
  _ = integer_scan_never_panics(values, strands)
}
