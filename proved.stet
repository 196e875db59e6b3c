// This file is only here for its proofs. A generic function is proved for the types that it's
// given, so this gives it each type that README.md speaks of.

import ./furscan { Overflow, Strands }

pub fn scan_ints(values: [Int], strands: Strands) -> List<Int> fails Overflow {
  require values.size == strands.size()

  furscan.scan_integers(values, strands)
}

pub fn scan_i32s(values: [i32], strands: Strands) -> List<i32> fails Overflow {
  require values.size == strands.size()

  furscan.scan_integers(values, strands)
}

pub fn scan_i16s(values: [i16], strands: Strands) -> List<i16> fails Overflow {
  require values.size == strands.size()

  furscan.scan_integers(values, strands)
}

pub fn scan_i8s(values: [i8], strands: Strands) -> List<i8> fails Overflow {
  require values.size == strands.size()

  furscan.scan_integers(values, strands)
}

pub fn scan_u64s(values: [u64], strands: Strands) -> List<u64> fails Overflow {
  require values.size == strands.size()

  furscan.scan_integers(values, strands)
}

pub fn scan_u32s(values: [u32], strands: Strands) -> List<u32> fails Overflow {
  require values.size == strands.size()

  furscan.scan_integers(values, strands)
}

pub fn scan_u16s(values: [u16], strands: Strands) -> List<u16> fails Overflow {
  require values.size == strands.size()

  furscan.scan_integers(values, strands)
}

pub fn scan_u8s(values: [u8], strands: Strands) -> List<u8> fails Overflow {
  require values.size == strands.size()

  furscan.scan_integers(values, strands)
}
