#!/bin/sh
# For each call that README.md says ends without a panic, a program that has added the package can
# prove that of its own function. Each call gets a program to itself, since what else a program
# calls can change what the prover finds.
set -e
. harness/caller.sh
new_caller tool program
unproved=

# Takes the function's parameters, what makes them right, and its one line.
prove_call() {
  cat > src/main.stet << END
import studio/furscan

pub fn call($1) {
  require $2
  claim never panics
  claim terminates

  $3
}

fn main() {}
END
  rm -rf proofs
  echo "call($1): $3"
  stet prove --quiet --time-limit none || unproved=yes
}

layout="strands: furscan.Strands"
marks="chosen: furscan.Marks"
fits="values.size == strands.size()"
range="0 <= from <= to <= strands.size()"

prove_call "flags: [Bool]" true "_ = furscan.Marks.of(flags).count()"
prove_call "$marks" true "_ = furscan.Strands.of_starts(chosen).count()"
prove_call "lengths: [u32]" "lengths.sum(length => Int(length)) <= 1 << 56" \
  "_ = furscan.Strands.of_lengths(lengths)"
prove_call "$layout, $marks" "chosen.size == strands.size()" "_ = strands.compact(chosen)"
prove_call "$layout, k: Int, p: Int" "0 <= k < p" "_ = strands.share(k, p)"
prove_call "$layout, from: Int, to: Int" "$range" "_ = strands.refresh_end(from, to)"

for type in F32 F64; do
  for scan in scan steady_scan; do
    prove_call "values: [$type], $layout" "$fits" "_ = furscan.$scan(values, strands)"
    prove_call "edit values: [$type], $layout" "$fits" \
      "furscan.${scan}_in_place(edit values, strands)"
  done

  prove_call "bends: [$type], $layout, edit values: [$type], from: Int, to: Int" \
    "bends.size == $fits, $range" "furscan.refresh(bends, strands, edit values, from, to)"
done

for type in Int i32 i16 i8 u64 u32 u16 u8; do
  prove_call "values: [$type], $layout" "$fits" "_ = furscan.scan_integers(values, strands)"
done

# The compactions take any plain type, so these are a sample.
for type in F32 F64 u8 Size Bool "Int?" "(F32, i32)" "[F32; 3]"; do
  prove_call "values: [$type], $marks" "values.size == chosen.size" \
    "_ = furscan.compact(values, chosen)"
  prove_call "edit values: [$type], $marks" "values.size == chosen.size" \
    "_ = furscan.compact_in_place(edit values, chosen)"
done

[ -z "$unproved" ] || { echo "a call's claims weren't proved"; exit 1; }
