#!/bin/sh
# F64s, NaNs, infinities, operations that aren't commutative and overflows in many blocks give the
# same bits on any number of real threads, and with any width of vector. The digests are written out,
# so that every machine that runs this is compared with every other.
set -e

work=tmp/hard_inputs
mkdir -p $work
stet build checks/hard_inputs.stet -o $work/widest
stet build checks/hard_inputs.stet --no-avx512 -o $work/no-avx512
stet build checks/hard_inputs.stet --dev -o $work/no-vectors

for build in widest no-avx512 no-vectors; do
  for threads in 1 2 3 4 60; do
    STET_CORES=$threads $work/$build > $work/actual
    diff checks/hard_inputs.expected $work/actual ||
      { echo "that was $build, with $threads threads"; exit 1; }
  done
done
