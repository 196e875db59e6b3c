#!/bin/sh
# F64s, NaNs, infinities, operations that aren't commutative and overflows in many blocks give the
# same bits on any number of real threads, and with any width of vector. The digests are written out,
# so that every machine that runs this is compared with every other.
set -e

work=tmp/hard_inputs
mkdir -p $work
stet build checks/hard_inputs.stet -o $work/widest
stet build checks/hard_inputs.stet --no-avx512 -o $work/no-avx512
stet build checks/hard_inputs.stet --dev -o $work/no-vectors

cat > $work/expected <<END
39174 strands, 1191830 segments
F64 141643b7b26f27cc
F64 with NaNs and infinities 0096514ffc20427b
F32 7482c9a963a6953b
F32 with NaNs and infinities a3935edfb0705eb2
turns 22e0bf4a12f07ac9
exact maps match a plain loop
Int matches a plain loop, and at last overflows at 28716
i32 matches a plain loop, and at last overflows at 28715
u8 matches a plain loop, and at last overflows at 28733
a trim to 11917 segments matches a plain loop
a trim to 596490 segments matches a plain loop
a trim to 1190676 segments matches a plain loop
END

for build in widest no-avx512 no-vectors; do
  for threads in 1 2 3 4 60; do
    STET_CORES=$threads $work/$build > $work/actual
    diff $work/expected $work/actual || { echo "that was $build, with $threads threads"; exit 1; }
  done
done
