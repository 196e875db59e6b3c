#!/bin/sh
# Whole frames give the same bits with this machine's widest vectors, without AVX-512, and with no
# vectors at all, which is how --dev builds. threads.sh compares the first with other machines.
set -e

work=tmp/vectors
mkdir -p $work
stet build bench/frames.stet -o $work/widest
stet build bench/frames.stet --no-avx512 -o $work/no-avx512
stet build bench/frames.stet --dev -o $work/no-vectors

expect_with_any_vectors() {
  $work/widest "$@" > $work/expected
  for build in no-avx512 no-vectors; do
    $work/$build "$@" > $work/actual
    diff $work/expected $work/actual || { echo "that was $build, with: $*"; exit 1; }
  done
}

for option in "" --in-place; do
  expect_with_any_vectors --frames 2 --strands 2000000 $option
  expect_with_any_vectors --frames 1 --strands 60000 --long-one-in 1 --kept-percent 99 $option
done
