#!/bin/sh
# The built program gives the same bits on any number of threads. Other tests run parallel loops in
# order, so only scripts use real threads. The digests are written out, so that every machine
# that runs this is compared with every other. A run uses no more threads than the machine has CPUs.
set -e

work=tmp/threads
mkdir -p $work
stet build checks/ordinary_scans.stet -o $work/scans
stet build bench/frames.stet -o $work/frames

expect_on_any_threads() {
  program=$1
  shift
  cat > $work/expected
  for threads in 1 2 3 4 60; do
    STET_CORES=$threads $work/$program "$@" > $work/actual
    diff $work/expected $work/actual || { echo "that was with $threads threads and: $program $*"; exit 1; }
  done
}

# The size that the spec speaks of.
expect_on_any_threads scans --strands 10000000 --longest 8 <<END
10000000 strands, 44997911 segments
scan c23c54f281511b5e
scan in place c23c54f281511b5e
compact 8a27cd4d31d62bde, 8785859 strands, 30990271 segments
scan integers matches a plain loop
END

# Strands that span many blocks, so that most sums take a carry from another thread's block.
expect_on_any_threads scans --strands 1000 --longest 90000 <<END
1000 strands, 45307170 segments
scan d74ad51981a7021d
scan in place d74ad51981a7021d
compact 1a25d1e3d8d9bde8, 999 strands, 22816933 segments
scan integers matches a plain loop
END

# Whole frames, with points as well as numbers. Compacting in place changes no digest.
for option in "" --in-place; do
  expect_on_any_threads frames --frames 2 $option <<END
10000000 strands, 56573716 segments
reaches 6c2d60958baa5649
9912599 strands, 37904982 segments after the trim
angles 1e6dd51ad326c035
points bb450902b99aa684
layout 5faf796be5218fc2
END

  # Only long hairs, which reach the tree's upper levels, and a trim that leaves little room.
  expect_on_any_threads frames --frames 1 --strands 300000 --long-one-in 1 --kept-percent 99 \
    $option <<END
300000 strands, 49404091 segments
reaches 0986e86672a02e3d
300000 strands, 48927713 segments after the trim
angles d463d4034ebdb6e7
points 9546152f9fca6689
layout 257fd029bb447753
END
done
