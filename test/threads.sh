#!/bin/sh
# The built program gives the same bits on any number of threads. Other tests run parallel loops in
# order, so only this one uses real threads. The digests are written out, so that every machine
# that runs this is compared with every other. A run uses no more threads than the machine has CPUs.
set -e

work=tmp/threads
mkdir -p $work
stet build bench/main.stet -o $work/bench

expect_on_any_threads() {
  cat > $work/expected
  for threads in 1 2 3 4 60; do
    STET_CORES=$threads $work/bench "$@" > $work/actual
    diff $work/expected $work/actual || { echo "that was with $threads threads and: $*"; exit 1; }
  done
}

# The size that the spec speaks of.
expect_on_any_threads --strands 10000000 --longest 8 <<END
10000000 strands, 44997911 segments
scan c23c54f281511b5e
scan in place c23c54f281511b5e
compact 8a27cd4d31d62bde, 8785859 strands, 30990271 segments
scan integers matches a plain loop
END

# Strands that span many blocks, so that most sums take a carry from another thread's block.
expect_on_any_threads --strands 1000 --longest 90000 <<END
1000 strands, 45307170 segments
scan d74ad51981a7021d
scan in place d74ad51981a7021d
compact 1a25d1e3d8d9bde8, 999 strands, 22816933 segments
scan integers matches a plain loop
END
