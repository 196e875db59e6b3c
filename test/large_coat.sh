#!/bin/sh
# On ten million strands, the steady angles are the same whole, in shares, after a trim and after a
# refresh, on any number of threads. The digest is written out, so that every machine is compared
# with every other.
set -e

work=tmp/large_coat
mkdir -p $work
stet build checks/large_coat.stet -o $work/program

for threads in 1 2 3 4 60; do
  STET_CORES=$threads $work/program > $work/actual
  diff checks/large_coat.expected $work/actual || { echo "that was with $threads threads"; exit 1; }
done
