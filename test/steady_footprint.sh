#!/bin/sh
# On ten million strands, a steady scan or a refresh takes under a second, and a share seconds at
# most. Each takes little memory beyond its output.
set -e

. checks/footprint.sh
build_program checks/footprint.stet steady_footprint

jobs="steady-scan:1000 steady-scan-in-place:1000 steady-scan-in-place-with:1000
  share:5000 refresh:1000 refresh-last:1000"
check_each_size $jobs

# One strand of 55 million.
check_coat 4 "--strands 10000000 --joined" $jobs
