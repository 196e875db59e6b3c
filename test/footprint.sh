#!/bin/sh
# On ten million strands, each call takes seconds at most, and little memory beyond its output. The
# steady calls are in steady_footprint.sh, since all of them together take over a minute.
set -e

. checks/footprint.sh
build_program checks/footprint.stet footprint

check_each_size layout:5000 mark:5000 \
  scan:5000 scan-in-place:5000 scan-in-place-with:5000 scan-integers:5000 \
  compact:5000 compact-lengths:5000 compact-pieces:5000 compact-in-place:5000 compact-layout:5000
