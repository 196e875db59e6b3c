#!/bin/sh
# The check of memory in test/trim_frames.sh holds for more frames, and at many more sizes.
set -e

. checks/trims.sh
build_program checks/trims.stet slow_trim_frames

for cores in 1 4; do check_frames $cores 100 --job pieces --elements 55000000; done

# What the heap keeps depends on the sizes that it's asked for, and on their order.
for megabytes in 5 12 30 45 128 300; do
  check_each_job $megabytes 50 80 80
  check_each_job $megabytes 50 1 100
done
