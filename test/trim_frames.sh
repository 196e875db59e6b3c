#!/bin/sh
# Over many frames, a call's peak is at most 9 MB beyond its inputs and its largest output.
set -e

. checks/trims.sh
build_program checks/trims.stet trim_frames

for cores in 1 4; do check_frames $cores 24 --job pieces --elements 55000000; done
check_frames 4 400 --job wide-pieces --elements 2000000 --least 20 --most 80
check_each_job 50 50 1 100
