# For scripts to source. It checks the memory of a call that trims.stet makes in frame after frame.
# A peak never falls, so each run also stands for those of fewer frames.

. harness/peaks.sh

# Takes the threads and the frames, and then the program's other options.
check_frames() {
  threads=$1
  frames=$2
  shift 2
  measure_inputs --frames 0 "$@"
  expect_peak_within 9000000 --frames $frames "$@"
}

# Each job, with the bytes in one of its elements.
jobs="lengths:4 pieces:12 wide-pieces:64 huge-pieces:1024 floats:4
  scan:4 steady-scan:4 scan-integers:4"

# Takes the megabytes in the untrimmed array, the frames, and the least and most percent to keep.
check_each_job() {
  for job in $jobs; do
    check_frames 4 $2 --job ${job%:*} --elements $(($1 * 1000000 / ${job#*:})) --least $3 --most $4
  done
}
