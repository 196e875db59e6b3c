#!/bin/sh
# Over many frames, a call's peak is at most 9 MB beyond its inputs and its largest output.
set -e

if ! /usr/bin/time -f %M true 2> /dev/null; then
  echo "it needs GNU time, to read a run's peak memory" > "$SKIP_FILE"
  exit 0
fi

work=tmp/trim_frames/${1:-gate}
mkdir -p $work
stet build checks/trims.stet -o $work/program
failed=

measure() {
  STET_CORES=$threads /usr/bin/time -f %M -o $work/peak $work/program "$@" > $work/report
  read -r output_bytes < $work/report
  read -r peak_kb < $work/peak
}

# Takes the threads and the frames, and then the program's other options.
check() {
  threads=$1
  frames=$2
  shift 2
  measure --frames 0 "$@"
  inputs_kb=$peak_kb
  measure --frames $frames "$@"
  extra_kb=$((peak_kb - inputs_kb - output_bytes / 1024))
  echo "$*, $frames frames, $threads threads: $extra_kb KB beyond $output_bytes bytes"
  [ $((extra_kb * 1024)) -le 9000000 ] || { echo "  too much memory"; failed=yes; }

  # A peak that was reached while the inputs were made would hide the call's.
  [ $extra_kb -ge -4096 ] || { echo "  the output wasn't measured"; failed=yes; }
}

# Each job, with the bytes in one of its elements.
jobs="lengths:4 pieces:12 wide-pieces:64 huge-pieces:1024 floats:4
  scan:4 steady-scan:4 scan-integers:4"

# Takes the megabytes in the untrimmed array, the frames, and the least and most percent to keep.
check_each_job() {
  for job in $jobs; do
    check 4 $2 --job ${job%:*} --elements $(($1 * 1000000 / ${job#*:})) --least $3 --most $4
  done
}

# A peak never falls, so each run also stands for those of fewer frames.
if [ "$1" = slow ]; then
  for threads in 1 4; do check $threads 100 --job pieces --elements 55000000; done

  # What the heap keeps depends on the sizes that it's asked for, and on their order.
  for megabytes in 5 12 30 45 128 300; do
    check_each_job $megabytes 50 80 80
    check_each_job $megabytes 50 1 100
  done
else
  for threads in 1 4; do check $threads 24 --job pieces --elements 55000000; done
  check 4 400 --job wide-pieces --elements 2000000 --least 20 --most 80
  check_each_job 50 50 1 100
fi

[ -z "$failed" ]
