# For scripts to source. It checks the time and the memory of single calls, made by footprint.stet.

. harness/peaks.sh

# This is for scratch and for rounding to huge pages. It's less than a second Marks takes.
scratch_bytes=$((4 * 1024 * 1024))

# Takes the threads, the coat's options, and then each job with its time limit in milliseconds, as
# in scan:5000.
check_coat() {
  threads=$1
  coat=$2
  shift 2
  measure_inputs $coat --job nothing
  for job in "$@"; do
    expect_peak_within $scratch_bytes $coat --job ${job%:*}
    read -r _ milliseconds _ < $work/report
    echo "  $milliseconds ms"
    [ $milliseconds -le ${job#*:} ] || { echo "too slow"; exit 1; }
  done
}

# Takes the jobs. What an allocator wastes depends on how it rounds a size, so one could be lucky.
check_each_size() {
  for strands in 12400000 6400000 2000000; do check_coat 4 "--strands $strands" "$@"; done
  for cores in 1 4; do check_coat $cores "--strands 10000000" "$@"; done
}
