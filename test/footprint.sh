#!/bin/sh
# On ten million strands, each call takes seconds at most, and little memory beyond its output.
# A steady scan or a refresh takes under a second.
# A call's memory is how much it adds to the peak of a run that only makes the inputs.
set -e

if ! /usr/bin/time -f %M true 2> /dev/null; then
  echo "it needs GNU time, to read a run's peak memory" > "$SKIP_FILE"
  exit 0
fi

work=tmp/footprint/${1:-ordinary}
mkdir -p $work
stet build checks/footprint.stet -o $work/program

measure() {
  STET_CORES=$threads /usr/bin/time -f %M -o $work/peak \
    $work/program --strands $strands $layout --job $1 > $work/report
  read -r output_bytes milliseconds _ < $work/report
  read -r peak_kb < $work/peak
}

# steady_footprint.sh asks for the steady calls, since all of them together take over a minute.
if [ "$1" = steady ]; then
  jobs="steady-scan steady-scan-in-place steady-scan-in-place-with share refresh refresh-last"
else
  jobs="layout mark scan scan-in-place scan-in-place-with scan-integers
    compact compact-with-where compact-wide-with-where compact-in-place compact-layout"
fi

check_each_call() {
  strands=$1
  threads=$2
  layout=$3
  echo "$strands strands, $threads threads $layout"
  measure nothing
  inputs_kb=$peak_kb
  for job in $jobs; do
    measure $job
    used_kb=$((peak_kb - inputs_kb))
    output_kb=$((output_bytes / 1024))
    echo "  $job: $milliseconds ms, $used_kb KB for an output of $output_kb KB"

    case $job in
      steady-* | refresh*) most_milliseconds=1000 ;;
      *) most_milliseconds=5000 ;;
    esac

    # The 4 MB is for scratch and for rounding to huge pages. It's less than a second Marks takes.
    [ $used_kb -le $((output_kb + 4096)) ] || { echo "too much memory"; exit 1; }
    [ $milliseconds -le $most_milliseconds ] || { echo "too slow"; exit 1; }

    # A peak that was reached while the inputs were made would hide the call's.
    [ $used_kb -ge $((output_kb - 4096)) ] || { echo "the output wasn't measured"; exit 1; }
  done
}

# What an allocator wastes depends on how it rounds a size, so one size could be lucky.
for strands in 12400000 6400000 2000000; do check_each_call $strands 4; done
for threads in 1 4; do check_each_call 10000000 $threads; done

# One strand of 55 million.
if [ "$1" = steady ]; then check_each_call 10000000 4 --joined; fi
