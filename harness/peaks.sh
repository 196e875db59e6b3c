# For scripts to source. A call's memory is how much it adds to the peak of a run that only makes
# the inputs. The program has to print the bytes in the call's output first.

if ! /usr/bin/time -f %M true 2> /dev/null; then
  echo "it needs GNU time, to read a run's peak memory" > "$SKIP_FILE"
  exit 0
fi

# Takes the program's source, and a folder for this script, since scripts run side by side.
build_program() {
  work=tmp/$2
  mkdir -p $work
  stet build $1 -o $work/program
}

# Runs the program on $threads threads with these options, and leaves its report in $work/report.
measure() {
  STET_CORES=$threads /usr/bin/time -f %M -o $work/peak $work/program "$@" > $work/report
  read -r peak_kb < $work/peak
}

# Takes the options for a run that only makes the inputs.
measure_inputs() {
  measure "$@"
  inputs_kb=$peak_kb
}

# Takes the most bytes that a run may need beyond its inputs and its output, and then its options.
expect_peak_within() {
  most_bytes=$1
  shift
  measure "$@"
  read -r output_bytes _ < $work/report
  extra_kb=$((peak_kb - inputs_kb - output_bytes / 1024))
  echo "$*, $threads threads: $extra_kb KB beyond an output of $output_bytes bytes"
  [ $((extra_kb * 1024)) -le $most_bytes ] || { echo "too much memory"; exit 1; }

  # A peak that was reached while the inputs were made would hide the call's.
  [ $extra_kb -ge -4096 ] || { echo "the output wasn't measured"; exit 1; }
}
