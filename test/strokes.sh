#!/bin/sh
# Ten thousand refreshes of 100 strands take well under a second in a coat of ten million, and about
# as long as in a coat of a thousand.
set -e

work=tmp/strokes
mkdir -p $work
stet build bench/strokes.stet -o $work/program

measure() {
  STET_CORES=$threads $work/program --strands $1 --reach $2 > $work/report
  read -r microseconds _ < $work/report
  echo "$2 of $1 strands, $threads threads: $microseconds microseconds"
}

for threads in 1 4; do
  measure 10000000 10000000
  [ $microseconds -le 500000 ] || { echo "too slow"; exit 1; }

  # The comb roams over as many strands in both coats, so that the cache favours neither.
  measure 1000 1000
  small=$microseconds
  measure 10000000 1000
  [ $microseconds -le $((3 * small)) ] || { echo "the coat's size matters too much"; exit 1; }
done
