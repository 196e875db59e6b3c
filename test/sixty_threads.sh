#!/bin/sh
# The hard inputs and the large coat give the same bits on sixty real threads, however few CPUs this
# machine has. The other scripts can't show that, since STET_CORES only lowers the number of threads.
set -e

if [ "$(uname)" != Linux ] || ! command -v cc > /dev/null; then
  echo "it needs Linux and a C compiler" > "$SKIP_FILE"
  exit 0
fi

work=tmp/sixty_threads
mkdir -p $work
stet build checks/sixty_threads.stet --lib c --name checks -o $work/lib
cc -O2 -iquote $work/lib checks/sixty_threads.c $work/lib/checks_rt.c \
  $work/lib/libchecks.a -pthread -lm -Wl,--wrap=sched_getaffinity,--wrap=pthread_create \
  -o $work/program

for checks in hard_inputs large_coat; do
  # Which thread gets which block differs from run to run.
  for run in 1 2 3; do
    STET_CORES=60 $work/program $checks > $work/actual
    diff checks/$checks.expected $work/actual || { echo "that was $checks, run $run"; exit 1; }
  done
done
