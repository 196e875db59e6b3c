// Runs some checks on sixty real threads, for test/sixty_threads.sh. Its argument says which, and
// is hard_inputs or large_coat.

#define _GNU_SOURCE
#include "checks.h"
#include <fenv.h>
#include <pthread.h>
#include <sched.h>
#include <stdio.h>
#include <stdlib.h>
#include <string.h>
#ifdef __SSE__
#include <xmmintrin.h>
#endif

enum { thread_count = 60 };

// Stet starts no more threads than it has CPUs, so the linker sends its question here.
int __wrap_sched_getaffinity(pid_t pid, size_t size, cpu_set_t *cpus) {
  (void)pid;
  CPU_ZERO_S(size, cpus);
  for (int cpu = 0; cpu < thread_count; cpu++) CPU_SET_S(cpu, size, cpus);
  return 0;
}

// Idle helpers end and are started again, so this counts how many are alive at once.
static _Atomic int helpers;
static _Atomic bool were_all_alive;

typedef struct {
  void *(*run)(void *);
  void *argument;
} Start;

static void *run_counted(void *given) {
  Start start = *(Start *)given;
  free(given);
  if (++helpers == thread_count - 1) were_all_alive = true;
  void *result = start.run(start.argument);
  helpers--;
  return result;
}

int __real_pthread_create(pthread_t *, const pthread_attr_t *, void *(*)(void *), void *);

int __wrap_pthread_create(pthread_t *thread, const pthread_attr_t *attributes,
                          void *(*run)(void *), void *argument) {
  Start *start = malloc(sizeof(Start));
  if (start == NULL) abort();
  *start = (Start){run, argument};
  return __real_pthread_create(thread, attributes, run_counted, start);
}

int main(int argc, char **argv) {
  if (argc != 2) return 2;

  // A renderer may set its own thread's float modes, which mustn't change any block's sums.
  fesetround(FE_UPWARD);
#ifdef __SSE__
  _mm_setcsr(_mm_getcsr() | 0x8040);  // flush subnormals to zero, going in and coming out
#endif

  if (!checks_passes(strcmp(argv[1], "large_coat") == 0)) {
    fputs("a check gave a wrong answer\n", stderr);
    return 1;
  }

  if (!were_all_alive) {
    fputs("it never had sixty threads at once\n", stderr);
    return 1;
  }
}
