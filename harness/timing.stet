// How long each run of each job took.
pub type Times { runs: Map<Text, List<Duration>> }

pub fn Times.new() -> Times { Times { runs: Map() } }

// Runs a job once, and returns its answer.
pub fn Times.of<R: Owned, E>(edit self, job: Str, run: fn() -> R fails E) -> R fails E {
  start = Clock.monotonic()
  answer = run()
  taken = Clock.monotonic() - start
  @runs.get_or_insert(job, []).push(taken)
  answer
}

pub fn Times.repeat(edit self, job: Str, count: Int, run: fn()) {
  for _ in 0..count { @of(job, run) }
}

// Returns each job's quickest time, in the order in which the jobs first ran.
pub fn Times.quickest(self) -> Map<Text, Duration> {
  Map.of_pairs(@runs.map((job, runs) => (job, runs.min() else panic("a listed job has run"))))
}

// The same, with each job's mean time.
pub fn Times.means(self) -> Map<Text, Duration> {
  Map.of_pairs(@runs.map((job, runs) => (job, runs.sum() / runs.size)))
}

// Returns one line of a table of times.
pub fn row(job: Str, time: Duration) -> Text {
  "{job.pad_end(26)}{(time.float_seconds() * 1000.0).to_fixed(3).pad_start(9)} ms"
}
