// How long each run of each job took.
pub type Times { runs: Map<Text, List<Duration>> }

pub fn Times.new() -> Times { Times { runs: Map() } }

// Runs a job once, and returns its answer.
pub fn Times.of<R: Owned, E>(edit self, job: Str, run: fn() -> R fails E) -> R fails E {
  start = Clock.monotonic()
  answer = run()
  taken = Clock.monotonic() - start
  @runs.get_or_insert(job, []).push(taken)
  answer
}

pub fn Times.repeat(edit self, job: Str, count: Int, run: fn()) {
  for _ in 0..count { @of(job, run) }
}

// Returns the jobs in the order in which they first ran.
pub fn Times.jobs(self) -> List<Text> { @runs.keys() }

pub fn Times.quickest(self, job: Str) -> Duration { @runs[job].min() else panic("it never ran") }

pub fn Times.mean(self, job: Str) -> Duration { @runs[job].sum() / @runs[job].size }

// Returns one line of a table of times.
pub fn row(job: Str, time: Duration) -> Text {
  "{job.pad_end(26)}{(time.float_seconds() * 1000.0).to_fixed(3).pad_start(9)} ms"
}
