import tasks

test "each job has its own quickest time and mean" {
  var times = Times.new()
  for taken in [30ms, 10ms, 20ms] {
    times.of("scan", () => { _ = tasks.sleep(taken) })
  }

  times.repeat("trim", 2, () => { _ = tasks.sleep(5ms) })
  expect times.jobs() == ["scan", "trim"]
  expect times.quickest("scan") == 10ms and times.mean("scan") == 20ms
  expect times.quickest("trim") == 5ms and times.mean("trim") == 5ms
}
