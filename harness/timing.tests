import tasks

test "each job has its own quickest time and mean" {
  var times = Times.new()
  for taken in [30ms, 10ms, 20ms] {
    times.of("scan", () => { _ = tasks.sleep(taken) })
  }

  times.repeat("trim", 2, () => { _ = tasks.sleep(5ms) })
  times.repeat("never", 0, () => {})
  expect times.quickest() == Map.of_pairs([("scan", 10ms), ("trim", 5ms)])
  expect times.means() == Map.of_pairs([("scan", 20ms), ("trim", 5ms)])
  expect times.means().keys() == ["scan", "trim"]
}
