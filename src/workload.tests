// Each stretch has its length, and how much of it was idle.
fn is_too_busy_after(stretches: [(Duration, Duration)]) -> Bool {
  var workload = Workload(), now = 0s, idle = 1h
  workload.add(now, idle)
  for (length, idle_part) in stretches {
    (now, idle) = (now + length, idle + idle_part)
    workload.add(now, idle)
  }

  workload.is_too_busy()
}

expect not Workload().is_too_busy()

test "the worker is too busy once it's been idle for under a tenth of a whole second" {
  expect is_too_busy_after([(1s, 100ms - 1us)])
  expect not is_too_busy_after([each((1s, 100ms), (1s - 1us, 0s))])
}

test "only the last second counts" {
  expect is_too_busy_after([(1m, 1m), (500ms, 0s), (500ms, 0s)])
  expect not is_too_busy_after([(1m, 0s), (500ms, 100ms), (500ms, 0s)])
}
