import ./support/samples { sample_plan }

fn repeated(count: Size, step: Size, delay: Duration, outcome: Outcome = :ok) -> List<Sample> {
  List.filled(count, Sample { step, delay, outcome })
}

test "a step may use up its allowances exactly, but no more" {
  targets = Targets { percentile: 95, max_error_percent: 1 }
  expect Counts { requests: 100, slow: 5, failed: 1 }.meet(targets)
  expect not Counts { requests: 99, slow: 5 }.meet(targets)
  expect not Counts { requests: 99, failed: 1 }.meet(targets)
}

test "a delay at the target is on time, and a timeout is both slow and failed" {
  samples = repeated(3, 0, 200ms)
    + repeated(1, 0, 200ms + 1us)
    + repeated(2, 0, 1ms, :timeout)
    + repeated(4, 0, 1ms, :error)
    + repeated(9, 1, 1s)
  expect counts_of(samples, 0, 200ms) == Counts { requests: 10, slow: 3, failed: 6 }
}

fn first_among(samples: [Sample]) -> Size? { first_to_suffer(sample_plan(), samples, samples) }

test "the first step to suffer is the first to go over its allowance" {
  healthy = repeated(100, 0, 1ms) + repeated(100, 1, 1ms) + repeated(100, 2, 1ms)
  outlier = repeated(1, 0, 1s)
  expect first_among(outlier + healthy) is none
  expect first_among(outlier + repeated(6, 2, 1s) + repeated(50, 0, 1s) + healthy) == 2
  expect first_among(healthy + repeated(2, 1, 1ms, :error)) == 1
}

test "requests that weren't measured don't add to a step's allowance" {
  (unmeasured, first): (Size, Size) = each((5, 0), (6, 2))  // Each step is allowed 5.
  slow = repeated(6, 0, 1s) + repeated(6, 2, 1s)
  measured = slow + repeated(94, 0, 1ms) + repeated(94, 2, 1ms)
  setbacks = repeated(unmeasured, 2, 1s) + slow + repeated(900, 2, 1s)
  expect first_to_suffer(sample_plan(), measured, setbacks) == first
}

test "the percentile that's shown is within the target just when the step passes" (
  milliseconds: List<u8>,
  target: u8,
  share: Percent,
) {
  if milliseconds.is_empty() or share == 0 { return }
  delays = milliseconds.sorted().map(count => 1ms * count)
  samples = delays.map(delay => Sample { step: 0, delay, outcome: :ok })
  expect counts_of(samples, 0, 1ms * target).meet(Targets { percentile: share })
    == (percentile(delays, share) <= 1ms * target)
}

test "a summary has each step's own requests, with the timeouts among the delays" {
  samples = repeated(1, 0, 2s, :timeout)
    + repeated(3, 0, 90ms, :error)
    + repeated(5, 1, 9s)
    + repeated(6, 0, 20ms)
    + repeated(10, 0, 10ms)
  expect summarize(sample_plan(), samples) is [first, _, last]
    and first == StepSummary {
      requests: 20,
      failed: 4,
      timeouts: 1,
      delays: Delays { median: 10ms, at_percentile: 90ms, longest: 2s },
    }
    and last == StepSummary { requests: 0, failed: 0, timeouts: 0, delays: none }
}
