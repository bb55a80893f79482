// Compares the requests that a level measured with the plan's targets.
import ./plan { Percent, Plan, Targets }

pub type Outcome = ok | error | timeout

// One request. `step` is a position in the plan's steps, and `delay` runs from when it was due.
pub data Sample { step: Size, delay: Duration, outcome: Outcome }

pub fn Sample.is_slow(self, target: Duration) -> Bool {
  claim result != (@delay <= target and @outcome is :ok | :error)

  @delay > target or @outcome is :timeout
}

pub fn Sample.is_failure(self) -> Bool { @outcome is not :ok }

pub data Counts { requests: Int = 0, slow: Int = 0, failed: Int = 0 }

fn Counts.add(edit self, sample: Sample, target: Duration) {
  @requests += 1
  if sample.is_slow(target) { @slow += 1 }
  if sample.is_failure() { @failed += 1 }
}

pub fn counts_of(samples: [Sample], step: Int, target: Duration) -> Counts {
  // Every request counts, and a timeout counts as both slow and failed.
  claim result.requests == samples.count(sample => sample.step == step)
  claim result.slow == samples.count(sample => {
    sample.step == step and (sample.delay > target or sample.outcome is :timeout)
  })

  claim result.failed == samples.count(sample => sample.step == step and sample.outcome is not :ok)

  Counts {
    requests: samples.count(sample => sample.step == step),
    slow: samples.count(sample => sample.step == step and sample.is_slow(target)),
    failed: samples.count(sample => sample.step == step and sample.is_failure()),
  }
}

// A Percent's units are hundredths.
const all_units = 10_000

pub fn Counts.meet(self, targets: Targets) -> Bool {
  claim result
    == ((@requests - @slow) * 10_000 >= @requests * targets.percentile.units
      and @failed * 10_000 <= @requests * targets.max_error_percent.units)

  @slow * all_units <= @requests * (all_units - targets.percentile.units)
    and @failed * all_units <= @requests * targets.max_error_percent.units
}

// Whether `seen` has more of this step's slow or failed requests than its measured ones allow it.
spec fn is_over_allowance(plan: Plan, measured: [Sample], seen: [Sample], step: Int) -> Bool {
  require 0 <= step < plan.steps.size

  requests = measured.count(sample => sample.step == step)
  slow_count(seen, step, plan.steps[step].target_ms) * 10_000
      > requests * (10_000 - plan.targets.percentile.units)
    or failed_count(seen, step) * 10_000 > requests * plan.targets.max_error_percent.units
}

spec fn slow_count(samples: [Sample], step: Int, target: Duration) -> Int {
  samples.count(
    sample => sample.step == step and (sample.delay > target or sample.outcome is :timeout)
  )
}

spec fn failed_count(samples: [Sample], step: Int) -> Int {
  samples.count(sample => sample.step == step and sample.outcome is not :ok)
}

pub spec fn misses_targets(plan: Plan, measured: [Sample], step: Int) -> Bool {
  0 <= step < plan.steps.size and is_over_allowance(plan, measured, measured, step)
}

// Whether `setbacks` has at least as many of each step's slow and failed requests as were measured.
pub spec fn covers(plan: Plan, measured: [Sample], setbacks: [Sample]) -> Bool {
  every step in 0..plan.steps.size {
    target = plan.steps[step].target_ms
    slow_count(measured, step, target) <= slow_count(setbacks, step, target)
      and failed_count(measured, step) <= failed_count(setbacks, step)
  }
}

// Whether the step missed its targets, and the first `ended` setbacks put it over its allowance.
spec fn has_suffered(
  plan: Plan,
  measured: [Sample],
  setbacks: [Sample],
  step: Int,
  ended: Int,
) -> Bool {
  require 0 <= ended <= setbacks.size

  misses_targets(plan, measured, step)
    and is_over_allowance(plan, measured, setbacks[..ended], step)
}

// The step missed its targets, and no other had suffered at a time when it hadn't.
pub spec fn suffered_first(plan: Plan, measured: [Sample], setbacks: [Sample], step: Int) -> Bool {
  misses_targets(plan, measured, step) and every ended in 0..=setbacks.size {
    has_suffered(plan, measured, setbacks, step, ended) or every other in 0..plan.steps.size {
      not has_suffered(plan, measured, setbacks, other, ended)
    }
  }
}

proof fn suffering_lasts(
  plan: Plan,
  measured: [Sample],
  setbacks: [Sample],
  step: Int,
  earlier: Int,
  later: Int,
) {
  about has_suffered(plan, measured, setbacks, step, earlier),
    has_suffered(plan, measured, setbacks, step, later)

  require 0 <= earlier <= later <= setbacks.size

  claim if has_suffered(plan, measured, setbacks, step, earlier) {
    has_suffered(plan, measured, setbacks, step, later)
  }
}

// Of the steps whose measured requests miss their targets, returns the one that first had more
// setbacks than those allow it. Setbacks are slow or failed requests, in the order that they ended.
pub fn first_to_suffer(plan: Plan, measured: [Sample], setbacks: [Sample]) -> Size? {
  proved require covers(plan, measured, setbacks)

  claim if result is some(step) {
    suffered_first(plan, measured, setbacks, step)
  } else {
    every step in 0..plan.steps.size { not misses_targets(plan, measured, step) }
  }

  totals =
    List.filled_by(plan.steps.size, step => counts_of(measured, step, plan.steps[step].target_ms))
  var so_far = List.filled(plan.steps.size, Counts {})
  for ended, sample in setbacks {
    invariant so_far.size == plan.steps.size
    invariant every step in 0..plan.steps.size {
      so_far[step].slow == slow_count(setbacks[..ended], step, plan.steps[step].target_ms)
        and so_far[step].failed == failed_count(setbacks[..ended], step)
    }

    invariant every step in 0..plan.steps.size {
      not has_suffered(plan, measured, setbacks, step, ended)
    }

    edit counts = so_far[sample.step]
    counts.add(sample, plan.steps[sample.step].target_ms)
    total = totals[sample.step]
    is_over = not Counts { ..counts, requests: total.requests }.meet(plan.targets)
    if is_over and not total.meet(plan.targets) { return sample.step }
  }

  none
}

// Returns the least delay that this share of the delays are within. They have to be sorted.
pub fn percentile(delays: [Duration], share: Percent) -> Duration {
  require not delays.is_empty() and share > 0

  delays[(delays.size * share.units).ceil_div(all_units) - 1]
}

pub data Delays { median: Duration, at_percentile: Duration, longest: Duration }

// `delays` is none if the step had no requests.
pub data StepSummary { requests: Int, failed: Int, timeouts: Int, delays: Delays? }

pub fn summarize(plan: Plan, samples: [Sample]) -> List<StepSummary> {
  List.filled_by(plan.steps.size, step => {
    own = samples.filter(sample => sample.step == step)
    delays = own.map(sample => sample.delay).sorted()
    StepSummary {
      requests: own.size,
      failed: own.count(sample => sample.is_failure()),
      timeouts: own.count(sample => sample.outcome is :timeout),
      delays: delays.last().map(longest => Delays {
        median: percentile(delays, 50),
        at_percentile: percentile(delays, plan.targets.percentile),
        longest,
      }),
    }
  })
}
