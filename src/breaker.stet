// Watches one step's requests for heavy errors. Each step has its own breaker, so that a dead
// checkout isn't hidden by the healthy steps before it.
import ./plan { HeavyErrors }

// It counts the requests that have ended in the current stretch, which began with the first of
// them.
pub type Breaker {
  since: Duration = 0s,
  requests: Int = 0,
  failed: Int = 0,
  pub readonly stretch: ProofOnly<List<Ended>> = proof_only([]),
}
  claim @requests == @stretch.size and @failed == @stretch.count(request => request.is_failure)
  claim if @stretch.first() is some(first) { @since == first.at }

pub data Ended { at: Duration, is_failure: Bool }

pub spec fn is_full(stretch: [Ended], rule: HeavyErrors) -> Bool {
  stretch.size >= rule.min_requests and stretch[stretch.size - 1].at - stretch[0].at >= rule.over_s
}

pub spec fn has_heavy_errors(stretch: [Ended], rule: HeavyErrors) -> Bool {
  is_full(stretch, rule)
    and stretch.count(request => request.is_failure) * 10_000 >= stretch.size * rule.percent.units
}

pub fn Breaker.new() -> Breaker {
  claim result.stretch.size == 0

  Breaker {}
}

// Counts a request that ended at this time into the level. Returns true if errors are heavy.
pub fn Breaker.add(edit self, rule: HeavyErrors, now: Duration, is_failure: Bool) -> Bool {
  spec stretch = old @stretch + [Ended { at: now, is_failure }]
  claim result == has_heavy_errors(stretch, rule)

  // A stretch ends as soon as it's full, so a long healthy start can't dilute later errors.
  claim @stretch == if is_full(stretch, rule) { [] } else { stretch }

  // Whatever the plan's percent, a dead step is noticed, and a flawless one isn't blamed.
  claim if is_full(stretch, rule) and stretch.all(request => request.is_failure) { result }
  claim if result { stretch.any(request => request.is_failure) }

  @stretch = proof_only(stretch)
  if @requests == 0 { @since = now }
  @requests += 1
  if is_failure { @failed += 1 }
  if @requests < rule.min_requests or now - @since < rule.over_s { return false }

  is_heavy = @failed * 10_000 >= @requests * rule.percent.units
  self = Breaker {}
  is_heavy
}
