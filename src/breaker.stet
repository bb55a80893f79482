// Watches one step's requests for heavy errors. Each step has its own breaker, so that a dead
// checkout isn't hidden by the healthy steps before it.
import ./plan { HeavyErrors }

// It counts the requests that have ended in the current stretch, which began with the first of
// them.
pub type Breaker { since: Duration = 0s, requests: Int = 0, failed: Int = 0 }

pub fn Breaker.new() -> Breaker { Breaker {} }

// Counts a request that ended at this time into the level. Returns true if errors are heavy.
pub fn Breaker.add(edit self, rule: HeavyErrors, now: Duration, is_failure: Bool) -> Bool {
  if @requests == 0 { @since = now }
  @requests += 1
  if is_failure { @failed += 1 }
  if @requests < rule.min_requests or now - @since < rule.over_s { return false }

  is_heavy = @failed * 10_000 >= @requests * rule.percent.units
  self = Breaker {}
  is_heavy
}
