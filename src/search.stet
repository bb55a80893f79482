// Chooses the rate of each level from how the earlier ones went.
import json { Json }

// Visits a minute. The most is one for each microsecond, which is the clock's finest step.
pub type Rate = Int where 1 <= it <= 60_000_000

type Growth = Int where 1 <= it <= 1000
type Precision = Int where 0 <= it <= 100
type LevelCount = Int where it >= 1

pub data Bounds {
  min: Rate = 1,
  start: Rate,
  max: Rate,
  growth_percent: Growth = 50,
  precision_percent: Precision = 5,
  max_levels: LevelCount = 12,
} where min <= start <= max, "start must be between min and max"

pub Bounds is Json

pub data Attempt { rate: Rate, passed: Bool }

pub type Finish = narrowed | passed_at_max | failed_at_min | out_of_levels
pub type Move = run(Rate) | finish(Finish)

pub fn best_rate(attempts: [Attempt]) -> Rate? {
  claim if result is some(best) { attempts.has(Attempt { rate: best, passed: true }) }
  claim every attempt in attempts {
    if attempt.passed { result is some(best) and attempt.rate <= best }
  }

  var best: Rate? = none
  for attempt in attempts {
    if attempt.passed { best = max(attempt.rate, best else attempt.rate) }
  }

  best
}

pub fn lowest_failed_rate(attempts: [Attempt]) -> Rate? {
  claim if result is some(lowest) { attempts.has(Attempt { rate: lowest, passed: false }) }
  claim every attempt in attempts {
    if not attempt.passed { result is some(lowest) and lowest <= attempt.rate }
  }

  var lowest: Rate? = none
  for attempt in attempts {
    if not attempt.passed { lowest = min(attempt.rate, lowest else attempt.rate) }
  }

  lowest
}

// Raises the rate until a level fails, or halves it until one passes, and then bisects the gap.
pub fn next_move(bounds: Bounds, attempts: [Attempt]) -> Move {
  require attempts.all(attempt => bounds.min <= attempt.rate <= bounds.max)

  // The store never gets more than the plan allows.
  claim if result is :run(rate) {
    bounds.min <= rate <= bounds.max and attempts.size < bounds.max_levels
  }

  // Each level is above all that passed and below all that failed.
  claim if result is :run(rate) {
    every attempt in attempts {
      if attempt.passed { attempt.rate < rate } else { rate < attempt.rate }
    }
  }

  // The search doesn't end before it has the reason that it gives.
  claim if result is :finish(reason) { is_justified(reason, bounds, attempts) }

  rate = match (best_rate(attempts), lowest_failed_rate(attempts)) {
    (none, none) => bounds.start
    (some(best), none) => {
      if best == bounds.max { return :finish(:passed_at_max) }
      min(best + (best * bounds.growth_percent).ceil_div(100), bounds.max)
    }
    (none, some(failed)) => {
      if failed == bounds.min { return :finish(:failed_at_min) }
      max(failed / 2, bounds.min)
    }
    (some(best), some(failed)) => {
      gap = failed - best
      if gap <= 1 or gap * 100 <= best * bounds.precision_percent { return :finish(:narrowed) }
      best + gap / 2
    }
  }

  if attempts.size < bounds.max_levels { :run(rate) } else { :finish(:out_of_levels) }
}

spec fn is_justified(reason: Finish, bounds: Bounds, attempts: [Attempt]) -> Bool {
  match reason {
    :passed_at_max => attempts.has(Attempt { rate: bounds.max, passed: true })
    :failed_at_min => attempts.has(Attempt { rate: bounds.min, passed: false })
    :out_of_levels => attempts.size >= bounds.max_levels
    :narrowed => best_rate(attempts) is some(best)
      and lowest_failed_rate(attempts) is some(failed)
      and (failed <= best + 1 or failed * 100 <= best * (100 + bounds.precision_percent))
  }
}
