// Conducts a whole search: the levels, and what happens between them.
import ./level { Level, run_level }
import ./readiness { try_script }
import ./report
import ./visit { Shoppers }

pub type Stop = trial_failed(Text) | finished

pub fn conduct(shoppers: Shoppers) -> Stop {
  if try_script(shoppers) is :not_ready(reason) { return :trial_failed(reason) }

  level = run_level(shoppers, 1, shoppers.plan.visits_per_minute.start)
  Console.print(report.level_summary(shoppers.plan, 1, level))
  :finished
}
