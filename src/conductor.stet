// Conducts a whole search: the levels, and what happens between them.
import tasks
import ./cleanup { Canceler, Progress }
import ./journal/journal { Orders }
import ./level { Level, run_level }
import ./readiness { TrialFailure, await_recovery, try_script }
import ./report
import ./search { Attempt, Finish, Rate, best_rate, next_move }
import ./visit { Shoppers }

// Why a search ended.
pub type Stop =
  | finished(Finish)
  | trial_failed(TrialFailure)
  | cannot_cancel
  | no_recovery(Text)
  | heavy_errors
  | list_failed
  | interrupted

pub data Findings { levels: List<Level> = [], stop: Stop }

pub fn Findings.best_passing_rate(self) -> Rate? {
  claim if result is some(best) {
    any level in @levels { level.rate == best and level.verdict is :passed }
  }

  claim every level in @levels {
    if level.verdict is :passed { result is some(best) and level.rate <= best }
  }

  best_rate(attempts_of(@levels))
}

// Returns the lowest rate at which the store failed, and the step that was blamed there.
pub fn Findings.first_to_suffer(self) -> (Rate, Size)? {
  claim if result is some((rate, step)) {
    any level in @levels {
      level.rate == rate
        and (level.verdict == :missed(step) or level.verdict == :heavy_errors(step))
    }
  }

  claim every level in @levels {
    if level.verdict is :missed(_) | :heavy_errors(_) {
      result is some((rate, _)) and rate <= level.rate
    }
  }

  suffering = @levels.filter_map(level => match level.verdict {
    :missed(step) | :heavy_errors(step) => (level.rate, step)
    :passed | :not_generated(_) => none
  })

  suffering.min_by(((rate, _)) => rate)
}

fn attempts_of(levels: [Level]) -> List<Attempt> {
  levels.map(level => Attempt { rate: level.rate, passed: level.verdict is :passed })
}

pub fn conduct(shoppers: Shoppers, canceler: Canceler, edit progress: Progress) -> Findings {
  // The store gets no more than the plan allows.
  claim before run_level(_, _, rate) {
    shoppers.plan.visits_per_minute.min <= rate <= shoppers.plan.visits_per_minute.max
  }

  claim run_level.calls.size <= shoppers.plan.visits_per_minute.max_levels

  // Each level comes after a trial, or after a recovery from the level before it.
  claim before run_level(_, number, _) {
    number == run_level.calls.size + 1
      and if number == 1 {
        try_script returned :ready
      } else {
        last await_recovery(_, previous) returned :ready and previous == number - 1
      }
  }

  // A level's orders get a pass of canceling, and the list is saved, before the store's rest
  // begins.
  claim before await_recovery(_, _) {
    after run_level returned _ { Canceler.cancel_once returned _ }
      and after Canceler.cancel_once returned _ { journal.rewrite returned _ }
  }

  // No level follows heavy errors, unless the plan says so.
  claim before run_level(_, _, _) {
    shoppers.plan.heavy_errors.abort is :level
      or every run_level(_, _, _) returned earlier { earlier.verdict is not :heavy_errors(_) }
  }

  // The findings have just the levels that were run, apart from one that was cut short.
  claim every found in result.levels {
    any run_level returned ran { ran == found }
  }

  claim every run_level returned ran {
    result.levels.has(ran)
      or (result.stop is :interrupted and ran.verdict is :not_generated(:unfinished))
  }

  match try_script(shoppers) {
    :ready => {}
    :not_ready(failure) => return Findings { stop: :trial_failed(failure) }
    :interrupted => return Findings { stop: :interrupted }
  }

  // A cancel that doesn't work is found out on one order, and not on thousands. That order is new,
  // so a 4xx means that the cancel is wrong, and not that it's gone.
  Canceler { ..canceler, may_believe_4xx: false }.cancel_all(edit progress)
  if tasks.is_canceled() { return Findings { stop: :interrupted } }
  if not canceler.is_done() { return Findings { stop: :cannot_cancel } }

  var levels = List<Level>()
  loop {
    invariant run_level.calls.size == levels.size
    invariant every run_level returned ran { levels.has(ran) }
    invariant shoppers.plan.heavy_errors.abort is :level
      or every run_level returned ran { ran.verdict is not :heavy_errors(_) }

    rate = match next_move(shoppers.plan.visits_per_minute, attempts_of(levels)) {
      :run(next) => next
      :finish(reason) => return Findings { levels, stop: :finished(reason) }
    }

    if not levels.is_empty() {
      // Orders are canceled between levels, where that work can't disturb a measurement.
      canceler.cancel_once(edit progress)
      journal.save()

      match await_recovery(shoppers, levels.size) {
        :ready => {}
        // No probe can check out while the list can't be written, which isn't the store's fault.
        :not_ready(_) if Orders.failure() is not none => {
          return Findings { levels, stop: :list_failed }
        }
        :not_ready(reason) => return Findings { levels, stop: :no_recovery(reason) }
        :interrupted => return Findings { levels, stop: :interrupted }
      }
    }

    number = levels.size + 1
    level = run_level(shoppers, number, rate)
    Console.print(report.level_summary(shoppers.plan, number, level))
    stop = stop_after(shoppers, level)

    // A level that the user cut short says nothing about the store or the worker.
    if not (stop is some(:interrupted) and level.verdict is :not_generated(:unfinished)) {
      levels.push(level)
    }

    if stop is some(reason) { return Findings { levels, stop: reason } }
  }
}

fn stop_after(shoppers: Shoppers, level: Level) -> Stop? {
  if tasks.is_canceled() { return :interrupted }
  if Orders.failure() is not none { return :list_failed }
  if level.verdict is :heavy_errors(_) and shoppers.plan.heavy_errors.abort is :search {
    return :heavy_errors
  }

  none
}
