// Single visits that check whether the store is ready for a level.
import ./visit { Ending, Shoppers }

const trial_visits = 3

pub type Readiness = ready | not_ready(Text) | interrupted

// Checks that the script works at all, before it's run thousands of times. It gets a few tries, as
// a store may fail now and then and still meet its targets.
pub fn try_script(shoppers: Shoppers) -> Readiness {
  var readiness = Readiness.interrupted
  for attempt in 0..trial_visits {
    readiness =
      readiness_after(shoppers, shoppers.visit("trial-{attempt}", Clock.monotonic(), _ => {}))
    if readiness is not :not_ready(_) { break }
  }

  readiness
}

fn readiness_after(shoppers: Shoppers, ending: Ending) -> Readiness {
  match ending {
    :completed => :ready
    :failed(step, reason) => :not_ready("step {shoppers.plan.steps[step].name}: {reason}")
    :unsent(reason) => :not_ready(reason)
    :interrupted => :interrupted
  }
}
