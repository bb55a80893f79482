// Single visits that check whether the store is ready for a level.
import tasks
import ./journal/journal { Orders }
import ./pool { Lender }
import ./statistics { Sample }
import ./transcript { Exchange, Transcript }
import ./visit { Ending, Event, Shoppers }

const trial_visits = 3
const pause_between_probes = 1s

pub type Readiness<Reason> = ready | not_ready(Reason) | interrupted

// Why the trial's last visit failed, and the request that it failed on, if that can be shown.
pub data TrialFailure { reason: Text, exchange: Exchange? }

// Checks that the script works at all, before it's run thousands of times. It gets a few tries, as
// a store may fail now and then and still meet its targets.
pub fn try_script(shoppers: Shoppers) -> Readiness<TrialFailure> {
  claim (result is :ready) == (last Shoppers.visit returned :completed)
  claim Shoppers.visit.calls.size <= 3
  claim never uses network except [Shoppers.visit]

  // What's shown is the step at which the last visit failed, and the result that it failed on.
  claim if result is :not_ready(_) {
    last Shoppers.visit returned ending
      and last visit.classify(step, sent, _) returned kind
      and last Transcript.note(_, noted_step, noted_sent, _) returned _
      and identical(noted_step, step)
      and identical(noted_sent, sent)
      and if ending is :failed(position, reason) {
        identical(step, shoppers.plan.steps[position]) and kind is :failed(_, why) and why == reason
      } else {
        kind is :unsent(_)
      }
  }

  claim if result is :not_ready(failure) {
    last Transcript.latest_exchange returned latest and failure.exchange == latest
  }

  var attempt = 0, transcript = Transcript(shoppers.accounts)
  loop {
    invariant Shoppers.visit.calls.size == attempt < trial_visits

    ending = visit_alone(shoppers, "trial-{attempt}", event => {
      if event is :exchanged(step, sent, session) { transcript.note(step, sent, session) }
    })

    attempt += 1
    match readiness_after(shoppers, ending) {
      :ready => return :ready
      :not_ready(_) if attempt < trial_visits => {}
      :not_ready(reason) => {
        exchange = transcript.latest_exchange(shoppers.accounts)
        return :not_ready(TrialFailure { reason, exchange })
      }
      :interrupted => return :interrupted
    }
  }
}

// Waits for the store to recover from this level. It probes with whole visits, since a health page
// can be quick while checkouts are still queued.
pub fn await_recovery(shoppers: Shoppers, level: Int) -> Readiness<Text> {
  // The store has recovered only if enough visits came after the last unhealthy one.
  claim if result is :ready {
    last_probes_were_healthy(shoppers.plan.recovery.healthy_visits)
  }

  rule = shoppers.plan.recovery
  if tasks.sleep(rule.rest_s) is not :woke { return :interrupted }

  deadline = Clock.monotonic() + rule.max_wait_s
  var probes = 0, healthy_in_a_row = 0
  loop {
    invariant last_probes_were_healthy(healthy_in_a_row)

    match probe(shoppers, "probe-{level}-{probes}") {
      :ready => healthy_in_a_row += 1
      :not_ready(reason) if Clock.monotonic() >= deadline => return :not_ready(reason)
      :not_ready(reason) if Orders.failure() is not none => return :not_ready(reason)
      :not_ready(_) => healthy_in_a_row = 0
      :interrupted => return :interrupted
    }

    if healthy_in_a_row == rule.healthy_visits { return :ready }
    if tasks.sleep(pause_between_probes) is not :woke { return :interrupted }
    probes += 1
  }
}

spec fn last_probes_were_healthy(count: Int) -> Bool {
  probe.calls.size >= count
    and after probe returned health { health is :ready or probe.calls.size >= count }
}

fn probe(shoppers: Shoppers, name: Str) -> Readiness<Text> {
  // A visit is healthy only if it's complete, with each step within its own target.
  claim if result is :ready {
    last Shoppers.visit returned :completed
      and Sample.is_slow.calls.size == shoppers.plan.steps.size
      and Sample.is_slow never returned true
  }

  claim before Sample.is_slow(sample, target) {
    sample.step == Sample.is_slow.calls.size
      and target == shoppers.plan.steps.get(sample.step)?.target_ms
  }

  var slow_step: Size? = none
  ending = visit_alone(shoppers, name, event => {
    if event is :ended(sample) and sample.is_slow(shoppers.plan.steps[sample.step].target_ms) {
      slow_step = slow_step else sample.step
    }
  })

  if ending is :completed and slow_step is some(step) {
    return :not_ready("step {shoppers.plan.steps[step].name}: slower than its target")
  }

  readiness_after(shoppers, ending)
}

// No other visit is open, so every account is free.
fn visit_alone(shoppers: Shoppers, name: Str, observe: fn(Event)) -> Ending {
  claim before Shoppers.visit(_, _, used, _, _) {
    last Lender.lend returned lent and lent == used and Lender.take_back never called
  } except [observe]

  claim after Shoppers.visit(_, _, used, _, _) returned _ { Lender.take_back(used) called } except [
    observe,
  ]

  account = Lender.lend()
  ending = shoppers.visit(name, account, Clock.monotonic(), observe)
  Lender.take_back(account)
  ending
}

fn readiness_after(shoppers: Shoppers, ending: Ending) -> Readiness<Text> {
  match ending {
    :completed => :ready
    :failed(step, reason) => :not_ready("step {shoppers.plan.steps[step].name}: {reason}")
    :unsent(unsent) => :not_ready(unsent.reason)
    :interrupted => :interrupted
  }
}
