// Keeps the account of one level while it runs, and then judges it.
import ./breaker { Breaker }
import ./plan { Plan }
import ./statistics { Sample, StepSummary, counts_of, first_to_suffer, summarize }
import ./timetable { Timetable }

// How the worker failed to generate a level in full.
pub type Shortfall =
  | late(Duration)  // A request left this long after it was due.
  | unsent(Text)    // The worker couldn't send a request, for this reason.
  | crowded         // A visit couldn't start, because too many others were still open.
  | unfinished      // The level was stopped before its measured visits had ended.

// A step is given by its position in the plan.
pub type Verdict = passed | missed(step: Size) | heavy_errors(step: Size) | not_generated(Shortfall)

pub type Tally {
  plan: Plan,
  timetable: Timetable,
  samples: List<Sample> = [],  // the measured visits' requests, as they ended
  // The slow or failed requests of any visit, as they ended, since the measuring time began. Pauses
  // bring the measured visits to later steps later, so those can't show which step slowed first.
  setbacks: List<Sample> = [],
  breakers: List<Breaker>,
  begun_visits: Size = 0,
  open_visits: Int = 0,
  measured_ended: Int = 0,
  fault: Shortfall? = none,
  tripped_step: Size? = none,
}
  claim @breakers.size == @plan.steps.size
  claim statistics.covers(@plan, @samples, @setbacks)

  // A shortfall or heavy errors are never forgotten, and no recorded request is dropped.
  claim every method {
    (old @fault is none or @fault == old @fault)
      and (old @tripped_step is none or @tripped_step == old @tripped_step)
      and (old @samples).is_prefix_of(@samples)
      and (old @setbacks).is_prefix_of(@setbacks)
  }

  claim every method { identical(@plan, old @plan) and @timetable == old @timetable }

pub fn Tally.new(take plan: Plan, timetable: Timetable) -> Tally {
  claim identical(result.plan, old plan) and result.timetable == timetable
  claim result.samples.is_empty() and result.begun_visits == 0 and result.measured_ended == 0
  claim result.setbacks.is_empty()

  Tally { breakers: List.filled(plan.steps.size, Breaker()), plan, timetable }
}

// Returns false if there's no room for the visit. It can't wait for any, since that would let a
// slow store move the timetable.
pub fn Tally.begin_visit(edit self) -> Bool {
  claim result == (old @open_visits < @plan.worker.max_open_visits)
  claim if not result or old @fault is not none { @fault is not none }

  if @open_visits >= @plan.worker.max_open_visits {
    @note_fault(:crowded)
    return false
  }

  @begun_visits += 1
  @open_visits += 1
  true
}

// Counts a visit that ended at this time into the level.
pub fn Tally.end_visit(edit self, visit: Size, now: Duration) {
  claim @measured_ended == old @measured_ended + if @timetable.is_measured(visit) { 1 } else { 0 }
  claim if @timetable.is_measured(visit) and @timetable.offset(@begun_visits) is some(next_due) {
    now - next_due <= @plan.worker.max_lag_ms or @fault is not none
  }

  @open_visits -= 1
  if not @timetable.is_measured(visit) { return }
  @measured_ended += 1

  // This may end the level, before the timetable's task has had its turn to notice that it's late.
  next_due = @timetable.offset(@begun_visits) else return
  if now - next_due > @plan.worker.max_lag_ms { @note_fault(:late(now - next_due)) }
}

// Notes how long after its due time the worker got to a request.
pub fn Tally.note_lag(edit self, lag: Duration) {
  claim if lag > @plan.worker.max_lag_ms or old @fault is not none { @fault is not none }

  if lag > @plan.worker.max_lag_ms { @note_fault(:late(lag)) }
}

pub fn Tally.note_fault(edit self, take fault: Shortfall) {
  claim @fault is not none

  if @fault is none { @fault = fault }
}

// Records a request of this visit, which ended at this time into the level.
pub fn Tally.record(edit self, visit: Size, sample: Sample, now: Duration) {
  // Whatever its outcome, a request is in the statistics just when its visit is measured.
  claim @samples
    == if @timetable.is_measured(visit) { old @samples + [sample] } else { old @samples }

  // From the start of the measuring time, it's a setback if it's slow or failed, whatever its
  // visit.
  claim @setbacks
    == if (@timetable.is_measured(visit) or now >= @timetable.warm_up)
        and (sample.delay > @plan.steps[sample.step].target_ms or sample.outcome is not :ok) {
          old @setbacks + [sample]
        } else {
          old @setbacks
        }

  // Measured or not, it counts toward heavy errors, and only those of its own step.
  spec stretch = (old @breakers)[sample.step].stretch
    + [breaker.Ended { at: now, is_failure: sample.outcome is :error | :timeout }]
  claim if old @tripped_step is none {
    @tripped_step
      == if breaker.has_heavy_errors(stretch, @plan.heavy_errors) { sample.step } else { none }
  }

  claim @breakers[sample.step].stretch
    == if breaker.is_full(stretch, @plan.heavy_errors) { [] } else { stretch }
  claim every step, other in @breakers {
    step == sample.step or other.stretch == (old @breakers)[step].stretch
  }

  is_measured = @timetable.is_measured(visit)
  if is_measured { @samples.push(sample) }

  went_badly = sample.is_slow(@plan.steps[sample.step].target_ms) or sample.is_failure()
  if went_badly and (is_measured or now >= @timetable.warm_up) { @setbacks.push(sample) }

  is_heavy = @breakers[sample.step].add(@plan.heavy_errors, now, sample.is_failure())
  if is_heavy and @tripped_step is none { @tripped_step = sample.step }
}

// A level ends early if the worker has fallen short, or if errors are heavy.
pub fn Tally.is_over(self) -> Bool {
  claim if @fault is not none or @tripped_step is not none { result }
  claim if @fault is none and @tripped_step is none {
    result == (@measured_ended == @timetable.measured_visits)
  }

  @fault is not none or @tripped_step is not none or @measured_ended == @timetable.measured_visits
}

pub fn Tally.verdict(self) -> Verdict {
  // A level passes just when it was generated in full, and every step met its targets.
  claim (result is :passed)
    == (@fault is none
      and @measured_ended == @timetable.measured_visits
      and @tripped_step is none
      and every step in 0..@plan.steps.size {
        not statistics.misses_targets(@plan, @samples, step)
      })

  claim (result is :heavy_errors(_)) == (@tripped_step is not none)
  claim if result is :heavy_errors(step) { @tripped_step == step }

  // A step is blamed for missing its targets only in a level that was generated in full.
  claim if result is :missed(step) {
    @fault is none
      and @measured_ended == @timetable.measured_visits
      and statistics.suffered_first(@plan, @samples, @setbacks, step)
  }

  claim if result is :not_generated(_) {
    @fault is not none or @measured_ended != @timetable.measured_visits
  }

  if @tripped_step is some(step) { return :heavy_errors(step) }

  // The samples are then partial, and may hold the worker's own delay, so no step is blamed.
  if @fault is some(fault) { return :not_generated(fault) }
  if not @is_over() { return :not_generated(:unfinished) }

  for step in 0..@plan.steps.size {
    if not @meets_targets(step) {
      first = first_to_suffer(@plan, @samples, @setbacks)
      return :missed(first else panic("a step that missed has suffered"))
    }
  }

  :passed
}

fn Tally.meets_targets(self, step: Int) -> Bool {
  claim result == not statistics.misses_targets(@plan, @samples, step)

  counts_of(@samples, step, @plan.steps[step].target_ms).meet(@plan.targets)
}

pub fn Tally.summary(self) -> List<StepSummary> { summarize(@plan, @samples) }
