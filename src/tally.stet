// Keeps the account of one level while it runs, and then judges it.
import ./breaker { Breaker }
import ./plan { Plan }
import ./statistics { Sample, StepSummary, counts_of, first_to_suffer, summarize }
import ./timetable { Timetable }
import ./visit { Unsent }
import ./workload { Workload }

// The open requests that are past their steps' targets, and the step that has the most of them.
pub data Overdue { requests: Int, most_at: Size }

// How the worker failed to generate a level in full.
pub type Shortfall =
  | late(Duration)             // A request left this long after it was due.
  | unsent(Text)               // The worker couldn't send a request, for this reason.
  | exhausted(Text, Overdue?)  // The same, for lack of a file descriptor, a port or memory.
  | crowded(Overdue?)          // A visit couldn't start, because too many others were still open.
  | no_account(Overdue?)       // The same, because the others had all the accounts.
  | too_busy                   // A request was slow while the worker had no time to spare.
  | unfinished                 // The level was stopped before its measured visits had ended.

// What was overdue as the worker ran out of room, which a store that hangs can make it do.
pub fn Shortfall.overdue(self) -> Overdue? {
  match self {
    :exhausted(_, overdue) | :crowded(overdue) | :no_account(overdue) => overdue
    :late(_) | :unsent(_) | :too_busy | :unfinished => none
  }
}

// `due` is a time into the level.
data OpenRequest { step: Size, due: Duration }

// A step is given by its position in the plan.
pub type Verdict = passed | missed(step: Size) | heavy_errors(step: Size) | not_generated(Shortfall)

pub type Tally {
  plan: Plan,
  timetable: Timetable,
  samples: List<Sample> = [],  // the measured visits' requests, as they ended
  // The slow or failed requests of any visit, as they ended, since the measuring time began. Pauses
  // bring the measured visits to later steps later, so those can't show which step slowed first.
  setbacks: List<Sample> = [],
  breakers: List<Breaker>,
  workload: Workload = Workload(),
  begun_visits: Size = 0,
  open_visits: Int = 0,
  open_requests: Map<Size, OpenRequest> = Map(),  // by visit
  measured_ended: Int = 0,
  shortfall: Shortfall? = none,
  tripped_step: Size? = none,
}
  claim @breakers.size == @plan.steps.size
  claim statistics.covers(@plan, @samples, @setbacks)

  // A shortfall or heavy errors are never forgotten, and no recorded request is dropped.
  claim every method {
    (old @shortfall is none or @shortfall == old @shortfall)
      and (old @tripped_step is none or @tripped_step == old @tripped_step)
      and (old @samples).is_prefix_of(@samples)
      and (old @setbacks).is_prefix_of(@setbacks)
  }

  claim every method { identical(@plan, old @plan) and @timetable == old @timetable }

pub fn Tally.new(take plan: Plan, timetable: Timetable) -> Tally {
  claim identical(result.plan, old plan) and result.timetable == timetable
  claim result.samples.is_empty() and result.begun_visits == 0 and result.measured_ended == 0
  claim result.setbacks.is_empty() and result.open_requests.is_empty()

  Tally { breakers: List.filled(plan.steps.size, Breaker()), plan, timetable }
}

// Returns false if there's no room or no account for the visit. It can't wait for either, since
// that would let a slow store move the timetable.
pub fn Tally.begin_visit(edit self, now: Duration, has_account: Bool) -> Bool {
  claim result == (old @open_visits < @plan.worker.max_open_visits and has_account)
  claim if not result or old @shortfall is not none { @shortfall is not none }
  claim if not result and old @shortfall is none {
    if old @open_visits >= @plan.worker.max_open_visits {
      @shortfall is some(:crowded(found)) and @has_overdue(found, now)
    } else {
      @shortfall is some(:no_account(found)) and @has_overdue(found, now)
    }
  }

  if @open_visits >= @plan.worker.max_open_visits {
    @note_shortfall(:crowded(@overdue(now)))
    return false
  }

  if not has_account {
    @note_shortfall(:no_account(@overdue(now)))
    return false
  }

  @begun_visits += 1
  @open_visits += 1
  true
}

// Counts a visit that ended at this time into the level.
pub fn Tally.end_visit(edit self, visit: Size, now: Duration) {
  claim @measured_ended == old @measured_ended + if @timetable.is_measured(visit) { 1 } else { 0 }
  claim if @timetable.is_measured(visit) and @timetable.offset(@begun_visits) is some(next_due) {
    now - next_due <= @plan.worker.max_lag_ms or @shortfall is not none
  }

  @open_visits -= 1
  if not @timetable.is_measured(visit) { return }
  @measured_ended += 1
  @check_next_visit(now)
}

// A level may be about to end, before the timetable's task has had its turn to notice that it's
// late.
fn Tally.check_next_visit(edit self, now: Duration) {
  next_due = @timetable.offset(@begun_visits) else return
  if now - next_due > @plan.worker.max_lag_ms { @note_shortfall(:late(now - next_due)) }
}

// Notes how long after its due time the worker got to a request.
pub fn Tally.note_lag(edit self, lag: Duration) {
  claim if lag > @plan.worker.max_lag_ms or old @shortfall is not none { @shortfall is not none }

  if lag > @plan.worker.max_lag_ms { @note_shortfall(:late(lag)) }
}

fn Tally.note_shortfall(edit self, take shortfall: Shortfall) {
  claim @shortfall is not none

  if @shortfall is none { @shortfall = shortfall }
}

// Notes that a visit is sending a request, which was due at this time into the level.
pub fn Tally.begin_request(edit self, visit: Size, step: Size, due: Duration) {
  claim @open_requests.get(visit) == OpenRequest { step, due }

  @open_requests[visit] = OpenRequest { step, due }
}

// Notes that a visit's request couldn't be sent, at this time into the level.
pub fn Tally.note_unsent(edit self, visit: Size, unsent: Unsent, now: Duration) {
  claim @shortfall is not none and not @open_requests.has(visit)
  claim if old @shortfall is none {
    if unsent.is_exhausted {
      @shortfall is some(:exhausted(_, found)) and @has_overdue(found, now)
    } else {
      @shortfall is some(:unsent(_))
    }
  }

  _ = @open_requests.swap_remove(visit)

  // Thousands may fail at once, and only the first needs the open requests counted.
  if @shortfall is not none { return }
  if not unsent.is_exhausted { return @note_shortfall(:unsent(unsent.reason)) }
  @note_shortfall(:exhausted(unsent.reason, @overdue(now)))
}

fn Tally.overdue(self, now: Duration) -> Overdue? {
  claim @has_overdue(result, now)

  open = @open_requests.values()
  counts = List.filled_by(@plan.steps.size, step => {
    target = @plan.steps[step].target_ms
    open.count(request => request.step == step and now - request.due > target)
  })

  most_at = try counts.find_max_by(count => count)
  if counts[most_at] > 0 { Overdue { requests: counts.sum(), most_at } } else { none }
}

// Whether `found` counts every overdue request, and names the earliest step that has the most.
spec fn Tally.has_overdue(self, found: Overdue?, now: Duration) -> Bool {
  counts = range_list(0, @plan.steps.size).map(step => @open_requests.values().count(request => {
    request.step == step and now - request.due > @plan.steps[step].target_ms
  }))

  match found {
    none => counts.sum() == 0
    some(overdue) => overdue.requests == counts.sum()
      and overdue.requests > 0
      and overdue.most_at < counts.size
      and every step, count in counts {
        count < counts[overdue.most_at]
          or count == counts[overdue.most_at] and overdue.most_at <= step
      }
  }
}

// Notes how long the worker has been idle in all, at this time into the level.
pub fn Tally.note_idle_time(edit self, idle: Duration, now: Duration) { @workload.add(now, idle) }

// Records a request of this visit, which ended at this time into the level.
pub fn Tally.record(edit self, visit: Size, sample: Sample, now: Duration) {
  claim not @open_requests.has(visit)

  // Whatever its outcome, a request is in the statistics just when its visit is measured.
  claim @samples
    == if @timetable.is_measured(visit) { old @samples + [sample] } else { old @samples }

  // From the start of the measuring time, it's a setback if it's slow or failed, whatever its
  // visit.
  claim @setbacks
    == if (@timetable.is_measured(visit) or now >= @timetable.warm_up)
        and (sample.delay > @plan.steps[sample.step].target_ms or sample.outcome is not :ok) {
          old @setbacks + [sample]
        } else {
          old @setbacks
        }

  // A slow request spoils the level if the worker is too busy, and nothing else here does.
  claim (@shortfall is not none)
    == (old @shortfall is not none
      or @workload.is_too_busy()
        and (sample.delay > @plan.steps[sample.step].target_ms or sample.outcome is :timeout))

  // Measured or not, it counts toward heavy errors, and only those of its own step.
  spec stretch = (old @breakers)[sample.step].stretch
    + [breaker.Ended { at: now, is_failure: sample.outcome is :error | :timeout }]
  claim if old @tripped_step is none {
    @tripped_step
      == if breaker.has_heavy_errors(stretch, @plan.heavy_errors) { sample.step } else { none }
  }

  claim @breakers[sample.step].stretch
    == if breaker.is_full(stretch, @plan.heavy_errors) { [] } else { stretch }
  claim every step, other in @breakers {
    step == sample.step or other.stretch == (old @breakers)[step].stretch
  }

  _ = @open_requests.swap_remove(visit)
  @keep_sample(visit, sample, now)
  @watch_for_heavy_errors(sample, now)
  @watch_for_busy_worker(sample, now)
}

// A measured request that went badly has to be in both lists, so they change together.
fn Tally.keep_sample(edit self, visit: Size, sample: Sample, now: Duration) {
  is_measured = @timetable.is_measured(visit)
  went_badly = @is_slow(sample) or sample.is_failure()
  if is_measured { @samples.push(sample) }
  if went_badly and (is_measured or now >= @timetable.warm_up) { @setbacks.push(sample) }
}

fn Tally.watch_for_heavy_errors(edit self, sample: Sample, now: Duration) {
  is_heavy = @breakers[sample.step].add(@plan.heavy_errors, now, sample.is_failure())
  if is_heavy and @tripped_step is none { @tripped_step = sample.step }
}

fn Tally.watch_for_busy_worker(edit self, sample: Sample, now: Duration) {
  if not (@is_slow(sample) and @workload.is_too_busy()) { return }

  // Only the first shortfall is kept. So this comes first, and a worker that's also late is said to
  // have fallen behind.
  @check_next_visit(now)
  @note_shortfall(:too_busy)
}

fn Tally.is_slow(self, sample: Sample) -> Bool {
  sample.is_slow(@plan.steps[sample.step].target_ms)
}

// A level ends early if the worker has fallen short, or if errors are heavy.
pub fn Tally.is_over(self) -> Bool {
  claim if @shortfall is not none or @tripped_step is not none { result }
  claim if @shortfall is none and @tripped_step is none {
    result == (@measured_ended == @timetable.measured_visits)
  }

  @shortfall is not none
    or @tripped_step is not none
    or @measured_ended == @timetable.measured_visits
}

pub fn Tally.verdict(self) -> Verdict {
  // A level passes just when it was generated in full, and every step met its targets.
  claim (result is :passed)
    == (@shortfall is none
      and @measured_ended == @timetable.measured_visits
      and @tripped_step is none
      and every step in 0..@plan.steps.size {
        not statistics.misses_targets(@plan, @samples, step)
      })

  claim (result is :heavy_errors(_)) == (@tripped_step is not none)
  claim if result is :heavy_errors(step) { @tripped_step == step }

  // A step is blamed for missing its targets only in a level that was generated in full.
  claim if result is :missed(step) {
    @shortfall is none
      and @measured_ended == @timetable.measured_visits
      and statistics.suffered_first(@plan, @samples, @setbacks, step)
  }

  claim if result is :not_generated(_) {
    @shortfall is not none or @measured_ended != @timetable.measured_visits
  }

  if @tripped_step is some(step) { return :heavy_errors(step) }

  // The samples are then partial, and may hold the worker's own delay, so no step is blamed.
  if @shortfall is some(shortfall) { return :not_generated(shortfall) }
  if not @is_over() { return :not_generated(:unfinished) }

  for step in 0..@plan.steps.size {
    if not @meets_targets(step) {
      first = first_to_suffer(@plan, @samples, @setbacks)
      return :missed(first else panic("a step that missed has suffered"))
    }
  }

  :passed
}

fn Tally.meets_targets(self, step: Int) -> Bool {
  claim result == not statistics.misses_targets(@plan, @samples, step)

  counts_of(@samples, step, @plan.steps[step].target_ms).meet(@plan.targets)
}

pub fn Tally.summary(self) -> List<StepSummary> { summarize(@plan, @samples) }
