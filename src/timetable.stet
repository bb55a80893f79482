// Says when each visit of a level is due. It depends on the plan and the rate alone, so nothing
// that the store does can thin out the load.
import ./plan { Plan }
import ./search { Rate }

const micros_per_minute = 60_000_000

// Visits are numbered from 0. Those of the warm-up come first, and then the measured ones. More
// follow, to keep the load up for as long as a measured one may still be under way.
pub data Timetable {
  rate: Rate,
  warm_up: Duration,  // The measuring time starts after this.
  warm_up_visits: Int,
  measured_visits: Int,
  end: Duration,
}

pub fn Timetable.new(plan: Plan, rate: Rate) -> Timetable {
  claim result.rate == rate

  // The warm-up and the measuring each have enough visits to last their time.
  claim result.warm_up_visits * 60_000_000 >= plan.level.warm_up_s.micros() * rate
  claim result.measured_visits == (plan.level.measure_s.micros() * rate).ceil_div(60_000_000)

  // The measured visits begin with the first that's due in the measuring time.
  claim result.warm_up >= plan.level.warm_up_s
  claim result.warm_up_visits == (result.warm_up.micros() * rate).ceil_div(60_000_000)

  // No level could pass on no visits, or end before a measured one was due.
  claim result.measured_visits >= 1
  claim every visit: Size {
    if result.is_measured(visit) { result.offset(visit) is not none }
  }

  var pauses = 0s, longest_visit = 0s
  for step in plan.steps {
    invariant longest_visit >= 0s

    pauses += step.pause_ms
    longest_visit += step.pause_ms + plan.worker.max_lag_ms + plan.timeout_ms
  }

  // The last step gets no load until the first shopper has sat through every pause.
  warm_up = max(plan.level.warm_up_s, pauses)
  warm_up_visits = visits_in(warm_up, rate)
  measured_visits = visits_in(plan.level.measure_s, rate)
  end = offset_of(warm_up_visits + measured_visits, rate) + longest_visit
  Timetable { rate, warm_up, warm_up_visits, measured_visits, end }
}

// How many visits are due before this much time has passed.
fn visits_in(period: Duration, rate: Rate) -> Int {
  (period.micros() * rate).ceil_div(micros_per_minute)
}

// Whole minutes are taken out first, so that the product can't overflow.
fn offset_of(visit: Int, rate: Rate) -> Duration {
  claim if visit >= 0 { result.micros() == min(visit * 60_000_000 / rate, 1 << 60) }

  1m * (visit / rate) + 1us * (visit % rate * micros_per_minute / rate)
}

// Returns the time from the level's start to this visit's, or none if the timetable ends before it.
pub fn Timetable.offset(self, visit: Size) -> Duration? {
  // Visit n is due after n / rate minutes, to the microsecond, so the timetable never drifts.
  spec due = min(visit * 60_000_000 / @rate, 1 << 60)  // A Duration stops at 36,000 years.
  claim if result is some(offset) { offset.micros() == due } else { due > @end.micros() }

  offset = offset_of(visit, @rate)
  if offset <= @end { offset } else { none }
}

pub fn Timetable.is_measured(self, visit: Size) -> Bool {
  claim result == (0 <= visit - @warm_up_visits < @measured_visits)

  @warm_up_visits <= visit < @warm_up_visits + @measured_visits
}
