// Says when each visit of a level is due. It depends on the plan and the rate alone, so nothing
// that the store does can thin out the load.
import ./plan { Plan }
import ./search { Rate }

const micros_per_minute = 60_000_000

// Visits are numbered from 0. Those of the warm-up come first, and then the measured ones. More
// follow, to keep the load up for as long as a measured one may still be under way.
pub data Timetable { rate: Rate, warm_up_visits: Int, measured_visits: Int, end: Duration }

pub fn Timetable.new(plan: Plan, rate: Rate) -> Timetable {
  var pauses = 0s, longest_visit = 0s
  for step in plan.steps {
    pauses += step.pause_ms
    longest_visit += step.pause_ms + plan.worker.max_lag_ms + plan.timeout_ms
  }

  // The last step gets no load until the first shopper has sat through every pause.
  warm_up_visits = visits_in(max(plan.level.warm_up_s, pauses), rate)
  measured_visits = visits_in(plan.level.measure_s, rate)
  end = offset_of(warm_up_visits + measured_visits, rate) + longest_visit
  Timetable { rate, warm_up_visits, measured_visits, end }
}

// How many visits are due before this much time has passed.
fn visits_in(period: Duration, rate: Rate) -> Int {
  (period.micros() * rate).ceil_div(micros_per_minute)
}

// Whole minutes are taken out first, so that the product can't overflow.
fn offset_of(visit: Int, rate: Rate) -> Duration {
  1m * (visit / rate) + 1us * (visit % rate * micros_per_minute / rate)
}

// Returns the time from the level's start to this visit's, or none if the timetable ends before it.
pub fn Timetable.offset(self, visit: Size) -> Duration? {
  offset = offset_of(visit, @rate)
  if offset <= @end { offset } else { none }
}

pub fn Timetable.is_measured(self, visit: Size) -> Bool {
  @warm_up_visits <= visit < @warm_up_visits + @measured_visits
}
