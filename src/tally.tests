import ./support/samples { sample_plan }
import ./statistics { Outcome }

// Visits 0 to 3 are the warm-up, and 4 to 13 are measured.
fn new_tally(changes: Str = `{}`) -> Tally {
  plan = sample_plan(changes)
  Tally(plan, Timetable(plan, 120))
}

// Runs these visits one after another. Only their checkouts can be slow or fail.
fn Tally.shop(edit self, from: Size, to: Size, delay: Duration = 1ms, outcome: Outcome = :ok) {
  for visit in from..to {
    now = 500ms * visit
    expect @begin_visit(now, has_account: true)
    @record(visit, Sample { step: 0, delay: 1ms, outcome: :ok }, now)
    @record(visit, Sample { step: 1, delay: 1ms, outcome: :ok }, now)
    @record(visit, Sample { step: 2, delay, outcome }, now)
    @end_visit(visit, now)
  }
}

test "a slow warm-up doesn't count, and a level passes once its last measured visit has ended" {
  var tally = new_tally()
  tally.shop(0, 4, delay: 1s)
  tally.shop(4, 13)
  expect not tally.is_over() and tally.verdict() == :not_generated(:unfinished)

  tally.shop(13, 14)
  expect tally.is_over() and tally.verdict() == :passed
  expect tally.samples.size == 30
}

test "a timeout counts against the percentile, even where errors are allowed" {
  var tally = new_tally(`{"targets": {"max_error_percent": 20}}`)
  tally.shop(0, 13)
  tally.shop(13, 14, delay: 2s, outcome: :timeout)
  expect tally.verdict() == :missed(2)
}

test "each step is held to its own target" {
  (step, target): (Size, Duration) = each((0, 200ms), (1, 200ms), (2, 500ms))
  excess = each(0us, 1us)
  var tally = new_tally()
  tally.shop(0, 14)
  tally.record(13, Sample { step, delay: target + excess, outcome: :ok }, 7s)
  expect tally.verdict() == if excess == 0s { :passed } else { :missed(step) }
}

test "a warm-up visit's request shows which step suffered first, if it ends in the measuring time" {
  // The first measured visit is due at 2 s, which is after the measuring time has begun.
  (now, first): (Duration, Size) = each((1800ms - 1us, 0), (1800ms, 2))
  (delay, outcome): (Duration, Outcome) = each((1s, :ok), (1ms, :error))
  var tally = new_tally(`{"level": {"warm_up_s": 1.8, "measure_s": 5}}`)
  tally.record(0, Sample { step: 1, delay, outcome }, 1800ms)  // It goes on to meet its targets.
  tally.record(1, Sample { step: 2, delay, outcome }, now)
  tally.record(4, Sample { step: 0, delay, outcome }, 2s)
  tally.shop(0, 13)
  tally.shop(13, 14, delay: 1s)
  expect tally.verdict() == :missed(first)
}

test "one late request spoils a level, even in the warm-up" {
  var tally = new_tally()
  tally.note_lag(100ms)
  expect not tally.is_over()

  tally.note_lag(101ms)
  expect tally.is_over()

  tally.shop(0, 14)
  expect tally.verdict() == :not_generated(:late(101ms))
}

test "a level can't end with a visit overdue" {
  (now, verdict) = each((7100ms, Verdict.passed), (7101ms, Verdict.not_generated(:late(101ms))))
  var tally = new_tally()
  tally.shop(0, 13)
  expect tally.begin_visit(6500ms, has_account: true)
  tally.end_visit(13, now)  // Visit 14 was due at 7 s.
  expect tally.verdict() == verdict
}

test "one visit that finds no room ends a level, and spoils it" {
  var tally = new_tally(`{"worker": {"max_open_visits": 1}}`)
  expect tally.begin_visit(0s, has_account: true)
    and not tally.begin_visit(500ms, has_account: true)
  expect tally.is_over()

  tally.end_visit(0, 1s)
  tally.shop(2, 14, delay: each(1ms, 1s))
  expect tally.verdict() == :not_generated(:crowded(none))
}

// The verdict after a request that ends at `now`, on a worker that's never been idle. The next
// visit is due at 1 s.
fn busy_verdict(delay: Duration, outcome: Outcome, now: Duration) -> Verdict {
  var tally = new_tally()
  tally.note_idle_time(0s, 0s)
  tally.shop(0, 2)
  tally.note_idle_time(0s, now)
  tally.record(1, Sample { step: 0, delay, outcome }, now)
  tally.shop(2, 14)
  tally.verdict()
}

test "a busy worker spoils a level only if a request is slow, even in the warm-up" {
  expect busy_verdict(200ms, each(:ok, :error), 1s) == :passed
  expect busy_verdict(201ms, each(:ok, :error, :timeout), 1s) == :not_generated(:too_busy)
}

test "a busy worker that has also fallen behind is said to have fallen behind" {
  expect busy_verdict(201ms, :ok, 1101ms) == :not_generated(:late(101ms))
}

const no_descriptor = Unsent { reason: "none left", is_exhausted: true }

// What's overdue if the worker runs out of descriptors at 1 s, with these requests open.
fn overdue_among(requests: [(Size, Duration)]) -> Overdue? {
  var tally = new_tally()
  for visit, request in requests { tally.begin_request(visit, request.0, request.1) }

  // Neither a request that has ended nor the one that can't be sent is open.
  tally.begin_request(20, 0, 0s)
  tally.record(20, Sample { step: 0, delay: 900ms, outcome: :ok }, 900ms)
  tally.begin_request(21, 0, 0s)
  tally.note_unsent(21, no_descriptor, 1s)

  tally.note_unsent(22, no_descriptor, 9s)  // The level has already ended.
  :not_generated(shortfall) = tally.verdict() else panic("the level has a shortfall")
  shortfall.overdue()
}

test "a request is overdue once it's past its own step's target" {
  expect overdue_among([(0, 800ms), (2, 500ms)]) is none
  expect overdue_among([(0, 800ms), (2, 500ms - 1us)]) == Overdue { requests: 1, most_at: 2 }
}

test "the step with the most overdue requests is named, and the earlier one on a tie" {
  expect overdue_among([(0, 0s), (2, 0s), (2, 0s)]) == Overdue { requests: 3, most_at: 2 }
  expect overdue_among([(2, 0s), (1, 1ms)]) == Overdue { requests: 2, most_at: 1 }
}

test "heavy errors end a level, counting those of the warm-up" {
  var tally = new_tally()
  tally.shop(0, 10, outcome: :error)
  expect tally.is_over() and tally.verdict() == :heavy_errors(2)
}
