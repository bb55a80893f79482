import ./support/samples { plan_text, sample_plan }

test "visits are evenly spaced, and measured only after the warm-up" {
  timetable = Timetable(sample_plan(), 120)
  expect [0, 1, 2].map(visit => timetable.offset(visit)) == [0s, 500ms, 1s]
  expect [3, 4, 13, 14].map(visit => timetable.is_measured(visit)) == [false, true, true, false]

  // The measuring ends at 7 s, and a visit can take 6.4 s.
  expect timetable.offset(26) == 13s and timetable.offset(27) is none
}

test "the warm-up lasts at least as long as a shopper's pauses" {
  var plan = sample_plan(`{"level": {"warm_up_s": 0}}`)
  expect Timetable(plan, 6000).warm_up_visits == 10

  plan.steps[2].pause_ms = 250ms
  expect Timetable(plan, 6000).warm_up_visits == 35 and Timetable(plan, 6000).warm_up == 350ms
}

test "every rate has a measured visit, and doesn't drift" (rate: Rate) {
  timetable = Timetable(sample_plan(`{"level": {"warm_up_s": 86400, "measure_s": 0.001}}`), rate)
  expect timetable.measured_visits >= 1
  expect timetable.offset(rate * 60) == 1h
}

test "the longest level fits at the highest rate" {
  plan = sample_plan(`{"level": {"warm_up_s": 86400, "measure_s": 86400}}`)
  expect Timetable(plan, 60_000_000).offset(172_800_000_000) == 48h
}

// Gives each of the three steps this pause.
fn expect_refusal_or_timetable(pause: Duration, rate: Rate) {
  text = plan_text()
    .replace(`"pause_ms":100,`, "")
    .replace(`"target_ms"`, "\"pause_ms\":{pause.ms()},\"target_ms\"")
  accepted = plan.parse(text) catch _ {
    expect pause * 3 > 24h
    return
  }

  timetable = Timetable(accepted, rate)
  expect timetable.offset(timetable.warm_up_visits) is some(offset) and offset >= pause * 3
}

test "long pauses don't overflow the timetable" {
  expect_refusal_or_timetable(each(8h, 15h), 60_000_000)
}

test "every plan that's accepted has a timetable" (minutes: u16, rate: Rate) {
  expect_refusal_or_timetable(1m * minutes, rate)
}
