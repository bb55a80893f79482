// Which step a level names, as the first to suffer or for its overdue requests.
import server/scenarios { CommandResult, Peers, wait }
import /src/support/fake_store { FakeStore, Slowdown }
import /src/support/harness {
  StepName, Tenths, change_plan, pause_before, run_capacity, search_with, with_four_steps,
}
import /src/support/reports {
  crowded, expect_shortfall, lines_with, may_be_the_limit, may_serve_more, not_generated, row,
}

with scenarios
with Peers = FakeStore {}

const late_checkout =
  `{"level": {"warm_up_s": 5, "measure_s": 10}, "steps.checkout.pause_ms": 5000}`

fn expect_first_to_suffer(run: CommandResult, step: Str) {
  expect lines_with(run, "Level")
    == ["Level 1, 1,200 visits a minute: missed its targets, first at {step}"]
  expect lines_with(run, "First") == ["First step to suffer: {step}, at 1,200 visits a minute"]
}

test "the step that slowed first is named, even if a pause keeps the measured visits from it" {
  (first, second) = each(("checkout", "browse"), ("browse", "checkout"))
  with_four_steps(late_checkout, () => {
    Peers.slowdowns = [Slowdown { step: first, from: 6s }, Slowdown { step: second, from: 8s }]
    run = run_capacity("search")
    expect_first_to_suffer(run, first)
    for step in ["browse", "cart", "add", "checkout"] { expect row(run, step)[0] == 200 }
  })
}

test "a step that was only slow for visits that aren't measured is never blamed" {
  with_four_steps(late_checkout, () => {
    Peers.slowdowns = [Slowdown { step: "checkout", from: 6s, until: 8s }]
    if each(true, false) {
      Peers.slowdowns.push(Slowdown { step: "browse", from: 8s })
      expect_first_to_suffer(run_capacity("search"), "browse")
    } else {
      expect run_capacity("search").stdout.starts_with("Level 1, 1,200 visits a minute: passed\n")
    }
  })
}

test "wherever the pause is, the first step to slow down in the measuring time is named" (
  paused: StepName,
  pause: Tenths,
  first: StepName,
  first_after: Tenths,
  second: StepName,
  second_after: Tenths,
) {
  with_four_steps(() => {
    pause_before(paused.name, 100ms * pause)

    // A step overruns its allowance with its fourth slow request, so 300 ms is a clear lead.
    from = max(1s, 100ms * pause) + 100ms * first_after
    Peers.slowdowns = [
      Slowdown { step: first.name, from },
      Slowdown { step: second.name, from: from + 300ms + 100ms * second_after },
    ]
    expect_first_to_suffer(run_capacity("search"), first.name)
  })
}

test "a store that hangs until the worker has no room isn't said to serve more" {
  with_four_steps(`{"worker.max_open_visits": 60}`, () => {
    Peers.slowdowns = [Slowdown { step: "add", delay: 1m }]
    run = run_capacity("search")
    expect_shortfall(
      run,
      "{crowded}, with 57 requests overdue, most at add",
      may_be_the_limit("add"),
    )
    expect run.exit_code == 1 and row(run, "add") == [0, 0, 0, 150]
  })
}

test "a worker with no room is still the limit if nothing is overdue" {
  with_four_steps(`{"worker.max_open_visits": 2}`, () => {
    Peers.slowdowns = [Slowdown { step: "add", delay: 120ms }]
    expect_shortfall(run_capacity("search"), crowded, may_serve_more)
  })
}

// Checkouts are waited for once the level has ended, so they still time out.
test "hung checkouts that fill the worker can still be heavy errors, which abort the search" {
  with_four_steps(`{"worker.max_open_visits": 60}`, () => {
    Peers.slowdowns = [Slowdown { step: "checkout", delay: 1m }]
    run = run_capacity("search")
    expect lines_with(run, "Level")
      == ["Level 1, 1,200 visits a minute: aborted on heavy errors at checkout"]
    expect run.stdout.contains("Aborted on heavy errors.")
      and lines_with(run, "The store").is_empty()
  })
}

type Room = Int where 1 <= it <= 70

test "wherever the store hangs, a worker with no room counts just the requests that are overdue" (
  hung: StepName,
  pause: Tenths,
  room: Room,
) {
  with_four_steps("\{\"worker.max_open_visits\": {room}\}", () => {
    change_plan(`{"heavy_errors.min_requests": 999}`)
    pause_before(hung.name, 25ms + 100ms * pause)
    Peers.slowdowns = [Slowdown { step: hung.name, delay: 1m }]
    run = run_capacity("search")

    // No visit ends, so the level does when the one numbered `room` is due.
    waits = List.filled_by(room, visit => 50ms * (room - visit) - 25ms - 100ms * pause)
    match waits.count(waited => waited > 150ms) {
      0 => expect_shortfall(run, crowded, may_serve_more)
      count => {
        requests = if count == 1 { "1 request" } else { "{count} requests" }
        line = "{crowded}, with {requests} overdue, most at {hung.name}"
        expect_shortfall(run, line, may_be_the_limit(hung.name))
      }
    }
  })
}

test "overdue requests are counted if descriptors run out, but not if a request is denied" {
  is_exhausted = each(true, false)
  with_four_steps(() => {
    Peers.slowdowns = [Slowdown { step: "add", delay: 1m }]
    run = search_with(500ms, _ => {
      wait((Peers.level_start else panic("no level")) + 1975ms - Clock.now())
      Net.connect.answer_next(if is_exhausted { :too_many } else { :denied })
    })

    [line] = lines_with(run, "{not_generated} a request couldn't be sent (step browse: ")
      else panic("{run.stdout}")
    expect line.ends_with(
      if is_exhausted { "), with 37 requests overdue, most at add" } else { ")" }
    )
    expect_shortfall(run, line, if is_exhausted { may_be_the_limit("add") } else { may_serve_more })
  })
}
