// What a level measures, and when it isn't generated in full.
import tls { Tls }
import server/scenarios {
  Behavior, CommandResult, Peers, main_host, run_command, set_peer, set_peer_behavior,
  start_command, wait,
}
import /src/support/fake_store { FakeStore, HangingTls }
import /src/support/harness {
  arrivals, change_plan, command_line, one_busy_level, pause_before, run_capacity, search_with,
  with_one_level, with_plan,
}
import /src/support/lists { listed_entries }
import /src/support/reports { row }

with scenarios
with Peers = FakeStore {}

test "a level reports each step's delays, without the warm-up or the pauses" {
  with_one_level(() => {
    Peers.checkout_time = 300ms
    run = run_capacity("search")
    expect run.exit_code == 0 and run.stdout.starts_with("Level 1, 120 visits a minute: passed\n")
    expect row(run, "add") is [10, 0, 0, _, longest, _, 200] and longest <= 3
    expect row(run, "checkout") is [10, 0, 0, median, _, _, 500] and 300 <= median <= 303
  })
}

test "visits keep to the timetable while the store times out, and the timeouts are counted" {
  with_one_level(`{"heavy_errors": {"min_requests": 999}}`, () => {
    run = search_with(1s, _ => {
      set_peer_behavior("store", Behavior { path: "/carts/", response: :stall })
    })

    expect run.stdout.contains("missed its targets, first at add")
    expect row(run, "add") == [10, 10, 10, 2000, 2000, 2000, 200]

    // The load goes on until the last measured visit has timed out.
    times = arrivals(1)
    expect times.size == 18
    for visit, time in times { expect (time - times[0] - 500ms * visit).abs() <= 2ms }
  })
}

test "every visit still connects while the store's TLS handshakes time out"
    with Tls = HangingTls { from: Clock.now() + 1s } {
  with_plan(one_busy_level, () => {
    run = run_command(command_line("search").replace("http:", "https:"))

    // 20 visits start each second, until the last measured one times out at 9 s.
    expect Tls.connect.calls.count(call => call.result is not some(:secured)) >= 20 * 8
    expect row(run, "cart") == [100, 100, 100, 2000, 2000, 2000, 200]

    // The first second's orders can't be canceled either.
    expect run.exit_code == 4 and listed_entries().size == Peers.open_orders.size
  })
}

// The fake store checks whose cart each request has.
test "shoppers keep their own carts when their visits overlap and overtake each other" {
  with_plan(one_busy_level, () => {
    pause_before("add", 1s)
    Peers.slow_visits = ["1-3", "1-4", "1-20"]
    run = run_capacity("search")
    expect run.exit_code == 0 and row(run, "checkout") is [100, 0, 0, ..]
  })
}

test "hundreds of open visits don't hold up the timetable" {
  with_plan(one_busy_level, () => {
    change_plan(`{"timeout_ms": 15000}`)
    run = search_with(1s, _ => set_peer("store", :stall))
    expect run.stdout.contains("missed its targets, first at cart")
    expect row(run, "cart") == [100, 100, 100, 15_000, 15_000, 15_000, 200]
  })
}

test "a level ends with its last measured visit, and doesn't wait for the next to be due" {
  with_plan(`{"visits_per_minute": {"start": 1, "max": 1}}`, () => {
    expect start_command(command_line("search")).wait_for_exit(61s) == 0
    expect arrivals(1).size == 2
  })
}

test "a reply that stalls partway is counted as a timeout" {
  with_one_level(`{"heavy_errors": {"min_requests": 999}}`, () => {
    run = search_with(1s, _ => {
      set_peer_behavior("store", Behavior { path: "/carts/", body: "so slow", send_duration: 1m })
    })

    expect run.exit_code == 1 and row(run, "add") == [10, 10, 10, 2000, 2000, 2000, 200]
  })
}

test "a level doesn't pass if the worker was frozen during it" {
  with_one_level(() => {
    run = search_with(each(1s, 4s), _ => main_host().pause(700ms))
    expect run.stdout.contains("not generated in full, as the worker fell")
  })
}

// Freezes the worker from this long into the first level.
fn search_with_freeze(into_level: Duration, length: Duration) -> CommandResult {
  search_with(1s, _ => {
    wait(arrivals(1)[0] + into_level - Clock.now())
    main_host().pause(length)
  })
}

test "a later step that leaves late spoils the level, though every visit starts on time" {
  visit = each(2, 8)             // in the warm-up, and measured
  step_due = each(100ms, 200ms)  // add, and checkout
  with_one_level(`{"steps.checkout.pause_ms": 100}`, () => {
    // The step leaves 150 ms late, and would still meet its target.
    run = search_with_freeze(500ms * visit + step_due - 50ms, 200ms)
    expect run.exit_code == 1 and run.stdout.contains("not generated in full, as the worker fell")
  })
}

// On waking, the worker finds both the reply that ends the level and a request that's overdue.
test "a level doesn't pass if the load fell behind while its last measured visit was open" {
  // The last checkout is open from 6.6 s to 7.05 s. The next visit's steps are due at 7 and 7.1 s.
  into_level = each(6950ms, 7020ms)
  with_one_level(`{"steps.checkout.target_ms": 1500}`, () => {
    Peers.checkout_time = 450ms
    run = simulate(only: [], () => search_with_freeze(into_level, 400ms))
    expect run.exit_code == 1 and run.stdout.contains("not generated in full, as the worker fell")
  })
}

test "a request that leaves late is timed from when it was due" {
  with_one_level(`{"worker": {"max_lag_ms": 5000}}`, () => {
    run = search_with(4s, _ => main_host().pause(1500ms))
    expect run.stdout.contains("missed its targets, first at cart")
    expect row(run, "cart") is [10, 0, 0, _, longest, _, _] and 1000 <= longest <= 1500
  })
}

test "a level ends, and doesn't pass, once the worker has no room for a visit" {
  with_one_level(`{"worker": {"max_open_visits": 1}}`, () => {
    Peers.checkout_time = 450ms
    expect run_capacity("search").stdout
      .contains("not generated in full, as the worker reached max_open_visits")
    expect arrivals(1).size == 1
  })
}

test "a level doesn't pass if a request couldn't be sent" {
  with_one_level(() => {
    run = search_with(3s, _ => {
      set_peer_behavior("store", Behavior { path: "/carts", body: `{"cart": {"id": ".."}}` })
    })

    expect run.stdout.contains("not generated in full, as a request couldn't be sent (step add:")
  })
}
