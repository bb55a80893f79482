// How a search goes from level to level, and when it stops.
import server/scenarios { Behavior, Peers, read_file, set_peer_behavior, wait }
import /src/support/fake_store { FakeStore }
import /src/support/harness {
  arrivals, checkout_responds, run_capacity, search_with, with_one_level, with_plan,
}
import /src/support/lists { list, listed_entries }
import /src/support/reports { lines_with }

with scenarios
with Peers = FakeStore {}

test "it homes in on the rate that the store can serve" {
  with_plan(() => {
    // So it takes 240 a minute, and a short level can queue a few more.
    Peers.checkout_time = 250ms
    run = run_capacity("search")
    expect lines_with(run, "Level") == [
      "Level 1, 120 visits a minute: passed",
      "Level 2, 180 visits a minute: passed",
      "Level 3, 270 visits a minute: missed its targets, first at checkout",
      "Level 4, 225 visits a minute: passed",
      "Level 5, 247 visits a minute: passed",
      "Level 6, 258 visits a minute: missed its targets, first at checkout",
    ]
    expect run.stdout.ends_with("""
      The search has narrowed to the plan's precision.
      Best passing rate: 247 visits a minute
      First step to suffer: checkout, at 258 visits a minute
      Canceled {Peers.orders_placed} test orders.
      Nothing is left to clean up.

      """)
    expect run.exit_code == 0 and Peers.open_orders.is_empty()
  })
}

test "the store gets each level's visits at the rate that's reported" {
  with_plan(() => {
    run = run_capacity("search")
    for position, rate in [120, 180, 270, 405, 600] {
      expect run.stdout.contains("Level {position + 1}, {rate} visits a minute: passed")
      times = arrivals(position + 1)
      expect times.size * 60 >= rate * 7  // 2 s of warm-up, and 5 s of measuring
      for visit, time in times { expect (time - times[0] - 1m * visit / rate).abs() <= 3ms }
    }

    expect arrivals(6).is_empty()
  })
}

// How many orders were open when this visit began.
fn open_orders_at(name: Str) -> Size? {
  Peers.open_at_arrival.entry_list().first_where(entry => entry.key.cut('-').1 == name)?.value
}

test "each level's orders are canceled before the store is probed for the next" {
  with_plan(() => {
    run = search_with(12s, _ => {
      // It's resting after the first level.
      expect Peers.orders_placed == 15 and Peers.open_orders.is_empty() and read_file(list) == ""
    })

    expect lines_with(run, "Level").size == 5
    for level in 1..5 { expect open_orders_at("probe-{level}-0") == 0 }
  })
}

test "orders that can't be canceled after one level are tried again after the next" {
  with_plan(() => {
    run = search_with(3s, _ => {
      set_peer_behavior("store", Behavior { path: "/orders/", response: :status(500) })
      wait(9s)
      expect Peers.open_orders.size == 14 and listed_entries().size == 14
      set_peer_behavior("store", Behavior { path: "/orders/" })
    })

    expect open_orders_at("probe-2-0") == 0
    expect run.exit_code == 0 and run.stdout.contains("Canceled {Peers.orders_placed} test orders")
  })
}

test "it stops at the plan's last level" {
  with_plan(`{"visits_per_minute": {"start": 60, "max": 6000, "max_levels": 2}}`, () => {
    run = run_capacity("search")
    expect lines_with(run, "Level").size == 2 and run.stdout.contains("used all of its levels")
    expect run.stdout.contains("rate: 90 visits a minute\nFirst step to suffer: none seen")
  })
}

test "it says when no rate passes" {
  with_one_level(() => {
    Peers.checkout_time = 501ms
    run = run_capacity("search")
    expect run.exit_code == 1 and run.stdout.contains("Best passing rate: none")
  })
}

test "it lowers the rate, and doesn't blame the store, when the worker is the limit" {
  with_plan(`{"worker": {"max_open_visits": 1}}`, () => {
    Peers.checkout_time = 460ms  // With its pause, a visit takes 560 ms, so 107 fit in a minute.
    run = run_capacity("search")
    expect run.stdout.contains("""
      Best passing rate: 105 visits a minute
      First step to suffer: none seen
      The store may serve more: 108 visits a minute wasn't generated in full.
      """)
  })
}

test "heavy errors abort the search in the middle of a level" {
  with_plan(`{"level": {"warm_up_s": 60}}`, () => {
    run = search_with(1s, _ => checkout_responds(429, `{}`))
    expect run.exit_code == 3 and run.stdout.contains("""
      Aborted on heavy errors.
      Best passing rate: none
      First step to suffer: checkout, at 120 visits a minute
      """)
    expect arrivals(1).size == 10 and arrivals(2).is_empty() and Peers.open_orders.is_empty()
  })
}

test "a store that hangs has heavy errors too" {
  with_plan(`{"level": {"warm_up_s": 60}}`, () => {
    run = search_with(1s, _ => {
      set_peer_behavior("store", Behavior { path: "/carts/", response: :stall })
    })

    expect run.exit_code == 3 and run.stdout.contains("aborted on heavy errors at add")

    // The tenth request times out 6.6 s into the level.
    expect arrivals(1).size == 14 and arrivals(2).is_empty()
  })
}

test "the plan can have heavy errors abort just the level" {
  with_plan(`{"heavy_errors": {"abort": "level"}}`, () => {
    run = search_with(1s, _ => {
      checkout_responds(429, `{}`)
      wait(5s)
      Peers.checkout_response = none
    })

    expect run.exit_code == 0
      and lines_with(run, "Level").first_items(2) == [
        "Level 1, 120 visits a minute: aborted on heavy errors at checkout",
        "Level 2, 60 visits a minute: passed",
      ]
  })
}
