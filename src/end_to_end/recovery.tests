// How long a search waits for the store between levels.
import server/scenarios { CommandResult, Peers }
import /src/support/fake_store { FakeStore }
import /src/support/harness { arrivals, run_capacity, search_with, with_plan }

with scenarios
with Peers = FakeStore {}

// The first level leaves a minute's work in the checkout's line.
fn search_with_backlog() -> CommandResult {
  search_with(3s, _ => Peers.busy_until = arrivals(1)[0] + 1m)
}

test "the next level waits until the store has worked off its backlog" {
  with_plan(() => {
    run = search_with_backlog()
    expect run.stdout.contains("Level 2, 60 visits a minute: passed")

    // Three healthy probes come first, a second apart.
    expect 62s <= arrivals(2)[0] - arrivals(1)[0] <= 66s
  })
}

test "the search is aborted if the store doesn't recover" {
  with_plan(`{"recovery": {"max_wait_s": 20}}`, () => {
    run = search_with_backlog()
    expect run.stdout.contains("didn't recover, and last failed at step checkout: timed out")
    expect arrivals(2).is_empty()
  })
}

test "a store that answers slowly hasn't recovered" {
  with_plan(() => {
    Peers.checkout_time = 501ms
    run = run_capacity("search")
    expect run.exit_code == 3 and run.stdout.contains("step checkout: slower than its target")
    expect arrivals(2).is_empty() and Peers.open_orders.is_empty()
  })
}

test "an unhealthy visit starts the count of healthy ones again" {
  (slow, probes): (List<Int>, Int) = each(([], 3), ([0], 4), ([2], 6), ([1, 4, 7], 11))
  with_plan(() => {
    Peers.slow_visits = slow.map(probe => "probe-1-{probe}")
    expect run_capacity("search").exit_code == 0
    expect Peers.arrivals.count((visit, _) => visit.contains("-probe-1-")) == probes
  })
}

test "a store that's healthy only now and then hasn't recovered" {
  with_plan(`{"recovery": {"max_wait_s": 20}}`, () => {
    Peers.slow_visits = List.filled_by(20, round => "probe-1-{round * 3 + 2}")
    run = run_capacity("search")
    expect run.exit_code == 3 and run.stdout.contains("step cart: slower than its target")
    expect arrivals(2).is_empty()
  })
}

test "a healthy store still gets its rest" {
  with_plan(`{"recovery": {"rest_s": 300, "healthy_visits": 1}}`, () => {
    _ = run_capacity("search")
    expect 300s <= arrivals(2)[0] - (arrivals(1).max() else panic("no visits")) <= 302s
  })
}
