// No order is lost, whatever happens to the worker, its disk or the store.
import unix
import server/scenarios {
  Behavior, Peers, read_file, remove_file, set_disk_fault, set_peer, set_peer_behavior, wait,
  write_file,
}
import /src/support/fake_store { FakeStore }
import /src/support/harness {
  arrivals, run_capacity, search_with, ten_a_second, with_one_level, with_plan,
}
import /src/support/lists { expect_open_orders_listed, list, listed, listed_entries }
import /src/support/reports { lines_with }

with scenarios
with Peers = FakeStore {}

// ## Signals and kills

test "a signal ends the load, and even the order under way is canceled" {
  signal: unix.SignalKind = each(:int, :term, :hup)

  // In the trial, a level, the rest, a probe, the pause after it, and the second level.
  after = each(300ms, 3s, 12s, 17_670ms, 18_500ms, 26s)
  with_plan(() => {
    Peers.checkout_time = 450ms
    var visits = 0
    run = search_with(after, process => {
      visits = Peers.arrivals.size
      process.signal(signal)
    })

    expect run.exit_code > 128 and Peers.arrivals.size == visits
    expect Peers.orders_placed > 0 and Peers.open_orders.is_empty() and read_file(list) == ""

    best = if after > 10s { "120 visits a minute" } else { "none" }
    expect run.stdout.contains("Interrupted.\nBest passing rate: {best}\n")
    expect not run.stdout.contains("may serve more")
  })
}

test "a level doesn't pass if a signal stopped the load before its last checkout had ended" {
  with_one_level(() => {
    Peers.checkout_time = 450ms
    run = search_with(1s, process => {
      wait(arrivals(1)[0] + 6700ms - Clock.now())
      process.signal(:int)
    })

    expect run.stdout.contains("as it was cut short")
      and run.stdout.contains("Interrupted.\nBest passing rate: none\n")
  })
}

test "a reader that goes away doesn't leave orders behind" {
  with_plan(() => {
    run = search_with(1s, process => process.close_output())
    expect run.exit_code == 141 and Peers.open_orders.is_empty()
  })
}

test "after a kill, every order is listed, and cleanup cancels those whose ids had arrived" {
  with_plan(() => {
    Peers.checkout_time = 450ms
    _ = search_with(3s, process => process.signal(:kill))
    expect Peers.open_orders.size == 5 and listed_entries().size == 5

    expect run_capacity("cleanup").stdout.starts_with("Canceled 4 test orders.")
    expect Peers.open_orders == Set.of(["6"])
    expect listed_entries() is [entry] and entry.values.get("cart")?.text() == `"c/5"`
  })
}

test "a later search neither cancels nor overwrites the orders of one that was killed" {
  with_one_level(() => {
    _ = search_with(3s, process => process.signal(:kill))
    left = Peers.open_orders.keys()
    expect left.size > 0 and run_capacity("search").exit_code == 4
    expect Peers.open_orders == Set.of(left) and listed_entries().size == left.size
  })
}

type ListEdit = replaced | deleted | emptied | rewritten

test "a list that's edited during a level still has every order after a kill" {
  with_plan(ten_a_second, () => {
    old_line = listed("1", :unconfirmed)
    write_file(list, old_line)
    _ = search_with(1150ms, process => {
      edited = (read_file(list) else panic("no list")).replace(old_line, "")
      match each(ListEdit.all) {
        :replaced => {
          remove_file(list)
          write_file(list, edited)
        }
        :deleted => remove_file(list)
        :emptied => write_file(list, "")
        :rewritten => write_file(list, edited)
      }

      wait(3s)
      process.signal(:kill)
    })

    expect Peers.open_orders.size == 40
    expect run_capacity("cleanup").stdout.starts_with("Canceled 40 test orders.\n")
    expect Peers.open_orders.is_empty() and read_file(list) == old_line
  })
}

// ## A full disk

test "no order is placed that can't be listed, and the list is printed if it can't be saved" {
  with_plan(() => {
    var placed = 0
    run = search_with(3s, _ => {
      set_peer_behavior("store", Behavior { path: "/orders/", response: :status(500) })
      set_disk_fault(:full)
      placed = Peers.orders_placed
    })

    expect run.exit_code == 4
      and run.stdout.contains("Aborted: the cleanup list couldn't be written")
    expect Peers.orders_placed == placed and placed > 1
    expect run.stdout.count(`"state":"placed"`) == Peers.open_orders.size
  })
}

fn expect_full_disk_to_abort(after: Duration) {
  with_plan(() => {
    start = Clock.now()
    run = search_with(after, _ => set_disk_fault(:full))
    expect lines_with(run, "Aborted") == ["Aborted: the cleanup list couldn't be written."]
    expect Clock.now() - start <= after + 12s  // It may first finish a rest of 10 s.
    expect Peers.open_orders.is_empty()
  })
}

test "a disk that fills between levels isn't blamed on the store" { expect_full_disk_to_abort(12s) }

test "whenever the disk fills, the search soon stops, and says why" (tenths: u8) {
  expect_full_disk_to_abort(1s + 100ms * tenths)  // from the first level into the second
}

// ## Faults at any time

const short_search = `
  {"visits_per_minute": {"start": 240, "max": 480, "max_levels": 2},
   "level": {"warm_up_s": 0, "measure_s": 0.5},
   "recovery": {"rest_s": 0, "healthy_visits": 1, "max_wait_s": 5}}
  `

test "with a flaky store, every order is canceled or listed" (percent: u8) {
  with_plan(short_search, () => {
    Peers.checkout_time = 300ms
    set_peer("store", :flaky(percent % 60), optional: true)
    run = run_capacity("search")
    expect_open_orders_listed()
    expect (run.exit_code == 4) == not listed_entries().is_empty()
  })
}

// A power cut is left out, since the list is only synced between levels.
test "whatever fails, every order is canceled or listed" {
  with_plan(short_search, () => {
    Peers.checkout_time = 300ms
    _ = simulate(except: [:power_loss], () => run_capacity("search"))
    expect_open_orders_listed()

    _ = run_capacity("cleanup")
    expect_open_orders_listed()
  })
}
