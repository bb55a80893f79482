// Which orders `cleanup` cancels, which answers it believes, and when it gives up.
import server/scenarios {
  Behavior, CommandResult, Peers, checkpoint, read_file, set_peer, set_peer_behavior, start_command,
  wait, write_file,
}
import /src/support/fake_store { FakeStore }
import /src/support/harness { change_plan, command_line, run_capacity, with_plan, wrong_cancel }
import /src/support/lists { list, list_orders, listed, listed_entries }
import /src/support/reports { not_believed, nothing_canceled }
import /src/template { text_of }

with scenarios
with Peers = FakeStore {}

test "cleanup cancels this store's placed orders, and leaves the rest listed" {
  with_plan(() => {
    Peers.open_orders.extend(["1", "2", "3", "4"])
    others = listed("2", :unconfirmed) + listed("3", store: "http://elsewhere") + "\{\"sta\n"
    write_file(list, others + listed("1"))
    expect run_capacity("cleanup") == CommandResult {
      exit_code: 4,
      stdout: """
        Canceled 1 test order.
        Left for cleanup, in test-orders/cleanup.jsonl:
          1 placed and not canceled
          1 unconfirmed, to look up in the store
          1 on damaged lines, to read by hand

        """,
    }

    expect read_file(list) == others and Peers.open_orders == Set.of(["2", "3", "4"])
  })
}

test "an order stays listed until the store confirms its cancellation" {
  with_plan(() => {
    Peers.open_orders.add("1")
    write_file(list, listed("1"))
    set_peer("store", each(:status(500), :status(404), :status(302), :down, :drop, :stall))
    expect run_capacity("cleanup").exit_code == 4 and read_file(list) == listed("1")

    set_peer("store", :ok)
    expect run_capacity("cleanup")
      == CommandResult { stdout: "Canceled 1 test order.\nNothing is left to clean up.\n" }
    expect read_file(list) == "" and Peers.open_orders.is_empty()
  })
}

test "cleanup doesn't take a wrong path's 404 to mean that the orders have gone" {
  with_plan(`{"already_canceled_statuses": [404]}`, () => {
    change_plan(wrong_cancel)
    Peers.open_orders.extend(list_orders(13))
    before = read_file(list)
    expect run_capacity("cleanup") == nothing_canceled("13 placed and not canceled", not_believed)
    expect read_file(list) == before and Peers.open_orders.size == 13
  })
}

test "the plan can say which statuses mean that an order is already gone" (open: u8) {
  with_plan(`{"already_canceled_statuses": [404]}`, () => {
    Peers.open_orders.add(list_orders(40)[Int(open % 40)])
    expect run_capacity("cleanup")
      == CommandResult { stdout: "Canceled 40 test orders.\nNothing is left to clean up.\n" }
    expect read_file(list) == "" and Peers.open_orders.is_empty()
    expect Peers.cancel_answers.size == 40
  })
}

test "orders that have all gone stay listed, with the reason only if their status is listed" {
  (statuses, reason) = each(("[409]", not_believed), ("[]", ""))
  with_plan("\{\"already_canceled_statuses\": {statuses}\}", () => {
    _ = list_orders(5)
    set_peer("store", :status(409))
    expect run_capacity("cleanup") == nothing_canceled("5 placed and not canceled", reason)
    expect listed_entries().size == 5
  })
}

test "cleanup doesn't speak of a 4xx if it had nothing to send" {
  with_plan(`{"already_canceled_statuses": [404]}`, () => {
    expect run_capacity("cleanup")
      == CommandResult { stdout: "Canceled 0 test orders.\nNothing is left to clean up.\n" }

    write_file(list, listed("7", :unconfirmed))
    expect run_capacity("cleanup") == nothing_canceled("1 unconfirmed, to look up in the store")

    write_file(list, listed("7", store: "http://127.0.0.1:2"))
    expect run_capacity("cleanup") == nothing_canceled("1 placed and not canceled")

    change_plan(`{"cancel": null}`)
    write_file(list, listed("7"))
    expect run_capacity("cleanup") == nothing_canceled("1 placed and not canceled")
  })
}

test "orders that got a 404 while no cancel worked are tried again, and counted once" {
  with_plan(`{"already_canceled_statuses": [404]}`, () => {
    Peers.open_orders.extend(list_orders(40))
    for order in Peers.open_orders.keys() { Peers.cancel_statuses[order] = [404] }
    expect run_capacity("cleanup").stdout.starts_with("Canceled 40 test orders.\nNothing")
    expect Peers.open_orders.is_empty()
  })
}

table Answer        | status: Int {
  listed_not_found  | 404
  listed_conflict   | 409
  unlisted_gone     | 410
  unlisted_redirect | 302
  broken            | 500
  listed_redirect   | 303
  done              | 200
}

// Each order has an answer for each of its three tries.
test "cleanup believes a listed 4xx just when some cancel works, whichever comes first" (
  answers: List<[Answer; 3]>,
) {
  with_plan(`{"already_canceled_statuses": [303, 404, 409]}`, () => {
    ids = list_orders(answers.size)
    for position, order in ids {
      Peers.cancel_statuses[order] = answers[position].map(answer => answer.status)
    }

    run = run_capacity("cleanup")
    given = Peers.cancel_answers
    worked = given.filter(((_, status)) => status is 200 | 303).map(((order, _)) => order)
    gone = given.filter(((_, status)) => status is 404 | 409).map(((order, _)) => order)
    left = ids.filter(order => worked.is_empty() or not (worked.has(order) or gone.has(order)))
    expect Set.of(listed_entries().map(entry => entry.line()))
      == Set.of(left.map(order => listed(order)))
    expect run.stdout.starts_with("Canceled {ids.size - left.size} test order")
    expect run.stdout.contains(not_believed) == (worked.is_empty() and not gone.is_empty())
    expect run.exit_code == if left.is_empty() { 0 } else { 4 }
  })
}

test "an order's id can't steer the cancellation to another path" {
  with_plan(() => {
    write_file(list, listed(each("..", ".", "../carts")))
    since = checkpoint()
    expect run_capacity("cleanup").exit_code == 4
    expect since.outgoing_calls("POST").is_empty()
  })
}

test "cleanup gives up on a store that has hung" {
  with_plan(() => {
    _ = list_orders(100)
    set_peer("store", :stall)
    since = checkpoint()
    expect run_capacity("cleanup").stdout.contains("100 placed and not canceled")
    expect since.outgoing_calls("POST").size == 3 * 16
  })
}

test "cleanup gives up on a store whose replies stall partway" {
  with_plan(`{"timeout_ms": 1000}`, () => {
    _ = list_orders(640)
    status = each(503, 200)
    set_peer_behavior("store", Behavior {
      response: :status(status),
      body: "so slow",
      send_duration: 1m,
    })

    (since, start) = (checkpoint(), Clock.now())
    expect run_capacity("cleanup") == nothing_canceled("640 placed and not canceled")
    expect since.outgoing_calls("POST").size == 48 and 13s <= Clock.now() - start < 14s
  })
}

test "orders that the store refuses, or a few that hang, don't keep the rest from being canceled" {
  with_plan(() => {
    // The store has never heard of the first 16.
    Peers.open_orders.extend(list_orders(40)[16..])
    set_peer_behavior("store", Behavior { path: "/orders/0/", response: :stall })
    expect run_capacity("cleanup").stdout.starts_with("Canceled 24 test orders.")
    expect Peers.open_orders.is_empty() and listed_entries().size == 16
  })
}

// Lists this many open orders, of which some hang when they're canceled.
fn expect_cleanup_to_get_past(hanging: [Text], count: Size) {
  with_plan(() => {
    Peers.open_orders.extend(list_orders(count))
    for order in hanging {
      set_peer_behavior("store", Behavior { path: "/orders/{order}/", response: :stall })
    }

    expect run_capacity("cleanup").stdout.starts_with("Canceled {count - hanging.size} test orders")
    expect Set.of(listed_entries().map(entry => text_of(entry.values["order"]))) == Set.of(hanging)
  })
}

test "16 orders that hang at the top of the list don't keep the rest from being canceled" {
  expect_cleanup_to_get_past(List.filled_by(16, order => "{order}"), 50)
}

test "wherever a stretch of orders hangs, cleanup cancels all the others" (from: u8, length: u8) {
  hanging = List.filled_by(Int(length % 32), order => "{(Int(from) + order) % 64}")
  expect_cleanup_to_get_past(hanging, 64)
}

test "cleanup outlasts a short outage" {
  with_plan(() => {
    Peers.open_orders.add("1")
    write_file(list, listed("1"))
    set_peer("store", :status(503))
    process = start_command(command_line("cleanup"))
    wait(9s)
    set_peer("store", :ok)
    expect process.wait_for_exit(2s) == 0 and Peers.open_orders.is_empty()
  })
}

test "after a signal, cleanup's list has just the orders that are still open" {
  with_plan(() => {
    Peers.open_orders.extend(list_orders(20))
    set_peer("store", :slow(1s))
    process = start_command(command_line("cleanup"))
    wait(500ms)
    process.signal(:int)
    wait(1m)
    expect process.exit_code() == 130 and Peers.open_orders.size == 4
    expect Set.of(listed_entries().map(entry => text_of(entry.values["order"])))
      == Peers.open_orders
  })
}

test "a visit's last line decides, a blank one is skipped, and a torn one is reported" {
  with_plan(() => {
    later = listed("1", :cleared) + listed("2", :unconfirmed)
    write_file(list, listed("1") + listed("2") + later + "\n" + `{"state": "pla`)
    expect run_capacity("cleanup") == nothing_canceled(
      "1 unconfirmed, to look up in the store\n  1 on damaged lines, to read by hand"
    )
  })
}

test "a damaged line alone is still something to clean up" {
  with_plan(() => {
    torn = concat([`{"visit":"`, [u8(0xc3)], "\n"])  // in the middle of a character
    write_file(list, torn)
    run = run_capacity("cleanup")
    expect run.exit_code == 4 and run.stdout.contains("1 on damaged lines")
    expect scenarios.read_file_bytes(list) == torn
  })
}
