// What a search's visits send, and what becomes of their orders.
import server/scenarios {
  Behavior, Peers, checkpoint, read_file, run_command, set_peer_behavior, write_file,
}
import /src/support/fake_store { FakeStore }
import /src/support/harness {
  arrivals, change_plan, checkout_responds, command_line, one_busy_level, run_capacity, search_with,
  with_one_level, with_plan, wrong_cancel,
}
import /src/support/lists { expect_open_orders_listed, list, listed, listed_entries }
import /src/support/reports { nothing_canceled }

with scenarios
with Peers = FakeStore {}

test "a script that doesn't work is reported, and not run at load" {
  with_plan(() => {
    set_peer_behavior("store", Behavior { path: "/carts", body: `{"id": "c1"}` })
    since = checkpoint()
    run = run_capacity("search")
    expect run.exit_code == 3 and run.stdout.contains("step cart: the reply has no cart.id")
    expect since.outgoing_calls("POST").size == 3
  })
}

test "a redirect is a failure, and isn't followed" {
  with_plan(() => {
    headers: List<(Text, Text)> = [("location", "/sign-in")]
    set_peer_behavior("store", Behavior { path: "/carts", response: :status(307), headers })
    since = checkpoint()
    expect run_capacity("search").stdout.contains("step cart: status 307")
    expect since.outgoing_calls("POST /sign-in").is_empty()
  })
}

test "a checkout that gives no clear answer is listed with its cart, and never sent again" {
  (status, body) = each((0, ""), (500, "oops"), (201, "<html>"), (402, `{"id": 1}`))
  with_plan(() => {
    checkout_responds(status, body)
    since = checkpoint()
    expect run_capacity("search").exit_code == 4
    expect listed_entries().map(entry => (entry.state, entry.values.get("cart")?.json()))
      == [(:unconfirmed, `"c/0"`), (:unconfirmed, `"c/1"`), (:unconfirmed, `"c/2"`)]
    expect since.outgoing_calls("POST /orders").size == 3
  })
}

test "a checkout that's refused leaves nothing to clean up" {
  with_plan(() => {
    checkout_responds(409, `{"error": "sold out"}`)
    run = run_capacity("search")
    expect run.exit_code == 3 and run.stdout.contains("step checkout: status 409")
    expect read_file(list) == ""
  })
}

test "a search cancels its own orders, and leaves an earlier run's listed" {
  with_plan(() => {
    Peers.open_orders.add("old")
    write_file(list, listed("old"))
    expect run_capacity("search").exit_code == 4
    expect Peers.orders_placed > 0 and Peers.open_orders == Set.of(["old"])
    expect read_file(list) == listed("old")
  })
}

test "no load is run if the trial's order can't be canceled" {
  with_plan(`{"cancel": {"method": "POST", "path": "/wrong/${order}"}}`, () => {
    run = run_capacity("search")
    expect run.exit_code == 4 and run.stdout.starts_with("Aborted: the trial visit's order")
    expect Peers.orders_placed == 1 and listed_entries().size == 1
  })
}

test "a wrong path's 404 isn't taken to mean that the trial's order is already gone" {
  with_one_level(`{"already_canceled_statuses": [404]}`, () => {
    change_plan(wrong_cancel)
    run = run_capacity("search")
    expect run.exit_code == 4 and run.stdout.starts_with("Aborted: the trial visit's order")
    expect run.stdout.ends_with(nothing_canceled("1 placed and not canceled").stdout)
    expect Peers.orders_placed == 1 and listed_entries().size == 1
  })
}

test "no load is run, and no order forgotten, if the store refuses every cancel" (
  refusal: u8,
  others: List<u8>,
  is_listed: Bool,
) {
  var statuses = others.map(other => 400 + Int(other % 100))
  status = 400 + Int(refusal % 100)
  if is_listed { statuses.push(status) }

  with_one_level("\{\"already_canceled_statuses\": {statuses}\}", () => {
    set_peer_behavior("store", Behavior { path: "/orders/", response: :status(status) })
    expect run_capacity("search").exit_code == 4 and arrivals(1).is_empty()
    expect_open_orders_listed()
  })
}

test "once the trial's order has been canceled, later ones may be gone already" {
  with_one_level(`{"already_canceled_statuses": [404]}`, () => {
    expect search_with(3s, _ => Peers.open_orders.clear()).exit_code == 0
  })
}

test "the plan can say that a redirect confirms a cancel, even the trial's" {
  with_one_level(`{"already_canceled_statuses": [303]}`, () => {
    set_peer_behavior("store", Behavior { path: "/orders/", response: :status(303) })
    expect run_capacity("search").exit_code == 0
  })
}

test "a plan with no cancel lists every order" {
  with_one_level(`{"cancel": null}`, () => {
    expect run_capacity("search").stdout.contains("Best passing rate: 120")
    expect listed_entries().count(entry => entry.state is :placed) == Peers.orders_placed
  })
}

test "paths go below the store's address, and keep their queries" {
  steps = `[{"name": "find", "target_ms": 99, "request": {"path": "/find?q=a%20b&by=${visit}"}}]`
  with_one_level("\{\"cancel\": null, \"steps\": {steps}\}", () => {
    since = checkpoint()
    run = run_command("{command_line("search")}/shop{each("", "/")}")
    expect run.exit_code == 0 and run.stdout.contains("no orders were tracked")
    expect since.outgoing_calls("GET /shop/find?q=a%20b&by=").size == 15
  })
}

test "a visit starts with no cookies and sends those that it's given, and a cancel has none" {
  with_plan(one_busy_level, () => {
    Peers.sets_cookies["cart"] = ["a=1; Path=/x; Secure", "b=2"]
    Peers.sets_cookies["add"] = ["a=3", "b=; Max-Age=0"]
    Peers.sets_cookies["cancel"] = ["c=4"]
    expect run_capacity("search").exit_code == 0
    expect ["cart", "add", "checkout", "cancel"].map(step => Peers.cookies_seen[step].keys())
      == [[""], ["a=1; b=2"], ["a=3"], [""]]
  })
}
