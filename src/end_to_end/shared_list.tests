// Plans that share a cleanup list leave each other's orders alone.
import server/scenarios { CommandResult, Peers, checkpoint, run_command, set_peer, write_file }
import /src/orders
import /src/support/fake_store { FakeStore }
import /src/support/harness {
  change_plan, checkout_responds, emails, logins, run_capacity, search_with, ten_a_second,
  with_members, with_one_level, with_plan,
}
import /src/support/lists { list, list_orders_of, listed, listed_entries }
import /src/support/reports { nothing_canceled }

with scenarios
with Peers = FakeStore {}

// Has the plan place and cancel its orders below this path.
fn order_at(path: Str) {
  change_plan("\{\"steps.checkout.request.path\": \"{path}\"\}")
  change_plan("\{\"cancel.path\": \"{path}/$\{order\}/cancel\"\}")
}

fn numbers(first: Int, last: Int) -> Set<Text> {
  Set.of(List.filled_by(last - first + 1, offset => "{first + offset}"))
}

test "cleanup leaves another plan's orders listed, and other customers' preorders alone" {
  with_plan(ten_a_second, () => {
    if each(false, true) { change_plan(`{"already_canceled_statuses": [404]}`) }

    Peers.open_preorders = numbers(1, 5)
    _ = search_with(1150ms, process => process.signal(:kill))
    order_at("/preorders")
    _ = search_with(1150ms, process => process.signal(:kill))
    expect Peers.open_preorders == numbers(1, 5).union(numbers(102, 111))

    since = checkpoint()
    expect run_capacity("cleanup") == CommandResult {
      exit_code: 4,
      stdout: """
        Canceled 10 test orders.
        Skipped 10 orders that another plan placed.
        Left for cleanup, in test-orders/cleanup.jsonl:
          10 placed and not canceled

        """,
    }

    expect since.outgoing_calls("POST").size == 10
    expect Peers.open_orders == numbers(2, 11) and Peers.open_preorders == numbers(1, 5)

    order_at("/orders")
    expect run_capacity("cleanup")
      == CommandResult { stdout: "Canceled 10 test orders.\nNothing is left to clean up.\n" }
    expect Peers.open_orders.is_empty() and Peers.open_preorders == numbers(1, 5)
  })
}

test "a plan whose cancel has been corrected still owns its orders" {
  with_plan(ten_a_second, () => {
    change_plan(`{"cancel.path": "/orders/${order}/cancle"}`)
    expect run_capacity("search").stdout.starts_with("Aborted: the trial visit's order")
    change_plan(`{"cancel.path": "/orders/${order}/cancel"}`)
    expect run_capacity("cleanup")
      == CommandResult { stdout: "Canceled 1 test order.\nNothing is left to clean up.\n" }
  })
}

table Checkout | written: Text? {
  own          | "POST /orders"
  missing      | none
  other_method | "PUT /orders"
  other_path   | "POST /preorders"
  longer_path  | "POST /orders?kind=pre"
  shorter_path | "POST /order"
  empty        | ""
}

data Leftover { checkout: Checkout, is_unconfirmed: Bool, is_elsewhere: Bool, lacks_account: Bool }

fn Leftover.is_placed_here(self) -> Bool { not @is_unconfirmed and not @is_elsewhere }

// Each order has an account of its own, so that a sign-in shows which order it was for.
test "whatever is listed, cleanup sends nothing for an order with another checkout" (
  leftovers: List<Leftover>,
) {
  owners = emails(leftovers.size)
  var supplied: List<Text> = ["ann"], lines = "", left = Set<Text>()
  var canceled = List<Text>(), skipped = 0, locked_out = 0
  for order, leftover in leftovers {
    state: orders.State = if leftover.is_unconfirmed { :unconfirmed } else { :placed }
    store: Text? = if leftover.is_elsewhere { "http://elsewhere" } else { none }
    line = listed("{order}", state, store, owners[order], leftover.checkout.written)
    lines.add(line)
    if not leftover.lacks_account { supplied.push(owners[order]) }

    if leftover.is_placed_here() {
      if leftover.checkout is not :own | :missing {
        skipped += 1
      } else if leftover.lacks_account {
        locked_out += 1
      } else {
        canceled.push(owners[order])
        continue
      }
    }

    left.add(line)
  }

  with_members(supplied, () => {
    list_orders_of(owners)
    write_file(list, lines)
    start = Clock.now()
    run = run_capacity("cleanup")
    expect logins().sorted() == canceled.sorted() and Peers.cancel_answers.size == canceled.size
    expect Set.of(listed_entries().map(entry => entry.line())) == left
    expect Clock.now() - start < 1s and run.exit_code == if left.is_empty() { 0 } else { 4 }

    var summary = "Canceled {canceled.size.with_noun("test order", "test orders")}.\n"
    if skipped > 0 {
      summary.add("Skipped {skipped.with_noun("order", "orders")} that another plan placed.\n")
    }

    if locked_out > 0 {
      summary.add("Couldn't sign in for {locked_out.with_noun("order", "orders")}.\n")
    }

    expect run.stdout.starts_with(summary + if left.is_empty() { "Nothing" } else { "Left" })
  })
}

test "a placed or unconfirmed line has its checkout, with nothing filled in" {
  (status, state): (Int, orders.State) = each((201, :placed), (500, :unconfirmed))
  with_members(["ann"], () => {
    change_plan(`{"steps.checkout.request.path": "/orders?cart=${cart}&key=${token}"}`)
    checkout_responds(status, `{"id": 7}`)
    expect run_capacity("search").exit_code == 4
    expect listed_entries() is [entry, ..]
      and entry.state == state
      and entry.checkout == `POST /orders?cart=${cart}&key=${token}`
  })
}

test "only orders that are placed at this store are counted as skipped" {
  with_plan(each(`{}`, `{"cancel": null}`), () => {
    preorder = "POST /preorders"
    write_file(list, listed("1", checkout: preorder) + listed("2", checkout: preorder))
    skipped = "Skipped 2 orders that another plan placed.\n"
    expect run_capacity("cleanup") == nothing_canceled("2 placed and not canceled", skipped)

    others = listed("2", :unconfirmed, checkout: preorder)
      + listed("3", store: "http://127.0.0.1:2", checkout: preorder)
    write_file(list, listed("1", checkout: "PUT /orders") + others)
    expect run_capacity("cleanup") == nothing_canceled(
      "2 placed and not canceled\n  1 unconfirmed, to look up in the store",
      "Skipped 1 order that another plan placed.\n",
    )
  })
}

test "an order whose account is missing is counted once, by whose plan it is" {
  (checkout, preorder) = (`/carts/${cart}/checkout`, `/carts/${cart}/preorder`)
  (path, reasons) = each(
    (checkout, "Skipped 3 orders that another plan placed.\nCouldn't sign in for 2 orders.\n"),
    (preorder, "Skipped 1 order that another plan placed.\nCouldn't sign in for 4 orders.\n"),
  )
  with_members(["ann"], "\{\"steps.checkout.request.path\": \"{path}\"\}", () => {
    lines = [listed("0", account: "cy", checkout: "POST {checkout}")]
      + ["1", "2", "3"].map(order => listed(order, account: "cy", checkout: "POST {preorder}"))
      + [listed("4", account: "cy")]
    write_file(list, lines.join(""))
    expect run_capacity("cleanup") == nothing_canceled("5 placed and not canceled", reasons)
  })
}

// These lines are written out, since lists that are already saved have to be read in the same way.
const purchases = `
  {"state": "placed", "store": "http://127.0.0.1:1", "visit": "old-1", "checkout": "GET /buy?sku=mug", "values": {"order": "1"}}
  {"state": "placed", "store": "http://127.0.0.1:1", "visit": "old-2", "checkout": "POST /buy?sku=mug", "values": {"order": "2"}}
  {"state": "placed", "store": "http://127.0.0.1:1", "visit": "old-3", "checkout": "GET /buy", "values": {"order": "3"}}
  {"state": "placed", "store": "http://127.0.0.1:1", "visit": "old-4", "account": "cy@shop.test", "values": {"order": "4"}}
  `

const only_buy = `
  {"steps": [{"name": "buy", "target_ms": 200, "keep": {"order": "id"},
              "request": {"path": "/buy?sku=mug"}}],
   "cancel": null}
  `

test "orders with another method or query are skipped, even by a plan with no cancel" {
  with_plan(only_buy, () => {
    write_file(list, purchases)
    skipped = "Skipped 2 orders that another plan placed.\n"
    expect run_command("cleanup plan.json --store http://127.0.0.1:1")
      == nothing_canceled("4 placed and not canceled", skipped)
  })
}

// The count above would be the same if the plan took the POST for its own, and skipped the GET.
test "a checkout whose method is left out is a GET" {
  (method, reason) = each(("GET", ""), ("POST", "Skipped 1 order that another plan placed.\n"))
  with_plan(only_buy, () => {
    write_file(list, listed("1", checkout: "{method} /buy?sku=mug"))
    expect run_capacity("cleanup") == nothing_canceled("1 placed and not canceled", reason)
  })
}

test "a search doesn't speak of another plan's orders" {
  with_one_level(() => {
    write_file(list, listed("old", checkout: "POST /preorders"))
    if each(false, true) { set_peer("store", :down) }
    run = run_capacity("search")
    expect run.exit_code == 4
    expect run.stdout.ends_with(
      "test orders.\nLeft for cleanup, in {list}:\n  1 placed and not canceled\n"
    )
  })
}
