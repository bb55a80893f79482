// An order is canceled as its own customer, after a sign-in of its own.
import server/scenarios {
  Behavior, CommandResult, Peers, checkpoint, read_file, run_command, set_peer, set_peer_behavior,
  start_command, wait, write_file,
}
import /src/support/fake_members { accounts_csv }
import /src/support/fake_store { FakeStore, Slowdown }
import /src/support/harness {
  change_plan, command_line, emails, logins, pause_before, run_capacity, search_with, with_members,
  with_plan, wrong_cancel,
}
import /src/support/lists { list, list_orders_of, listed, listed_entries }
import /src/support/reports { not_believed, nothing_canceled }
import /src/template { text_of }

with scenarios
with Peers = FakeStore {}

test "a cancel has its own account's columns" {
  with_plan(`{"cancel.path": "/orders/${order}/cancel?pw=${password}"}`, () => {
    write_file("accounts.csv", "\u{feff}email,password\r\nann,\"a,\"\"b\"\"\"\r\nbob,pw-two\r\n")
    command = "{command_line("cleanup")} --accounts accounts.csv"
    expect run_command(command)
      == CommandResult { stdout: "Canceled 0 test orders.\nNothing is left to clean up.\n" }

    Peers.open_orders.extend(["1", "2"])
    write_file(list, listed("1", account: "bob") + listed("2", account: "ann"))
    since = checkpoint()
    expect run_command(command).exit_code == 0
    expect since.outgoing_calls("POST /orders/1/cancel?pw=pw-two").size == 1
    expect since.outgoing_calls("POST /orders/2/cancel?pw=a%2C%22b%22").size == 1
  })
}

test "an order whose account wasn't supplied stays listed, and isn't tried or waited for" {
  with_members(["ann", "bob"], () => {
    before = listed("7", account: "cy") + listed("8", :unconfirmed, account: "ann")
    write_file(list, before)
    (since, start) = (checkpoint(), Clock.now())
    expect run_capacity("cleanup") == nothing_canceled(
      "1 placed and not canceled\n  1 unconfirmed, to look up in the store",
      "Couldn't sign in for 1 order.\n",
    )
    expect since.outgoing_calls("POST").is_empty() and Clock.now() - start < 1s
    expect read_file(list) == before
  })
}

test "a missing account isn't given as the reason for an order that wouldn't have been canceled" {
  (changes, store): (Str, Text?) = each((`{"cancel": null}`, none), (`{}`, "http://elsewhere"))
  with_plan(changes, () => {
    write_file(list, listed("7", store: store, account: "cy"))
    expect run_capacity("cleanup") == nothing_canceled("1 placed and not canceled")
  })
}

test "orders stay listed if their sign-in fails, even with a status that's listed" {
  with_members(["ann", "bob"], `{"already_canceled_statuses": [401]}`, () => {
    write_file("accounts.csv", accounts_csv(["ann", "bob"]).replace("password-bob", "wrong"))
    list_orders_of(["ann", "ann", "bob", "bob", "bob"])
    expect run_capacity("cleanup") == CommandResult {
      exit_code: 4,
      stdout: """
        Canceled 2 test orders.
        Couldn't sign in for 3 orders.
        Left for cleanup, in test-orders/cleanup.jsonl:
          3 placed and not canceled

        """,
    }

    expect logins().sorted() == ["ann", "bob", "bob", "bob"] and Peers.members.refusals == 3
  })
}

test "a sign-in isn't a cancel that has worked" {
  with_members(["ann", "bob"], `{"already_canceled_statuses": [404]}`, () => {
    change_plan(wrong_cancel)
    list_orders_of(["ann", "ann", "bob", "bob", "bob"])
    expect run_capacity("cleanup") == nothing_canceled("5 placed and not canceled", not_believed)
  })
}

test "a cancel has its sign-in's cookies, and not its visit's" {
  with_members(emails(20), () => {
    Peers.sets_cookies["login"] = ["a=1; Path=/x; Secure", "b=2"]
    Peers.sets_cookies["cart"] = ["a=3", "b=; Max-Age=0"]
    expect run_capacity("search").exit_code == 0 and Peers.members.refusals == 0
    for (step, after_sid) in [("cart", " a=1; b=2"), ("add", " a=3"), ("cancel", " a=1; b=2")] {
      expect Peers.cookies_seen[step].all(cookies => cookies.cut(';').1 == after_sid)
    }
  })
}

test "after a kill, each order is listed with its account and no secret, and can be canceled" {
  with_members(emails(20), () => {
    _ = search_with(2025ms, process => process.signal(:kill))
    expect listed_entries().size == 41 and Peers.open_orders.size == 41
    for entry in listed_entries() {
      expect entry.values.keys() == ["visit", "cart", "order"]
      expect entry.account == Peers.members.order_owners[text_of(entry.values["order"])]
    }

    expect read_file(list) is some(lines) and not lines.contains("secret")

    Peers.members.sessions = Map()
    write_file("accounts.csv", accounts_csv(emails(20).reversed()))
    expect run_capacity("cleanup").exit_code == 0 and Peers.open_orders.is_empty()
    expect Peers.members.refusals == 0
  })
}

test "a pass signs in once for each account, without pauses, and has at most 16 requests open" {
  with_members(emails(50), () => {
    pause_before("login", 1h)
    list_orders_of(emails(40) + emails(40))
    start = Clock.now()
    Peers.slowdowns = ["login", "cancel"].map(step => Slowdown { step, origin: start })
    expect run_capacity("cleanup").exit_code == 0 and Peers.open_orders.is_empty()
    expect logins().sorted() == emails(40).sorted()
    expect Peers.most_open == 16 and Clock.now() - start < 3s
    for login in Peers.members.logins {
      expect Peers.members.order_owners[login.visit.trim_prefix("old-")] == login.email
    }
  })
}

// A line as it was written when the token was kept like any other value.
fn older_line(order: Str) -> Text {
  values = "\"values\":\{\"visit\":\"old-{order}\",\"token\":\"stale\","
  listed(order).replace(`"values":{`, values)
}

test "orders with no account share one sign-in, and each cancel has its own visit" {
  with_members(["ann"], () => {
    list_orders_of(["ann", "ann"])
    write_file(list, older_line("0") + older_line("1"))

    // The sign-in has no columns.
    expect run_capacity("cleanup")
      == nothing_canceled("2 placed and not canceled", "Couldn't sign in for 2 orders.\n")

    change_plan(`{"steps.login.request.body.email": "ann"}`)
    change_plan(`{"steps.login.request.body.password": "secret-password-ann"}`)
    change_plan(`{"cancel.path": "/orders/${order}/cancel?by=${visit}"}`)
    since = checkpoint()
    expect run_capacity("cleanup").exit_code == 0 and logins() == ["ann"]
    for order in 0..2 {
      expect since.outgoing_calls("POST /orders/{order}/cancel?by=old-{order}").size == 1
    }
  })
}

const verifying = `
  {"steps.verify":
     {"name": "verify", "sign_in": true, "target_ms": 150, "keep": {"key": "key"},
      "request": {"method": "POST", "path": "/verify",
                  "headers": {"Authorization": "Bearer ${token}"}}}}
  `

test "a sign-in fails unless every step gets a 2xx with all that it keeps" {
  with_members(["ann"], verifying, () => {
    list_orders_of(["ann"])
    expect run_capacity("cleanup").exit_code == 0

    path = each("/login", "/verify")
    set_peer_behavior(
      "store",
      each(
        Behavior { path, body: `{}` },
        Behavior { path, response: :status(302) },
        Behavior { path, response: :stall },
      ),
    )
    list_orders_of(["ann"])
    since = checkpoint()
    expect run_capacity("cleanup")
      == nothing_canceled("1 placed and not canceled", "Couldn't sign in for 1 order.\n")
    expect since.outgoing_calls("POST /orders").is_empty()
  })
}

test "a sign-in that fails and later works isn't given as the reason" {
  with_members(["ann"], () => {
    list_orders_of(["ann"])
    Peers.slowdowns = [Slowdown { step: "login", until: 1s, delay: 1m, origin: Clock.now() }]
    Peers.cancel_statuses["0"] = [500, 500]
    expect run_capacity("cleanup") == nothing_canceled("1 placed and not canceled")
  })
}

test "the line about signing in directly follows the count" {
  with_members(["ann"], `{"already_canceled_statuses": [404]}`, () => {
    list_orders_of(["ann", "cy"])
    Peers.open_orders.clear()
    reasons = "Couldn't sign in for 1 order.\n{not_believed}"
    expect run_capacity("cleanup") == nothing_canceled("2 placed and not canceled", reasons)
  })
}

test "cleanup gives up on sign-ins that have hung, and still cancels for those that worked" {
  with_members(emails(100), () => {
    list_orders_of(emails(100))
    Peers.slowdowns = [
      Slowdown { step: "login", until: 200ms, origin: Clock.now() },
      Slowdown { step: "login", delay: 1m, origin: Clock.now() },
    ]
    expect run_capacity("cleanup").stdout
      .starts_with("Canceled 16 test orders.\nCouldn't sign in for 84 orders.\n")
    expect logins().size == 16 + 3 * 16
  })
}

type StatusWithBody = Int where 200 <= it <= 599 and it != 204 and it != 304

test "whatever their status, a pass gives up on cancels or sign-ins that stall partway" (
  status: StatusWithBody,
  is_sign_in: Bool,
) {
  with_members(emails(20), `{"already_canceled_statuses": [303, 404, 409]}`, () => {
    list_orders_of(emails(20))
    path = if is_sign_in { "/login" } else { "/orders/" }
    set_peer_behavior("store", Behavior {
      path,
      response: :status(status),
      body: "so slow",
      send_duration: 1m,
    })

    since = checkpoint()
    expect run_capacity("cleanup").exit_code == 4 and listed_entries().size == 20
    expect since.outgoing_calls("POST {path}").size == 3 * 16
  })
}

test "a sign-in that a signal stops hasn't failed" {
  with_members(["ann"], () => {
    list_orders_of(["ann"])
    set_peer("store", :slow(1s))
    process = start_command(command_line("cleanup"))
    wait(500ms)
    process.signal(:int)
    expect process.wait_for_exit(1m) == 130
    expect process.stdout() == nothing_canceled("1 placed and not canceled").stdout
  })
}
