// These tests run the real main against a fake store, on a simulated network, disk and clock.
import json
import server/scenarios {
  Behavior, CommandResult, Peers, checkpoint, main_host, read_file, run_command, set_disk_fault,
  set_peer, set_peer_behavior, start_command, wait, write_file,
}
import ./support/fake_members { accounts_csv }
import ./support/fake_store { FakeStore, Slowdown }
import ./support/harness {
  StepName, Tenths, arrivals, change_plan, command_line, emails, logins, pause_before, run_capacity,
  search_with, signing_in, with_members, with_one_level, with_plan, wrong_cancel,
}
import ./support/lists { expect_open_orders_listed, list, list_orders_of, listed, listed_entries }
import ./support/reports {
  crowded, expect_shortfall, lines_with, may_be_the_limit, may_serve_more, not_believed,
  not_generated, nothing_canceled, row,
}
import ./support/samples { plan_text }
import ./template { text_of }

with scenarios
with Peers = FakeStore {}

test "--orders chooses the list" {
  with_plan(() => {
    Peers.open_orders.extend(["1", "2"])
    write_file(list, listed("1"))
    write_file("other/cleanup.jsonl", listed("2"))
    expect run_command("{command_line("cleanup")} --orders other").exit_code == 0
    expect Peers.open_orders == Set.of(["1"]) and read_file(list) == listed("1")
  })
}

test "a second run can't use the same list at the same time" {
  with_one_level(() => {
    first = search_with(3s, _ => {
      expect run_capacity(each("search", "cleanup"))
        == CommandResult { exit_code: 2, stderr: "capacity: another run is using test-orders\n" }
    })

    expect first.exit_code == 0 and Peers.open_orders.is_empty()
  })
}

test "a bad plan or address is refused" {
  with_plan(`{"steps": []}`, () => {
    expect run_capacity("cleanup")
      == CommandResult { exit_code: 2, stderr: "capacity: plan.json: there are no steps\n" }

    write_file("plan.json", plan_text())
    expect run_command("cleanup plan.json --store {each("ftp://a", "http://a/?b=c")}").exit_code
      == 2
  })
}

// ## Accounts

// The fake store checks each add's sku.
test "each visit shops as the account that's been free longest" {
  with_members(emails(20), () => {
    run = run_capacity("search")
    expect run.exit_code == 0 and Peers.members.refusals == 0 and Peers.open_orders.is_empty()
    for step in ["login", "cart", "add", "checkout"] { expect row(run, step) is [60, 0, 0, ..] }
    expect logins()[..82] == emails(1) + List.filled_by(81, visit => "user{visit % 20}")

    // It signs in again for the trial's cancel, and once for each account in the last pass.
    expect logins()[82..].sorted() == emails(20).sorted()
    expect Peers.cookies_seen["login"].keys() == [""]
  })
}

const no_account = "{not_generated} no account was free"

test "a level ends once no account is free, and names max_open_visits if that runs out too" {
  (room, line) = each((3, no_account), (2, crowded))
  with_members(emails(2), "\{\"worker.max_open_visits\": {room}\}", () => {
    Peers.slowdowns = [Slowdown { step: "add", delay: 120ms }]
    expect_shortfall(run_capacity("search"), line, may_serve_more)
    expect arrivals(1).size == 2
  })
}

test "the accounts of visits that were cut short are free for the next level" {
  with_members(emails(2), `{"visits_per_minute.min": 600}`, () => {
    Peers.slowdowns = [Slowdown { step: "add", delay: 120ms }]
    expect lines_with(run_capacity("search"), "Level").first_items(2)
      == [no_account, "Level 2, 600 visits a minute: passed"]
    expect Peers.members.refusals == 0
  })
}

test "a store that hangs until no account is free isn't said to serve more" {
  with_members(emails(60), () => {
    Peers.slowdowns = [Slowdown { step: "add", delay: 1m }]
    line = "{no_account}, with 57 requests overdue, most at add"
    expect_shortfall(run_capacity("search"), line, may_be_the_limit("add"))
  })
}

test "a visit that fails gives its account back" {
  with_members(emails(2), () => {
    write_file("accounts.csv", accounts_csv(emails(2)).replace("password-user0", "wrong"))
    change_plan(`{"heavy_errors.min_requests": 999}`)
    expect row(run_capacity("search"), "login") is [60, 30, 0, ..]
  })
}

test "a mistake in the accounts is refused, with the file's name" {
  (source, message) = each(
    ("email,password\nann,a\nbob,b\nann,c\n", "accounts.csv: line 4 repeats the id ann"),
    ("email,password\nann,a\nbob,b\ncy\n", "accounts.csv: line 4 has 1 cell, and the header has 2"),
    (
      "email,visit\nann,a\n",
      "accounts.csv: a column can't be named visit, as it has a meaning of its own",
    ),
    ("order\nann\n", "accounts.csv: a column can't be named order, as a step keeps it"),
    ("email,token\nann,a\n", "accounts.csv: a column can't be named token, as a step keeps it"),
    (
      "email\nann\n",
      "plan.json: step login uses password, which no earlier step keeps and no account has",
    ),
  )
  with_members([], () => {
    write_file("accounts.csv", source)
    expect run_capacity(each("search", "cleanup"))
      == CommandResult { exit_code: 2, stderr: "capacity: {message}\n" }
  })
}

test "accounts that can't be read, or that the plan needs and doesn't get, are refused" {
  (option, message) = each(
    ("--accounts missing.csv", "missing.csv: no such file"),
    ("--accounts accounts.csv", "accounts.csv: "),
    ("", "plan.json: step login uses email"),
  )
  with_plan(signing_in, () => {
    write_file("accounts.csv", concat([accounts_csv(["ann"]), [u8(0xe9)], ",a,b"]))
    run = run_command("{command_line("search")} {option}".trim())
    expect run.exit_code == 2 and run.stderr.starts_with("capacity: {message}")
  })
}

// ## Canceling as the customer

test "a cancel has its own account's columns" {
  with_plan(`{"cancel.path": "/orders/${order}/cancel?pw=${password}"}`, () => {
    write_file("accounts.csv", "\u{feff}email,password\r\nann,\"a,\"\"b\"\"\"\r\nbob,pw-two\r\n")
    command = "{command_line("cleanup")} --accounts accounts.csv"
    expect run_command(command)
      == CommandResult { stdout: "Canceled 0 test orders.\nNothing is left to clean up.\n" }

    Peers.open_orders.extend(["1", "2"])
    write_file(list, listed("1", account: "bob") + listed("2", account: "ann"))
    since = checkpoint()
    expect run_command(command).exit_code == 0
    expect since.outgoing_calls("POST /orders/1/cancel?pw=pw-two").size == 1
    expect since.outgoing_calls("POST /orders/2/cancel?pw=a%2C%22b%22").size == 1
  })
}

test "an order whose account wasn't supplied stays listed, and isn't tried or waited for" {
  with_members(["ann", "bob"], () => {
    before = listed("7", account: "cy") + listed("8", :unconfirmed, account: "ann")
    write_file(list, before)
    (since, start) = (checkpoint(), Clock.now())
    expect run_capacity("cleanup") == nothing_canceled(
      "1 placed and not canceled\n  1 unconfirmed, to look up in the store",
      "Couldn't sign in for 1 order.\n",
    )
    expect since.outgoing_calls("POST").is_empty() and Clock.now() - start < 1s
    expect read_file(list) == before
  })
}

test "a missing account isn't given as the reason for an order that wouldn't have been canceled" {
  (changes, store): (Str, Text?) = each((`{"cancel": null}`, none), (`{}`, "http://elsewhere"))
  with_plan(changes, () => {
    write_file(list, listed("7", store: store, account: "cy"))
    expect run_capacity("cleanup") == nothing_canceled("1 placed and not canceled")
  })
}

test "orders stay listed if their sign-in fails, even with a status that's listed" {
  with_members(["ann", "bob"], `{"already_canceled_statuses": [401]}`, () => {
    write_file("accounts.csv", accounts_csv(["ann", "bob"]).replace("password-bob", "wrong"))
    list_orders_of(["ann", "ann", "bob", "bob", "bob"])
    expect run_capacity("cleanup") == CommandResult {
      exit_code: 4,
      stdout: """
        Canceled 2 test orders.
        Couldn't sign in for 3 orders.
        Left for cleanup, in test-orders/cleanup.jsonl:
          3 placed and not canceled

        """,
    }

    expect logins().sorted() == ["ann", "bob", "bob", "bob"] and Peers.members.refusals == 3
  })
}

test "a sign-in isn't a cancel that has worked" {
  with_members(["ann", "bob"], `{"already_canceled_statuses": [404]}`, () => {
    change_plan(wrong_cancel)
    list_orders_of(["ann", "ann", "bob", "bob", "bob"])
    expect run_capacity("cleanup") == nothing_canceled("5 placed and not canceled", not_believed)
  })
}

test "a cancel has its sign-in's cookies, and not its visit's" {
  with_members(emails(20), () => {
    Peers.sets_cookies["login"] = ["a=1; Path=/x; Secure", "b=2"]
    Peers.sets_cookies["cart"] = ["a=3", "b=; Max-Age=0"]
    expect run_capacity("search").exit_code == 0 and Peers.members.refusals == 0
    for (step, after_sid) in [("cart", " a=1; b=2"), ("add", " a=3"), ("cancel", " a=1; b=2")] {
      expect Peers.cookies_seen[step].all(cookies => cookies.cut(';').1 == after_sid)
    }
  })
}

test "after a kill, each order is listed with its account and no secret, and can be canceled" {
  with_members(emails(20), () => {
    _ = search_with(2025ms, process => process.signal(:kill))
    expect listed_entries().size == 41 and Peers.open_orders.size == 41
    for entry in listed_entries() {
      expect entry.values.keys() == ["visit", "cart", "order"]
      expect entry.account == Peers.members.order_owners[text_of(entry.values["order"])]
    }

    expect read_file(list) is some(lines) and not lines.contains("secret")

    Peers.members.sessions = Map()
    write_file("accounts.csv", accounts_csv(emails(20).reversed()))
    expect run_capacity("cleanup").exit_code == 0 and Peers.open_orders.is_empty()
    expect Peers.members.refusals == 0
  })
}

test "a pass signs in once for each account, without pauses, and has at most 16 requests open" {
  with_members(emails(50), () => {
    pause_before("login", 1h)
    list_orders_of(emails(40) + emails(40))
    start = Clock.now()
    Peers.slowdowns = ["login", "cancel"].map(step => Slowdown { step, origin: start })
    expect run_capacity("cleanup").exit_code == 0 and Peers.open_orders.is_empty()
    expect logins().sorted() == emails(40).sorted()
    expect Peers.most_open == 16 and Clock.now() - start < 3s
    for login in Peers.members.logins {
      expect Peers.members.order_owners[login.visit.trim_prefix("old-")] == login.email
    }
  })
}

// A line as it was written when the token was kept like any other value.
fn older_line(order: Str) -> Text {
  values = "\"values\":\{\"visit\":\"old-{order}\",\"token\":\"stale\","
  listed(order).replace(`"values":{`, values)
}

test "orders with no account share one sign-in, and each cancel has its own visit" {
  with_members(["ann"], () => {
    list_orders_of(["ann", "ann"])
    write_file(list, older_line("0") + older_line("1"))

    // The sign-in has no columns.
    expect run_capacity("cleanup")
      == nothing_canceled("2 placed and not canceled", "Couldn't sign in for 2 orders.\n")

    change_plan(`{"steps.login.request.body.email": "ann"}`)
    change_plan(`{"steps.login.request.body.password": "secret-password-ann"}`)
    change_plan(`{"cancel.path": "/orders/${order}/cancel?by=${visit}"}`)
    since = checkpoint()
    expect run_capacity("cleanup").exit_code == 0 and logins() == ["ann"]
    for order in 0..2 {
      expect since.outgoing_calls("POST /orders/{order}/cancel?by=old-{order}").size == 1
    }
  })
}

const verifying = `
  {"steps.verify":
     {"name": "verify", "sign_in": true, "target_ms": 150, "keep": {"key": "key"},
      "request": {"method": "POST", "path": "/verify",
                  "headers": {"Authorization": "Bearer ${token}"}}}}
  `

test "a sign-in fails unless every step gets a 2xx with all that it keeps" {
  with_members(["ann"], verifying, () => {
    list_orders_of(["ann"])
    expect run_capacity("cleanup").exit_code == 0

    path = each("/login", "/verify")
    set_peer_behavior(
      "store",
      each(
        Behavior { path, body: `{}` },
        Behavior { path, response: :status(302) },
        Behavior { path, response: :stall },
      ),
    )
    list_orders_of(["ann"])
    since = checkpoint()
    expect run_capacity("cleanup")
      == nothing_canceled("1 placed and not canceled", "Couldn't sign in for 1 order.\n")
    expect since.outgoing_calls("POST /orders").is_empty()
  })
}

test "a sign-in that fails and later works isn't given as the reason" {
  with_members(["ann"], () => {
    list_orders_of(["ann"])
    Peers.slowdowns = [Slowdown { step: "login", until: 1s, delay: 1m, origin: Clock.now() }]
    Peers.cancel_statuses["0"] = [500, 500]
    expect run_capacity("cleanup") == nothing_canceled("1 placed and not canceled")
  })
}

test "the line about signing in directly follows the count" {
  with_members(["ann"], `{"already_canceled_statuses": [404]}`, () => {
    list_orders_of(["ann", "cy"])
    Peers.open_orders.clear()
    reasons = "Couldn't sign in for 1 order.\n{not_believed}"
    expect run_capacity("cleanup") == nothing_canceled("2 placed and not canceled", reasons)
  })
}

test "cleanup gives up on sign-ins that have hung, and still cancels for those that worked" {
  with_members(emails(100), () => {
    list_orders_of(emails(100))
    Peers.slowdowns = [
      Slowdown { step: "login", until: 200ms, origin: Clock.now() },
      Slowdown { step: "login", delay: 1m, origin: Clock.now() },
    ]
    expect run_capacity("cleanup").stdout
      .starts_with("Canceled 16 test orders.\nCouldn't sign in for 84 orders.\n")
    expect logins().size == 16 + 3 * 16
  })
}

type StatusWithBody = Int where 200 <= it <= 599 and it != 204 and it != 304

test "whatever their status, a pass gives up on cancels or sign-ins that stall partway" (
  status: StatusWithBody,
  is_sign_in: Bool,
) {
  with_members(emails(20), `{"already_canceled_statuses": [303, 404, 409]}`, () => {
    list_orders_of(emails(20))
    path = if is_sign_in { "/login" } else { "/orders/" }
    set_peer_behavior("store", Behavior {
      path,
      response: :status(status),
      body: "so slow",
      send_duration: 1m,
    })

    since = checkpoint()
    expect run_capacity("cleanup").exit_code == 4 and listed_entries().size == 20
    expect since.outgoing_calls("POST {path}").size == 3 * 16
  })
}

test "a sign-in that a signal stops hasn't failed" {
  with_members(["ann"], () => {
    list_orders_of(["ann"])
    set_peer("store", :slow(1s))
    process = start_command(command_line("cleanup"))
    wait(500ms)
    process.signal(:int)
    expect process.wait_for_exit(1m) == 130
    expect process.stdout() == nothing_canceled("1 placed and not canceled").stdout
  })
}

// ## Secrets, and accounts under faults

test "a secret that can't be sent isn't printed" {
  (place, value, reason) = each(
    ("path", `/carts/${cart}/${sku}/..`, `step add: /carts/${cart}/${sku}/.. isn't a valid path`),
    (
      "path",
      `/carts/${cart}/${token}/..`,
      `step add: /carts/${cart}/${token}/.. isn't a valid path`,
    ),
    ("path", `/carts/${cart}/${sku}%2F..`, "step add: "),
    ("path", `/carts/${cart}/${sku} x`, "step add: "),
    ("headers.x-shopper", `${password}` + "\n", "step add: the x-shopper header's"),
  )
  with_members(["ann"], () => {
    change_plan(json.encode(Map.of_pairs([("steps.add.request.{place}", Text(value))])))
    run = run_capacity("search")
    expect run.stdout.starts_with("Aborted: the trial visit failed at {reason}")
    expect not (run.stdout + run.stderr).contains("secret")
  })
}

test "a list that's printed has its accounts, and no secret" {
  with_members(emails(20), () => {
    run = search_with(1s, _ => {
      set_peer_behavior("store", Behavior { path: "/orders/", response: :status(500) })
      set_disk_fault(:full)
    })

    expect run.exit_code == 4 and run.stdout.count(`"account":"user`) == Peers.open_orders.size
    expect not run.stdout.contains("secret")
  })
}

const short_member_search = `
  {"visits_per_minute": {"min": 600, "start": 1200, "max": 1200, "max_levels": 2},
   "level": {"warm_up_s": 0, "measure_s": 0.3},
   "recovery": {"rest_s": 0, "healthy_visits": 1, "max_wait_s": 5}}
  `

fn expect_listed_with_accounts(run: CommandResult) {
  expect_open_orders_listed()
  for entry in listed_entries() {
    expect entry.account
      == Peers.members.logins.first_where(login => login.visit == entry.visit)?.email
  }

  expect not (run.stdout + run.stderr + (read_file(list) else "")).contains("secret")
}

type Few = Int where 1 <= it <= 4

// A second login would spoil the first one's session, and the store would then refuse that.
test "visits that overlap, overtake or are cut short never share an account" (
  count: Few,
  slowdowns: List<(StepName, Tenths, Tenths)>,
  freeze_after: Tenths,
  freeze: Tenths,
) {
  with_members(emails(count), short_member_search, () => {
    Peers.slowdowns = slowdowns.map(((step, from, delay)) => {
      Slowdown {
        step: step.name,
        from: 10ms * from,
        until: 10ms * from + 50ms,
        delay: 10ms * delay,
      }
    })

    run = search_with(15ms * freeze_after, _ => main_host().pause(10ms * freeze))
    expect Peers.members.refusals == 0 and Peers.open_orders.is_empty()
    expect run.exit_code == if run.stdout.contains(": passed\n") { 0 } else { 1 }
  })
}

// A power cut is left out, as above.
test "whatever fails, every order is canceled or listed with its account, and no secret is shown" {
  with_members(emails(3), short_member_search, () => {
    Peers.checkout_time = 90ms
    expect_listed_with_accounts(simulate(except: [:power_loss], () => run_capacity("search")))
    expect_listed_with_accounts(run_capacity("cleanup"))
  })
}
