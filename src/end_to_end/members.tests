// Visits that shop as the customers of an accounts' file.
import json
import server/scenarios {
  Behavior, CommandResult, Peers, main_host, read_file, set_disk_fault, set_peer_behavior,
  write_file,
}
import /src/support/fake_members { accounts_csv }
import /src/support/fake_store { FakeStore, Slowdown }
import /src/support/harness {
  StepName, Tenths, arrivals, change_plan, emails, logins, run_capacity, search_with, with_members,
}
import /src/support/lists { expect_open_orders_listed, list, listed_entries }
import /src/support/reports {
  crowded, expect_shortfall, lines_with, may_be_the_limit, may_serve_more, not_generated, row,
}

with scenarios
with Peers = FakeStore {}

// The fake store checks each add's sku.
test "each visit shops as the account that's been free longest" {
  with_members(emails(20), () => {
    run = run_capacity("search")
    expect run.exit_code == 0 and Peers.members.refusals == 0 and Peers.open_orders.is_empty()
    for step in ["login", "cart", "add", "checkout"] { expect row(run, step) is [60, 0, 0, ..] }
    expect logins()[..82] == emails(1) + List.filled_by(81, visit => "user{visit % 20}")

    // It signs in again for the trial's cancel, and once for each account in the last pass.
    expect logins()[82..].sorted() == emails(20).sorted()
    expect Peers.cookies_seen["login"].keys() == [""]
  })
}

const no_account = "{not_generated} no account was free"

test "a level ends once no account is free, and names max_open_visits if that runs out too" {
  (room, line) = each((3, no_account), (2, crowded))
  with_members(emails(2), "\{\"worker.max_open_visits\": {room}\}", () => {
    Peers.slowdowns = [Slowdown { step: "add", delay: 120ms }]
    expect_shortfall(run_capacity("search"), line, may_serve_more)
    expect arrivals(1).size == 2
  })
}

test "the accounts of visits that were cut short are free for the next level" {
  with_members(emails(2), `{"visits_per_minute.min": 600}`, () => {
    Peers.slowdowns = [Slowdown { step: "add", delay: 120ms }]
    expect lines_with(run_capacity("search"), "Level").first_items(2)
      == [no_account, "Level 2, 600 visits a minute: passed"]
    expect Peers.members.refusals == 0
  })
}

test "a store that hangs until no account is free isn't said to serve more" {
  with_members(emails(60), () => {
    Peers.slowdowns = [Slowdown { step: "add", delay: 1m }]
    line = "{no_account}, with 57 requests overdue, most at add"
    expect_shortfall(run_capacity("search"), line, may_be_the_limit("add"))
  })
}

test "a visit that fails gives its account back" {
  with_members(emails(2), () => {
    write_file("accounts.csv", accounts_csv(emails(2)).replace("password-user0", "wrong"))
    change_plan(`{"heavy_errors.min_requests": 999}`)
    expect row(run_capacity("search"), "login") is [60, 30, 0, ..]
  })
}

// ## Secrets

test "a secret that can't be sent isn't printed" {
  (place, value, reason) = each(
    ("path", `/carts/${cart}/${sku}/..`, `step add: /carts/${cart}/${sku}/.. isn't a valid path`),
    (
      "path",
      `/carts/${cart}/${token}/..`,
      `step add: /carts/${cart}/${token}/.. isn't a valid path`,
    ),
    ("path", `/carts/${cart}/${sku}%2F..`, "step add: "),
    ("path", `/carts/${cart}/${sku} x`, "step add: "),
    ("headers.x-shopper", `${password}` + "\n", "step add: the x-shopper header's"),
  )
  with_members(["ann"], () => {
    change_plan(json.encode(Map.of_pairs([("steps.add.request.{place}", Text(value))])))
    run = run_capacity("search")
    expect run.stdout.starts_with("Aborted: the trial visit failed at {reason}")
    expect not (run.stdout + run.stderr).contains("secret")
  })
}

test "a list that's printed has its accounts, and no secret" {
  with_members(emails(20), () => {
    run = search_with(1s, _ => {
      set_peer_behavior("store", Behavior { path: "/orders/", response: :status(500) })
      set_disk_fault(:full)
    })

    expect run.exit_code == 4 and run.stdout.count(`"account":"user`) == Peers.open_orders.size
    expect not run.stdout.contains("secret")
  })
}

// ## Under faults

const short_member_search = `
  {"visits_per_minute": {"min": 600, "start": 1200, "max": 1200, "max_levels": 2},
   "level": {"warm_up_s": 0, "measure_s": 0.3},
   "recovery": {"rest_s": 0, "healthy_visits": 1, "max_wait_s": 5}}
  `

fn expect_listed_with_accounts(run: CommandResult) {
  expect_open_orders_listed()
  for entry in listed_entries() {
    expect entry.account
      == Peers.members.logins.first_where(login => login.visit == entry.visit)?.email
  }

  expect not (run.stdout + run.stderr + (read_file(list) else "")).contains("secret")
}

type Few = Int where 1 <= it <= 4

// A second login would spoil the first one's session, and the store would then refuse that.
test "visits that overlap, overtake or are cut short never share an account" (
  count: Few,
  slowdowns: List<(StepName, Tenths, Tenths)>,
  freeze_after: Tenths,
  freeze: Tenths,
) {
  with_members(emails(count), short_member_search, () => {
    Peers.slowdowns = slowdowns.map(((step, from, delay)) => {
      Slowdown {
        step: step.name,
        from: 10ms * from,
        until: 10ms * from + 50ms,
        delay: 10ms * delay,
      }
    })

    run = search_with(15ms * freeze_after, _ => main_host().pause(10ms * freeze))
    expect Peers.members.refusals == 0 and Peers.open_orders.is_empty()
    expect run.exit_code == if run.stdout.contains(": passed\n") { 0 } else { 1 }
  })
}

// A power cut is left out, since the list is only synced between levels.
test "whatever fails, every order is canceled or listed with its account, and no secret is shown" {
  with_members(emails(3), short_member_search, () => {
    Peers.checkout_time = 90ms
    expect_listed_with_accounts(simulate(except: [:power_loss], () => run_capacity("search")))
    expect_listed_with_accounts(run_capacity("cleanup"))
  })
}
