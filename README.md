# capacity

Finds how many shoppers a test store can serve. It starts scripted visits on a fixed timetable,
measures each level of load after a warm-up, and raises or lowers the rate until it has the highest
one that meets your targets. Between levels it cancels its orders and waits for the store to recover.

## Try it

    stet build    # writes tmp/main
    python3 demo/store.py 8080 &
    tmp/main search demo/plan.json --store http://127.0.0.1:8080

It takes about a minute, prints a table for each level, and ends much like this:

    The search has narrowed to the plan's precision.
    Best passing rate: 1,237 visits a minute
    First step to suffer: checkout, at 1,293 visits a minute
    Canceled 692 test orders.
    Nothing is left to clean up.

Of the steps that miss their targets, the first to suffer is the one that first has more slow or
failed requests than it's allowed. That counts every request that ends after the warm-up, so the
order in which steps slowed during the warm-up isn't seen.

Ctrl-C ends the load, cancels the orders and reports what was found so far. Orders that may still be
open are listed in test-orders/cleanup.jsonl, or in the folder that `--orders` names. To cancel those
that an earlier run left:

    tmp/main cleanup demo/plan.json --store http://127.0.0.1:8080

An `unconfirmed` line is a checkout that got no clear answer. Look its cart up in the store, and then
delete the line.

A 4xx can't tell a wrong cancel from an order that has gone. So `cleanup` believes one that's in
`already_canceled_statuses` only if some cancel works in the same run. Otherwise those orders stay
listed, and it says:

    No cancel has worked, so already_canceled_statuses wasn't believed.

That's also the answer for a list whose orders have all gone. Check the plan's `cancel`, and if it's
right, delete those lines.

The exit code is 0 if a rate passed, 1 if none did, 2 if it couldn't start, and 3 if it was aborted.
It's 4 in place of 0, 1 or 3 if anything is left on the cleanup list.

## The plan

[demo/plan.json](demo/plan.json) is a whole one. Each of its `steps` has a `name`, a `request` and a
`target_ms`, and may have a `pause_ms` before it. A request has a `path`, and may have a `method`,
`headers` and a JSON `body`. It succeeds if it gets a 2xx with all that its step keeps.

`"keep": {"cart": "cart.id"}` takes a value from a step's JSON reply, and later requests use it as
`${cart}`. `${visit}` is a unique id for the visit. **The step that places an order has to keep its
id as `order`,** or the order isn't tracked. A request may have an `Authorization` header, but one
with a `Cookie` or `Host` header can't be sent.

Each visit starts with no cookies. It keeps those that its replies set, by name alone, and sends them
all with its later requests. **A cancel never has its visit's cookies,** only those of its own sign-in.

| Setting | Default | Meaning |
|-|-|-|
| `visits_per_minute`: `start`, `max`, `min` | needed, needed, 1 | The first level's rate, and the range. Trial and recovery visits go one at a time, whatever these are |
| … `growth_percent`, `precision_percent`, `max_levels` | 50, 5, 12 | The rate grows by this much until a level fails, or halves until one passes. The gap is then bisected until it's this narrow |
| `cancel` | none | The request that cancels `${order}`. Without it, orders are only listed |
| `already_canceled_statuses` | none | Statuses besides 2xx that mean an order is gone, such as `[409]`. A 4xx is believed only in a run in which a cancel has worked, and never of a search's trial |
| `targets`: `percentile`, `max_error_percent` | 95, 1 | In every step, this share of requests has to be within its target, and at most this share may fail |
| `level`: `warm_up_s`, `measure_s` | 10, 30 | How long each part of a level lasts |
| `timeout_ms` | 10000 | The limit for each request |
| `recovery`: `rest_s`, `healthy_visits`, `max_wait_s` | 10, 3, 120 | After the rest, this many single visits in a row have to meet every target, or the search is aborted |
| `heavy_errors`: `percent`, `over_s`, `min_requests` | 50, 2, 10 | Errors are heavy if this share of one step's requests fail, in a stretch of at least this time and this many. Stretches don't overlap, so a short burst may not count |
| … `abort` | `"search"` | With `"level"`, the search goes on at a lower rate |
| `worker`: `max_lag_ms`, `max_open_visits` | 100, 10000 | A level isn't generated in full if a request leaves later than this, or a visit finds this many open |

Each open request needs a file descriptor, so raise `ulimit -n` for high rates.

A store that hangs can use up the worker's open visits, accounts or file descriptors. So a level that
ends that way counts its overdue requests: those that are still open, and longer past their due time
than their step's target. If the lowest level that didn't pass had any, the report has this in place
of "The store may serve more":

    The store may be the limit: add had overdue requests at 1,200 visits a minute.

That's a hint, since one overdue request is enough for it.

## When the trial fails

Before any load, a search tries up to three single visits. If they all fail, it shows the last one's
failed request, and the first 200 characters of the reply, on one line:

    Aborted: the trial visit failed at step add: status 422
      Request: POST /carts/c3/items
      Reply: {"error": "quantity must be at least 1"}

There's no `Reply:` unless a whole one came, and neither line for a request that can't be written, as
with an invalid path. Secrets are hidden, as `${token}` in the path and `***` in the reply.

## Signing in

With the demo store running, as above:

    tmp/main search demo/signed-in.json --store http://127.0.0.1:8080 --accounts demo/accounts.csv

`--accounts` is a CSV file with a header row, which a spreadsheet saves as "CSV UTF-8". Its first
column is the account's id. Each column is a text, such as `${password}`, for any step or the cancel.

A step with `"sign_in": true` is measured like any other. Such steps come first, and can't keep
`order`. In [demo/signed-in.json](demo/signed-in.json), `login` gets a cookie and keeps a `token`,
which the other steps and the cancel send as `Authorization: Bearer ${token}`.

**How many accounts a rate needs.** A visit holds its account until it ends. So you need more than the
visits a minute, times a visit's length in seconds with its pauses, over 60. At 1,200 a minute, visits
of 3 s need more than 60. Allow for the slowest visits, with every step at its target or beyond. If
all are in use when a visit is due, the level ends:

    Level 1, 1,200 visits a minute: not generated in full, as no account was free

Only its own customer can cancel an order, so each pass of canceling runs the sign-in steps once for
each account that has orders. Give `cleanup` the accounts too. If an order's sign-in fails, or its
account isn't in the file, it stays listed, and the report says:

    Couldn't sign in for 3 orders.

You can share the report and the cleanup list. A line has its account's id, and what steps other than
sign-in steps kept. Cookies, the other columns and what sign-in steps keep are never printed or
listed. So keep a token in a sign-in step, and in no other.

A failed trial's `Reply:` is in the store's own words. A secret is hidden there if it's repeated whole,
as it is or with JSON, URL or HTML escapes. Read that line before you share it if your store might
shorten a secret or encode it another way, such as in base64.

## What's proved

The numbers are those of the rules in NOTES.md. The proofs about requests, visits and levels say
what may happen, and in what order. That the search goes on to run them at all is only tested.

1. **The result.** The best rate is the highest of the levels that were run and passed. The next rate
   is above all that passed and below all that failed. A level passes just when it has no shortfall
   or heavy errors, as many measured visits ended as its timetable has, and each step's own recorded
   requests meet its own targets. The first step to suffer comes from the lowest rate at which the
   store failed, and is the first there to have heavy errors. Or else it's the first to overrun its
   allowance among those that missed their targets, counting any visit's requests after the warm-up.
   *Only tested:* the printed report, with its medians and percentiles, and exit codes 0 to 3.
2. **A level in full.** Just before each of a level's requests, its lag is taken from when it was
   due. Too much lag, a visit without room or an account, or a request that the worker couldn't send
   is a shortfall, and a shortfall is never forgotten. Of the requests that a level has as open when
   it runs out of room, it counts just the overdue ones, and names the earliest step that has the
   most. *Only tested:* passing each visit to its own task, that a level can't pass once its load has
   stopped, which requests it has as open and at what moment, and recognizing a lack of file
   descriptors.
3. **A slow store.** Visit n is due n / rate minutes into its level, to the microsecond. Visits are
   handed out in order, with none skipped. A later step is due when the one before it has ended and
   its pause is over. A recorded delay runs from then until after the request's end, and a visit
   counts as ended only if all its requests were recorded. Running out of time, even partway through
   a reply, is a timeout. A measured timeout stays in the statistics, as both slow and failed. The
   HTTP client is told to send each request just once, with no rate limit or rationing of
   connections. *Only tested:* that waits really last until the due time, that open visits don't
   hold up new ones, and that the warm-up covers a visit's pauses.
4. **Orders.** An order's request is sent at most once, and only after the list has accepted a line
   for it, with its account. If an id was read from the reply, the list is then given it. The orders
   picked for canceling, before any signing in, are exactly those listed as placed at this store, and
   in a search just those whose visit's id begins with the run's. Canceling takes one off the list
   only after a status that confirms it, and only once some cancel of that run has got a status below
   400. A sign-in doesn't count as one. A search makes a pass of canceling between levels and at its
   end, and its exit code is 4 just when something is still listed, unless a signal ends it. *Only
   tested:* that an order is listed as placed and not as unconfirmed, that no level runs until the
   trial's order is canceled, that a pass gets through all that it picked and could sign in for, the
   count of the rest, that a 4xx is believed once a cancel has worked, that runs and visits have
   different ids, and the list's file.
5. **Your limits.** No level is outside the plan's rates or beyond its number of levels. The first
   follows a trial visit whose every step succeeded. Each later one follows `healthy_visits` visits in
   a row whose every step succeeded within its target. Errors are heavy just when the plan's share of
   a stretch of one step's requests failed or timed out. The timetable then hands out no more visits,
   and no level follows unless the plan says so. *Only tested:* the length of the rest, giving up on
   a recovery, and stopping the visits that are under way.
6. **Carts.** Carrying each shopper's cart from step to step is only tested.
7. **Blame.** A step that's named for missing its targets did miss them, in its own measured
   requests. *Only tested:* that the report prints that step's name.
8. **Accounts.** An account isn't lent again until it's been taken back. Each visit is lent its own,
   and gives it back when it has ended, however it ended. A visit starts one session, with no cookies,
   and all its requests are sent as its account. A cancel has its order's listed values, and the
   session of a successful sign-in for that order's account. *Only tested:* passing the account to
   its visit's task, that no visit is open when a level takes back the rest, the order of lending,
   that a session has its own account's columns, and the rules for cookies.
9. **Secrets.** The values that a visit lists are only those named `visit` or kept by a step that isn't
   a sign-in step. A session's cookies and secret values are only read out to send a request. *Only
   tested:* that the reason for refusing a request or the accounts' file has no secret, and hiding
   secrets in a failed trial's request and reply.
10. **A failed trial.** The request and the result that are picked to be shown are those on which the
    last trial visit failed. They're left out just when the request couldn't be written or was held
    back, and there's a reply just when the HTTP client gave one. The reply's text has no CR or LF. A
    trial sends nothing but its visits, of which there are at most three. *Only tested:* the printed
    lines, including the path's values, the cut at 200 characters and the other control characters.

The plan's ranges are checked when it's read. The clock, and what the HTTP client says happened to a
request, are taken on trust. So is a status that confirms a cancel, or that refuses a checkout.

The tests run the whole command against a simulated store, with signals, kills, a frozen worker, a
full disk, lost and stalled replies and hung TLS handshakes. They also run it against the demo store
in real time, and with too few file descriptors. No test uses real TLS.
