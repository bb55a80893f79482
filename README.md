# capacity

Finds how many shoppers a test store can serve. It starts scripted visits on a fixed timetable,
measures each level of load after a warm-up, and raises or lowers the rate until it has the highest
one that meets your targets. Between levels it cancels its orders and waits for the store to recover.

## Try it

    stet build    # writes tmp/main
    python3 demo/store.py 8080 &
    tmp/main search demo/plan.json --store http://127.0.0.1:8080

It takes about a minute, prints a table for each level, and ends much like this:

    The search has narrowed to the plan's precision.
    Best passing rate: 1,237 visits a minute
    First step to suffer: checkout, at 1,293 visits a minute
    Canceled 692 test orders.
    Nothing is left to clean up.

Of the steps that miss their targets, the first to suffer is the one that first has more slow or
failed requests than it's allowed. That counts every request that ends after the warm-up, so the
order in which steps slowed during the warm-up isn't seen.

Ctrl-C ends the load, cancels the orders and reports what was found so far. Orders that may still be
open are listed in test-orders/cleanup.jsonl, or in the folder that `--orders` names. To cancel those
that an earlier run left:

    tmp/main cleanup demo/plan.json --store http://127.0.0.1:8080

An `unconfirmed` line is a checkout that got no clear answer. Look its cart up in the store, and then
delete the line. **Edit the list only between runs.** If the file is replaced, changed or deleted
during one, the run puts its whole list back as soon as it next lists anything, which undoes the edit.
That takes a few free file descriptors. Without them, it may stop the search, and save the list at the end.

Each line has the method and path of the step that placed its order, as the plan writes them:
`"checkout": "POST /carts/${cart}/checkout"`. `cleanup` sends nothing for an order whose checkout
isn't its plan's, and leaves it listed:

    Skipped 10 orders that another plan placed.

**Plans with the same checkout and different cancels need their own `--orders` folders.** A line from
an older version has no `checkout`, so any plan cancels it.

A 4xx can't tell a wrong cancel from an order that has gone. So `cleanup` believes one that's in
`already_canceled_statuses` only if some cancel works in the same run. Otherwise those orders stay
listed, and it says:

    No cancel has worked, so already_canceled_statuses wasn't believed.

That's also the answer for a list whose orders have all gone. Check the plan's `cancel`, and if it's
right, delete those lines.

The exit code is 0 if a rate passed, 1 if none did, 2 if it couldn't start, and 3 if it was aborted.
It's 4 in place of 0, 1 or 3 if anything is left on the cleanup list.

## The plan

[demo/plan.json](demo/plan.json) is a whole one. Each of its `steps` has a `name`, a `request` and a
`target_ms`, and may have a `pause_ms` before it. A request has a `path`, and may have a `method`,
`headers` and a JSON `body`. It succeeds if it gets a 2xx with all that its step keeps.

`"keep": {"cart": "cart.id"}` takes a value from a step's JSON reply, and later requests use it as
`${cart}`. `${visit}` is a unique id for the visit. **The step that places an order has to keep its
id as `order`,** or the order isn't tracked. A request may have an `Authorization` header, but one
with a `Cookie` or `Host` header can't be sent.

Each visit starts with no cookies. It keeps those that its replies set, by name alone, and sends them
all with its later requests. **A cancel never has its visit's cookies,** only those of its own sign-in.

| Setting | Default | Meaning |
|-|-|-|
| `visits_per_minute`: `start`, `max`, `min` | needed, needed, 1 | The first level's rate, and the range. Trial and recovery visits go one at a time, whatever these are |
| … `growth_percent`, `precision_percent`, `max_levels` | 50, 5, 12 | The rate grows by this much until a level fails, or halves until one passes. The gap is then bisected until it's this narrow |
| `cancel` | none | The request that cancels `${order}`. Without it, orders are only listed |
| `already_canceled_statuses` | none | Statuses besides 2xx that mean an order is gone, such as `[409]`. A 4xx is believed only in a run in which a cancel has worked, and never of a search's trial |
| `targets`: `percentile`, `max_error_percent` | 95, 1 | In every step, this share of requests has to be within its target, and at most this share may fail |
| `level`: `warm_up_s`, `measure_s` | 10, 30 | How long each part of a level lasts |
| `timeout_ms` | 10000 | The limit for each request |
| `recovery`: `rest_s`, `healthy_visits`, `max_wait_s` | 10, 3, 120 | After the rest, this many single visits in a row have to meet every target, or the search is aborted |
| `heavy_errors`: `percent`, `over_s`, `min_requests` | 50, 2, 10 | Errors are heavy if this share of one step's requests fail, in a stretch of at least this time and this many. Stretches don't overlap, so a short burst may not count |
| … `abort` | `"search"` | With `"level"`, the search goes on at a lower rate |
| `worker`: `max_lag_ms`, `max_open_visits` | 100, 10000 | A level isn't generated in full if a request leaves later than this, or a visit finds this many open |

Each open request needs a file descriptor, so raise `ulimit -n` for high rates.

The worker runs on one core, and replies wait to be read if it can't keep up, as with large ones that
have a `keep`. **It's too busy if it was idle for less than 10% of the last second.** If a request
misses its target then, the level ends, and no step is blamed:

    Level 3, 9,000 visits a minute: not generated in full, as the worker was too busy

The rule doesn't see a shorter burst of work, or anything until a second after a level's first reply.
Short of its limit, the worker's time still counts in the delays, at roughly 2 ms for each MB that it
keeps a value from. So leave room for that in a tight target.

A store that hangs can use up the worker's open visits, accounts or file descriptors. So a level that
ends that way counts its overdue requests: those that are still open, and longer past their due time
than their step's target. If the lowest level that didn't pass had any, the report has this in place
of "The store may serve more":

    The store may be the limit: add had overdue requests at 1,200 visits a minute.

That's a hint, since one overdue request is enough for it.

## When the trial fails

Before any load, a search tries up to three single visits. If they all fail, it shows the last one's
failed request, and the first 200 characters of the reply, on one line:

    Aborted: the trial visit failed at step add: status 422
      Request: POST /carts/c3/items
      Reply: {"error": "quantity must be at least 1"}

There's no `Reply:` unless a whole one came, and neither line for a request that can't be written, as
with an invalid path. Secrets are hidden, as `${token}` in the path and `***` in the reply.

## Signing in

With the demo store running, as above:

    tmp/main search demo/signed-in.json --store http://127.0.0.1:8080 --accounts demo/accounts.csv

`--accounts` is a CSV file with a header row, which a spreadsheet saves as "CSV UTF-8". Its first
column is the account's id. Each column is a text, such as `${password}`, for any step or the cancel.

A step with `"sign_in": true` is measured like any other. Such steps come first, and can't keep
`order`. In [demo/signed-in.json](demo/signed-in.json), `login` gets a cookie and keeps a `token`,
which the other steps and the cancel send as `Authorization: Bearer ${token}`.

**How many accounts a rate needs.** A visit holds its account until it ends. So you need more than the
visits a minute, times a visit's length in seconds with its pauses, over 60. At 1,200 a minute, visits
of 3 s need more than 60. Allow for the slowest visits, with every step at its target or beyond. If
all are in use when a visit is due, the level ends:

    Level 1, 1,200 visits a minute: not generated in full, as no account was free

Only its own customer can cancel an order, so each pass of canceling runs the sign-in steps once for
each account that has orders. Give `cleanup` the accounts too. If an order's sign-in fails, or its
account isn't in the file, it stays listed, and the report says:

    Couldn't sign in for 3 orders.

You can share the report and the cleanup list. A line has its account's id, and what steps other than
sign-in steps kept. Cookies, the other columns and what sign-in steps keep are never printed or
listed. So keep a token in a sign-in step, and in no other. There are two exceptions:
- A cookie's value of under 8 bytes isn't a secret. The others are secrets at any length.
- A cart's id that's also a cookie is still listed, and shown in an invalid path.

A failed trial's `Reply:` is just `***`, or `(empty)`, if a sign-in step got a status below 400. Any
other reply is in the store's own words. A secret is hidden there if it's repeated whole, as it is or
under **up to two layers** of JSON, URL, form or HTML escaping, in any mix. Read that line before you
share it if your store might escape a secret three times, shorten it, put a stray `%` or `\` just before
an escaped one, or encode it another way, such as in base64.

## What's proved

The numbers are those of the rules in NOTES.md. The proofs say what may happen, and in what order.
For every rule, these parts are only tested:
- that the search goes on to run its levels, visits and requests at all
- reading values from replies, and filling them into requests
- the printed report, with its names, counts, medians and percentiles.

[REVIEWS.md](REVIEWS.md) lists gaps that the rules leave open.

1. **The result.** The best rate is the highest that was run and passed. Each new rate is above all
   that passed and below all that failed. A level passes exactly when the worker didn't fall short
   (rule 2), errors weren't heavy, its full number of measured visits ended, and each step met its
   targets. The first step to suffer comes from the lowest rate at which the store failed. It's the
   first there to have heavy errors. Or else, of the steps that missed their targets, it's the first to
   have too many slow or failed requests after the warm-up. *Only tested:* exit codes 0 to 3.
2. **A level in full.** The worker falls short if a request leaves more than `max_lag_ms` late or
   can't be sent, if a visit finds too many open or no account free, or if a request is slow while the
   worker is judged too busy. That level can then never pass, or be said to have missed its targets.
   When the worker runs out of visits, accounts or descriptors, it counts exactly the overdue ones
   among the requests that it has noted as open, and names the step with the most. *Only tested:*
   starting each visit, that a level can't pass once its load has stopped, which requests are noted as
   open at that moment, recognizing a lack of descriptors, and judging from its idle time that the
   worker is too busy.
3. **A slow store.** Visit n is due n / rate minutes into its level, and the timetable skips none. A
   later step is due when the one before it has ended and its pause is over. A delay runs from when
   the request was due until it has ended, and a visit counts as ended only if all its requests were
   recorded. A step that runs out of time, even partway through its reply, has timed out. A measured
   timeout counts as both slow and failed. The HTTP client is told to send each request once, and not
   to limit the rate or the connections. *Only tested:* that waits really last until the due time,
   that open visits don't hold up new ones, and that the warm-up covers a visit's pauses.
4. **Orders.** A checkout is sent at most once, and only after it's been listed with its account and
   its plan's `checkout`. An order's id is listed once it's been read. The orders considered for
   canceling are exactly those listed as placed at this store, and in a search just those that carry the
   run's id. None gets a cancel if its line has another `checkout` than the plan's. Canceling takes an
   order off the list only on a status that confirms it, and only once some cancel of that run has got a
   status below 400. A sign-in doesn't count. A cancel that runs out of time, even partway through its
   reply, counts as unanswered. A search makes a pass of canceling between levels and at its end. Unless
   a signal ends it, its exit code is 4 exactly when something is still listed.
   **These proofs are about the list in memory. That its file has every order after a kill or an edit is
   only tested.** *Also only tested:* working out a plan's `checkout`, that there's no sign-in for
   another plan's order and none of its own is skipped, listing an order as placed and not as
   unconfirmed, that no level runs until the trial's order is canceled, when a pass goes on or gives up,
   believing a 4xx once a cancel has worked, that every pass uses the run's id, and that runs and visits
   have different ids.
5. **Your limits.** No level is outside the plan's rates or beyond its number of levels. The first
   follows a trial visit whose every step succeeded. Each later one follows `healthy_visits` visits in
   a row whose every step succeeded within its target. Errors are heavy exactly when the plan's share
   of one step's requests in a stretch failed or timed out. No more visits then start, and no level
   follows unless the plan says so. *Only tested:* the length of the rest, giving up on a recovery, and
   stopping the visits that the timetable had already released.
6. **Carts.** Carrying each shopper's cart from step to step is only tested.
7. **Blame.** A step that's blamed for missing its targets did miss them, in its own measured requests.
8. **Accounts.** The timetable gives each visit an account that no other holds, and the visit gives it
   back only when it has ended, however it ended. A visit starts with no cookies, and keeps to one
   account. An order is canceled with its own listed values, after a successful sign-in for its own
   account. *Only tested:* that a visit starts with the account that it was given, that no visit is
   still open when a level frees all the accounts, whose turn is next, and that a request carries the
   right account's columns and cookies.
9. **Secrets.** A visit lists no value but `${visit}` and those kept by steps other than sign-in steps.
   That goes by name, so a cart's id is listed even if it's also a cookie's value. The text that's picked
   for a sign-in's reply with a status below 400 is just `***` or `(empty)`. **Otherwise, that no secret
   is printed is only tested,** whether in a failed trial's lines or in the reason for refusing a request
   or the accounts' file.
10. **A failed trial.** A trial makes three visits at most, and a failure is shown without any further
    request. The request that's picked to be shown is the one on which the last visit failed, and none
    is picked if that one was invalid or held back. It has a reply exactly when a whole one came, of up
    to 16 MiB. The reply's text has no carriage return or line feed. *Only tested:* what the two lines
    say, including the cut at 200 characters and the other control characters.

The plan's ranges are checked when it's read. The clock, the runtime's count of idle time, and what
the HTTP client says happened to a request, are taken on trust. So is a status that refuses a checkout
or confirms a cancel: a cancel that gets a 200 counts as done, even if its body has an error.

The tests run the whole command against a simulated store, with signals, kills, a frozen worker, a
full disk, an edited list, lost and stalled replies and hung TLS handshakes. They also run it in real
time: against the demo store, with too few file descriptors, and with more 4 MB replies than it can
read. No test uses real TLS.
