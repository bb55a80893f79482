# capacity

Finds how many shoppers a test store can serve. It starts scripted visits on a fixed timetable,
measures each level of load after a warm-up, and raises or lowers the rate until it has the highest
one that meets your targets. Between levels it cancels its orders and waits for the store to recover.

## Try it

    stet build    # writes tmp/main
    python3 demo/store.py 8080 &
    tmp/main search demo/plan.json --store http://127.0.0.1:8080

It takes about a minute, prints a table for each level, and ends much like this:

    The search has narrowed to the plan's precision.
    Best passing rate: 1,237 visits a minute
    First step to suffer: checkout, at 1,293 visits a minute
    Canceled 692 test orders.
    Nothing is left to clean up.

Ctrl-C ends the load, cancels the orders and reports what was found so far. Orders that may still be
open are listed in test-orders/cleanup.jsonl, or in the folder that `--orders` names. To cancel those
that an earlier run left:

    tmp/main cleanup demo/plan.json --store http://127.0.0.1:8080

An `unconfirmed` line is a checkout that got no clear answer. Look its cart up in the store, and then
delete the line.

The exit code is 0 if a rate passed, 1 if none did, 2 if it couldn't start, and 3 if it was aborted.
It's 4 in place of 0, 1 or 3 if anything is left on the cleanup list.

## The plan

[demo/plan.json](demo/plan.json) is a whole one. Each of its `steps` has a `name`, a `request` and a
`target_ms`, and may have a `pause_ms` before it. A request has a `path`, and may have a `method`,
`headers` and a JSON `body`. It succeeds if it gets a 2xx with all that its step keeps.

`"keep": {"cart": "cart.id"}` takes a value from a step's JSON reply, and later requests use it as
`${cart}`. `${visit}` is a unique id for the visit. **The step that places an order has to keep its
id as `order`,** or the order isn't tracked. There are no cookies or sign-in.

| Setting | Default | Meaning |
|-|-|-|
| `visits_per_minute`: `start`, `max`, `min` | needed, needed, 1 | The first rate, and the range |
| … `growth_percent`, `precision_percent`, `max_levels` | 50, 5, 12 | The rate grows by this much until a level fails, or halves until one passes. The gap is then bisected until it's this narrow |
| `cancel` | none | The request that cancels `${order}`. Without it, orders are only listed |
| `already_canceled_statuses` | none | Statuses besides 2xx that mean an order is gone, such as `[409]` |
| `targets`: `percentile`, `max_error_percent` | 95, 1 | In every step, this share of requests has to be within its target, and at most this share may fail |
| `level`: `warm_up_s`, `measure_s` | 10, 30 | How long each part of a level lasts |
| `timeout_ms` | 10000 | The limit for each request |
| `recovery`: `rest_s`, `healthy_visits`, `max_wait_s` | 10, 3, 120 | After the rest, this many single visits in a row have to meet every target, or the search is aborted |
| `heavy_errors`: `percent`, `over_s`, `min_requests` | 50, 2, 10 | Errors are heavy if this share of one step's requests fail, over at least this time and this many |
| … `abort` | `"search"` | With `"level"`, the search goes on at a lower rate |
| `worker`: `max_lag_ms`, `max_open_visits` | 100, 10000 | A level isn't generated in full if a request leaves later than this, or a visit finds this many open |

Each open request needs a file descriptor, so raise `ulimit -n` for high rates.

## What's proved

- No level is outside the plan's rates or beyond its number of levels. None starts until the trial
  visit or the recovery check has succeeded, and none follows heavy errors unless the plan says so.
  Those checks themselves, and noticing heavy errors, are only tested.
- Given which levels passed, the best rate is the highest of them, and the next rate is above all
  that passed and below all that failed.
- A level passes just when no shortfall or heavy errors were noted, all its measured visits ended,
  and each step's counts meet the targets. A late request or a visit without room is noted as a
  shortfall, and a recorded timeout counts as both slow and failed. Timing the requests, and feeding
  them and each step's target into those counts, are only tested.
- An order's request is sent at most once, and only after the list has accepted a line for it. If
  an id was read from the reply, the list is then given it.
- Only orders that are listed as placed at this store are picked for canceling, and canceling takes
  one off the list only after a status that confirms it. The list's file is only tested.

The rest is tested too: the timetable, delay from the due time, carrying each shopper's cart, the first
step to suffer, and the report. The tests run the whole command against a simulated store, with
signals, kills, a frozen worker, a full disk and lost replies, and against the demo store in real time.
