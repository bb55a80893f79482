# capacity

`capacity` finds how many shoppers a test store can serve, and which step of shopping suffers first.
You write a plan, which gives the requests of one shopper's visit and a response target for each. The
program starts those visits on a fixed timetable, and raises or lowers their rate until it has the
highest one that meets your targets. It cancels the test orders that it places, and lists any that it
couldn't.

## Try it

You need Stet and Python 3. Paste these lines in the project's folder:

    stet build
    (python3 demo/store.py 8080 &) | head -n 1
    tmp/main search demo/plan.json --store http://127.0.0.1:8080

The first line builds the program as tmp/main. Its warning about "a host that check can't trace" is
expected, since the host comes from `--store`. The second line starts a demo store, and waits until
that is listening. The store stops by itself after 15 minutes.

The search takes about a minute. It prints a table for each level of load, and ends much like this:

    The search has narrowed to the plan's precision.
    Best passing rate: 1,237 visits a minute
    First step to suffer: checkout, at 1,293 visits a minute
    Canceled 692 test orders.
    Nothing is left to clean up.

## Searching your own store

Copy [demo/plan.json](demo/plan.json), change its steps to suit your store, and run:

    tmp/main search my-plan.json --store https://test.shop.example

Each open request needs a file descriptor, so raise `ulimit -n` first for high rates. Read the
[limits](#limits) before you rely on a result or share a report.

A search goes like this:
1. It tries a single visit, up to three times, and cancels that visit's order if the plan has a
   `cancel`. If that trial doesn't work, the search is aborted before any load.
2. It runs a level: a warm-up, and then a measuring time, at one rate. The level passes if every step
   meets its targets, and the worker, which is this program, kept to the timetable. A delay counts from
   when its request was due, timeouts stay in the statistics, and a failed request is never sent again.
3. It cancels the level's orders, waits for the store to recover, and runs the next level. The rate
   grows until a level fails, or halves until one passes. The gap between the two is then bisected.
4. It reports the best passing rate and the first step to suffer. Heavy errors abort it sooner.

Ctrl-C ends the load, cancels the orders and reports what was found so far.

The exit code is 0 if a rate passed, 1 if none did, 2 if it couldn't start, and 3 if it was aborted.
It's 4 in place of 0, 1 or 3 if anything is left on the cleanup list.

### Writing the plan

Each of a plan's `steps` has a `name`, a `request` and a `target_ms`, and may have a `pause_ms` before
it. A request has a `path`, and may have a `method`, `headers` and a JSON `body`. It succeeds if it
gets a 2xx with all that its step keeps.

`"keep": {"cart": "cart.id"}` takes a value from a step's JSON reply, and later requests use it as
`${cart}`. `${visit}` is a unique id for the visit. **The step that places an order has to keep its
id as `order`,** or the order isn't tracked. That step is the plan's checkout.

Each visit starts with no cookies. It keeps those that its replies set, by name alone, and sends them
all with its later requests. **A cancel never has its visit's cookies,** only those of its own sign-in.
A request may have an `Authorization` header, but one with a `Cookie` or `Host` header can't be sent.

| Setting | Default | Meaning |
|-|-|-|
| `visits_per_minute`: `start`, `max`, `min` | needed, needed, 1 | These are the first level's rate and the range. Trial and recovery visits go one at a time, whatever they are. |
| … `growth_percent`, `precision_percent`, `max_levels` | 50, 5, 12 | The rate grows by this much. The search ends when the gap is this narrow, or after this many levels. |
| `cancel` | none | This request cancels `${order}`. Without it, orders are only listed. |
| `already_canceled_statuses` | none | These statuses, such as `[409]`, mean that an order is gone, as a 2xx does. A 4xx is believed only in a run in which a cancel has worked, and never of a search's trial. |
| `targets`: `percentile`, `max_error_percent` | 95, 1 | In every step, this share of requests has to be within its target, and at most this share may fail. |
| `level`: `warm_up_s`, `measure_s` | 10, 30 | The two parts of a level last this long. |
| `timeout_ms` | 10000 | Each request has this time limit, which has to be above every target. |
| `recovery`: `rest_s`, `healthy_visits`, `max_wait_s` | 10, 3, 120 | After the rest, this many single visits in a row have to meet every target within this wait, or the search is aborted. |
| `heavy_errors`: `percent`, `over_s`, `min_requests` | 50, 2, 10 | Errors are heavy if this share of one step's requests fail, in a stretch of at least this time and this many. Stretches don't overlap, so a short burst may not count. |
| … `abort` | `"search"` | With `"level"`, heavy errors end just the level, and the search goes on at a lower rate. |
| `worker`: `max_lag_ms`, `max_open_visits` | 100, 10000 | A level isn't generated in full if a request leaves later than this, or a visit finds this many open. |

### Signing in

If your shoppers have to sign in, give the program their accounts. With the demo store still running:

    tmp/main search demo/signed-in.json --store http://127.0.0.1:8080 --accounts demo/accounts.csv

`--accounts` is a CSV file with a header row, which a spreadsheet saves as "CSV UTF-8". Its first
column is the account's id. Each column is a text, such as `${password}`, for any step or the cancel.

A step with `"sign_in": true` is measured like any other. Such steps come first, and can't keep
`order`. In [demo/signed-in.json](demo/signed-in.json), `login` gets a cookie and keeps a `token`,
which the other steps and the cancel send as `Authorization: Bearer ${token}`. **Keep a token in a
sign-in step, and in no other,** because what other steps keep isn't secret.

A visit holds its account until it ends. So you need more accounts than the visits a minute, times a
visit's length in seconds with its pauses, over 60. At 1,200 a minute, visits of 3 s need more than
60. Allow for the slowest visits, with every step at its target or beyond.

## Reading the report

### The first step to suffer

It's taken from the lowest rate at which the store failed. If a step had heavy errors there, it's that
one. Otherwise, of the steps that missed their targets, it's the one that first had more slow or failed
requests than it's allowed. That counts every request that ends after the warm-up, so the order in
which steps slowed during the warm-up isn't seen.

### A level that wasn't generated in full

Such a level ends early and never passes. Unless it also had heavy errors, no step is blamed for it,
and its line gives the reason:

    Level 1, 1,200 visits a minute: not generated in full, as no account was free
    Level 3, 9,000 visits a minute: not generated in full, as the worker was too busy

The worker runs on one core, and replies wait to be read if it can't keep up, as with large ones that
have a `keep`. It's too busy if it was idle for less than 10% of the last second, and the level ends if
a request misses its target then.

A store that hangs can use up the worker's open visits, accounts or file descriptors. So a level that
ends that way counts its overdue requests, which are those that are still open, and longer past their
due time than their step's target. If the lowest level that didn't pass had any, the report has this
in place of "The store may serve more":

    The store may be the limit: add had overdue requests at 1,200 visits a minute.

That's only a hint, since one overdue request is enough for it.

### A trial that failed

If all three trial visits fail, the report shows the last one's failed request, and the first 200
characters of the reply, on one line:

    Aborted: the trial visit failed at step add: status 422
      Request: POST /carts/c3/items
      Reply: {"error": "quantity must be at least 1"}

There's no `Reply:` unless a whole one came, and neither line for a request that can't be written, as
with an invalid path.

### Secrets

The report and the cleanup list are meant to be shared, within the [limits](#limits) below. They leave
out cookies' values, an account's columns other than its id, and whatever sign-in steps keep. There are
two exceptions:
- A cookie's value of under 8 bytes isn't a secret. The others are secrets at any length.
- A cart's id that's also a cookie is still listed, and shown in an invalid path.

A failed trial shows a secret as `${token}` in the path, and as `***` in the reply. If a sign-in step
got a status below 400, its whole reply is just `***`, or `(empty)`. Any other reply is in the store's
own words. A secret is hidden there if it's repeated whole, as it is or under up to two layers of JSON,
URL, form or HTML escaping, in any mix.

## Cleaning up

Orders that may still be open are listed in test-orders/cleanup.jsonl, or in the folder that `--orders`
names. A line has its account's id, and what steps other than sign-in steps kept. This cancels the
orders that earlier runs left:

    tmp/main cleanup demo/plan.json --store http://127.0.0.1:8080

An `unconfirmed` line is a checkout that got no clear answer. Look its cart up in the store, and then
delete the line. **Edit the list only between runs.** If the file is replaced, changed or deleted
during one, the run puts its whole list back as soon as it next lists anything, which undoes the edit.

Only its own customer can cancel an order, so give `cleanup` the `--accounts` too. Each pass of
canceling runs the sign-in steps once for each account that has orders. If an order's sign-in fails, or
its account isn't in the file, it gets no cancel and stays listed:

    Couldn't sign in for 3 orders.

Each line has the method and path of the step that placed its order, as the plan writes them, such as
`"checkout": "POST /carts/${cart}/checkout"`. `cleanup` sends nothing for an order whose checkout
isn't its plan's, and leaves it listed:

    Skipped 10 orders that another plan placed.

**Plans with the same checkout and different cancels need their own `--orders` folders.** A line from
an older version has no `checkout` and never gains one, so any plan cancels it.

A 4xx can't tell a wrong cancel from an order that has gone. So if no cancel works in a run, the
orders that got a 4xx in `already_canceled_statuses` stay listed:

    No cancel has worked, so already_canceled_statuses wasn't believed.

That's also the answer for a list whose orders have all gone. Check the plan's `cancel`, and if it's
right, delete those lines.

## Limits

**Orders can stay open and unlisted,** although the report says that nothing is left. That happens if:
- the store refuses a cancel with a 200, or with a redirect that's in `already_canceled_statuses`
- 404 is in that list, and the store saves an order only after its cancel has come
- a checkout places an order, and answers 402 or a similar refusal with no id.

**Cleaning up can miss orders, or be slow.**
- In the wrong folder, `cleanup` finds nothing left. It also needs the same `--store` address as the
  search, so `localhost` won't do for `127.0.0.1`.
- Cancels ignore `Retry-After`, and one that hangs holds up the rest until it times out.

**A result can mislead.**
- A step that gets a 200 with errors in its body succeeds.
- Wrong passwords in the accounts' file count against the store.
- A short level can pass while a backlog grows.
- A freeze of the worker can cap the search below that rate, or count against the store.
- `percentile` is written as 95, not 0.95. That is accepted too, and means under 1% of requests.
- Heavy errors outrank being too busy, so a busy worker's timeouts can abort the search and name a
  step. With 4 MB checkout replies at 12,000 a minute and a `timeout_ms` of 1000, a store that answered
  at once got "aborted on heavy errors at checkout". With the default timeout, the worker was named.
- The worker isn't found to be too busy in a burst of under a second, or until a second after a level's
  first reply. Its time still counts in the delays, at roughly 2 ms for each MB that it keeps a value
  from, so leave room for that in a tight target.

**A secret can be shown.**
- If an accounts' file has semicolons or no header, the reason for refusing it can show a password.
- A key that's written in the plan isn't hidden.
- A failed trial's `Reply:` can show one that the store escapes three times, shortens, or encodes
  another way, such as in base64. So can a stray `%` or `\` just before an escaped one.

**Some requests and replies aren't supported.**
- Paths must be percent-encoded, and gzip isn't unpacked.
- A private certificate authority needs `SSL_CERT_FILE`.
- HTTPS replies that end by just closing the connection are refused.

## What's proved and what's only tested

`stet prove` proves the claims in the source for every input, and `stet test --scripts` runs the tests.
The proofs say what may happen, and in what order. These jobs are only tested, whatever the rule:
- that the search goes on to run its levels, visits and requests at all
- reading values from replies, and filling them into requests
- the printed report, with its names, counts, medians and percentiles.

The headings below have the numbers of the rules in [NOTES.md](NOTES.md). What each says is proved,
unless it's said to be only tested.

### 1. The result
The best rate is the highest that was run and passed. Each new rate is above all that passed and below
all that failed. A level passes exactly when the worker didn't fall short, errors weren't heavy, its
full number of measured visits ended, and each step met its targets. The first step to suffer comes
from the lowest rate at which the store failed. It's the first there to have heavy errors. Or else, of
the steps that missed their targets, it's the first to have too many slow or failed requests after the
warm-up.

The exit codes 0 to 3 are only tested.

### 2. A level in full
The worker falls short if a request leaves more than `max_lag_ms` late or can't be sent, if a visit
finds too many open or no account free, or if a request is slow while the worker is judged too busy.
That level can then never pass, or be said to have missed its targets. When the worker runs out of
visits, accounts or descriptors, it counts exactly the overdue ones among the requests that it has
noted as open, and names the step with the most.

It's only tested that each visit starts, that a level can't pass once its load has stopped, and that
the right requests are noted as open at that moment. So are recognizing a lack of descriptors, and
judging from its idle time that the worker is too busy.

### 3. A slow store
Visit n is due n / rate minutes into its level, and the timetable skips none. A later step is due when
the one before it has ended and its pause is over. A delay runs from when the request was due until it
has ended, and a visit counts as ended only if all its requests were recorded. A step that runs out of
time, even partway through its reply, has timed out. A measured timeout counts as both slow and failed.
The HTTP client is told to send each request once, and not to limit the rate or the connections.

It's only tested that waits really last until the due time, that open visits don't hold up new ones,
and that the warm-up covers a visit's pauses.

### 4. Orders
A checkout is sent at most once, and only after it's been listed with its account and its plan's
`checkout`. An order's id is listed once it's been read. The orders considered for canceling are exactly
those listed as placed at this store, and in a search just those that carry the run's id. None gets a
cancel if its line has another `checkout` than the plan's.

Canceling takes an order off the list only on a status that confirms it, and only once some cancel of
that run has got a status below 400. A sign-in doesn't count. A cancel that runs out of time, even
partway through its reply, counts as unanswered. A search makes a pass of canceling between levels and
at its end. Unless a signal ends it, its exit code is 4 exactly when something is still listed.

**These proofs are about the list in memory. That its file has every order after a kill or an edit is
only tested.** These are only tested too:
- A plan's `checkout` is worked out rightly. None of its own orders is skipped, and there's no sign-in
  for another plan's.
- An order is listed as placed, and not as unconfirmed, once the store has accepted it.
- No level runs until the trial's order is canceled.
- A pass goes on or gives up when it should, and believes a 4xx once a cancel has worked.
- Every pass of a search uses the run's id, and runs and visits have different ids.

### 5. The load that you allowed
No level is outside the plan's rates or beyond its number of levels. The first follows a trial visit
whose every step succeeded. Each later one follows `healthy_visits` visits in a row whose every step
succeeded within its target. Errors are heavy exactly when the plan's share of one step's requests in a
stretch failed or timed out. No more visits then start, and no level follows unless the plan says so.

The length of the rest is only tested. So are giving up on a recovery, and stopping the visits that the
timetable had already released.

### 6. Carts
Carrying each shopper's cart from step to step is only tested.

### 7. Blame
A step that's blamed for missing its targets did miss them, in its own measured requests.

### 8. Accounts
The timetable gives each visit an account that no other holds, and the visit gives it back only when it
has ended, however it ended. A visit starts with no cookies, and keeps to one account. An order is
canceled with its own listed values, after a successful sign-in for its own account.

It's only tested that a visit starts with the account that it was given, that no visit is still open
when a level frees all the accounts, that the accounts take turns, and that a request carries the right
account's columns and cookies.

### 9. Secrets
A visit lists no value but `${visit}` and those kept by steps other than sign-in steps. That goes by
name, so a cart's id is listed even if it's also a cookie's value. The text that's picked for a
sign-in's reply with a status below 400 is just `***` or `(empty)`.

**Otherwise, that no secret is printed is only tested,** whether in a failed trial's lines or in the
reason for refusing a request or the accounts' file.

### 10. A failed trial
A trial makes three visits at most, and a failure is shown without any further request. The request
that's picked to be shown is the one on which the last visit failed, and none is picked if that one was
invalid or held back. It has a reply exactly when a whole one came, of up to 16 MiB. The reply's text
has no carriage return or line feed.

What the two lines say is only tested, including the cut at 200 characters and the other control
characters.

### What's taken on trust
The plan's ranges are checked when it's read. The clock, the runtime's count of idle time, and what
the HTTP client says happened to a request are taken on trust. So is a status that refuses a checkout
or confirms a cancel.

### The tests
The tests in src/end_to_end/ run the whole command against a simulated store, with signals, kills, a
frozen worker, a full disk, an edited list, lost and stalled replies and hung TLS handshakes. The
scripts in test/ run it in real time: against the demo store, with too few file descriptors, and with
more 4 MB replies than it can read. No test uses real TLS.
