# Notes

## Open questions
- A worker that's too busy can make requests time out. That ends the level, but the open checkouts are
  still waited for, and their timeouts can add up to heavy errors. Rule 5 wins, so the search stops and
  names that step. Should those timeouts be left out?

## Rules that must always hold
1. The rate that I'm given is the highest one that was really run and met every target.
2. A level that the worker couldn't generate in full never passes.
3. A slow store can't hide. Visits start on the timetable whatever it does, delay counts from when a
   request was due, and timeouts stay in the statistics.
4. Every test order that the worker learns of is canceled or listed for cleanup, with its account,
   even after a kill, and nobody else's order is canceled. None is canceled by a plan with another
   checkout than its line's. No order leaves the list on a 4xx in a run in which no cancel has worked,
   and a sign-in isn't a cancel.
5. My store gets no more than I allowed. The search keeps to my rates and my number of levels, stops
   on heavy errors, and starts no level until the store has recovered from the last.
6. Each shopper uses their own cart.
7. A step that met its targets is never blamed for missing them.
8. No two open visits have the same account, and no request carries another visit's or account's
   cookies or values.
9. No secret is printed or written to the cleanup list. The secrets are cookies' values and, at any
   length, an account's columns other than its id and whatever sign-in steps keep. There are two
   exceptions. A cookie's value of under 8 bytes isn't a secret. And a cart's id that's also a cookie
   is still listed, and shown in an invalid path.
10. A failed trial's `Request:` and `Reply:` lines are about the same request as the line above them.
    Whatever the store answers, they add two lines at most, and the store gets no request for them.

## Other rules
- Before any load, one of three trial visits has to succeed, and its order has to be canceled if the
  plan has a `cancel`. Otherwise the search is aborted.
- If all three fail, the report shows the last one's failed request, and its reply if a whole one
  came. A path's `#fragment` isn't sent, so it isn't shown. A checkout that's held back because the
  list can't be written gets neither line, and a reply over 16 MiB gets no line.
- The control characters that a reply's line shows as spaces are U+0000 to U+001F, U+007F to U+009F,
  and the line and paragraph separators. Its 200 characters are counted before secrets are hidden.
- The secrets that those lines hide are every account's and every trial visit's, even one that's since
  been replaced or removed. In the path, a value that holds one stays as `${name}`, even a cart's id,
  but the account's id and `${visit}` are always filled in.
- A cookie's 8 bytes are counted as `Set-Cookie` has its value, with any quotes and escapes.
- A later step is due when the step before it has ended and its own pause is over.
- A visit stops at its first failed request. Redirects count as failures, and a failed request is
  never sent again. Shoppers share connections, which are reused if they've been idle for up to 4 s.
  If the store closes one just as a request is sent, that request has failed.
- A warm-up lasts at least as long as a visit's pauses. A level measures the visits that are due in
  its measuring time, and keeps the load up until they've all ended.
- The percentile is by nearest rank, over all of a step's measured requests, including failed ones.
- The first step to suffer is taken from the lowest rate at which the store failed. There it's the
  step with heavy errors. Or else, of those that missed their targets, it's the one that first had
  more slow or failed requests than its measured ones allow it. That counts every request that ends
  once the measuring time has begun, whichever visit it belongs to.
- A level ends at the worker's first shortfall, even in the warm-up. No step is blamed for it, and the
  search goes on below that rate.
- If that shortfall is of open visits, accounts or file descriptors, the level's line counts the
  requests that are overdue at that moment, including the warm-up's. It names the step with the most,
  or the earlier on a tie. Running out of ports or of memory to connect counts too, as the worker
  can't tell them from descriptors. If open visits and accounts run out together, it names
  `max_open_visits`.
- Heavy errors outrank any shortfall, even being too busy, as rule 5 needs. Checkouts are waited for
  after a level has ended, so ones that then time out can still be heavy errors, with no overdue count.
- A visit that's late by more than `max_lag_ms` when a measured one ends is a shortfall too. A
  level doesn't pass if a signal stopped its load before its last measured visit had ended.
- Being too busy is a shortfall only once a request is slow or times out, so a busy worker's level can
  still pass, or miss on errors. Its idle time is read as each request ends, and the second runs from
  the latest reading that's at least that old. If the next visit is late by then, that's the reason given.
- If the worker freezes while nothing is due, a reply's wait may count against the store.
- Heavy errors abort the whole search, unless the plan chooses the level.
- Heavy errors are judged by step, on stretches that don't overlap. Each ends as soon as it has
  `over_s` and `min_requests`, so a burst that's split between two may not count, and nor may
  failures that are spread over several steps.
- Trial and recovery visits go one at a time, whatever the plan's rates. Recovery visits have a
  second's pause between them.
- A request that places an order is always waited for, even after Ctrl-C. A second Ctrl-C ends the
  program at once, and leaves the list for `cleanup`.
- A checkout with no clear answer, as when it times out, is listed as unconfirmed, with its cart.
- A checkout with no id that was never sent, or got a 4xx or a 503 with Retry-After, is taken to have
  placed nothing and isn't listed, though not after a 408 or a 499. An id in an error's body is listed
  as unconfirmed, and never canceled.
- A search believes a 4xx in `already_canceled_statuses` once its trial's cancel has worked, even from
  a store that's yet to save the order. It believes none if it ends before it has a level to report.
- `cleanup` believes such a 4xx if any cancel of the same run gets a status below 400 that confirms
  it, earlier or later. Until then the order stays listed as placed, and is tried in each pass.
- A search cancels only its own orders. `cleanup` cancels those of any run whose store had exactly
  the same address, unless they have another checkout. Each makes up to three passes, 5 s apart, and
  16 orders at a time, in a random order. A pass ends if all 16 time out. A cancel or sign-in that runs
  out of time partway through its reply has timed out, whatever its status.
- Checkouts are compared letter for letter, with any query, and a method that's left out is `GET`. A
  plan with no `cancel` still counts the orders that it skipped, and one with no checkout skips every
  line that has one. A line with no `checkout` never gains one.
- In each pass, the worker first signs in once for each account that has orders to cancel, 16 at a
  time and in a random order. If all 16 time out, it gives up on the rest for that pass, and cancels
  for those that have signed in. A sign-in starts with no cookies, skips pauses, and has the
  `${visit}` of any of its orders. Orders with no account share one, with no columns.
- An order whose sign-in fails gets no cancel, and is tried again in the next pass. One whose account
  wasn't supplied gets none either, and isn't retried or waited for. "Couldn't sign in" counts the
  orders that are left whose account is missing, or whose latest sign-in failed or was given up on.
  `already_canceled_statuses` never applies to a sign-in.
- If a listed value has the name of a column, or of something that a sign-in step keeps, as a token
  in an older list may, the cancel uses the new value.
- The list survives a kill at any time, but is only synced between levels and at the end. A power
  cut can lose the lines since then, or the whole file if it's since been edited. A damaged line is
  kept and reported.
- Whenever a run lists an order or takes one off, it checks that the file is the same one, with the
  size and time that it left. If not, it writes its whole list again. A deleted folder is made and
  locked again, and if another run has taken it by then, the list can't be written.
- Orders are still listed while no file descriptor is free. But undoing an edit takes some, so after an
  edit then, the list can't be written. A file that's moved away then is only missed once one is free.
- If the list can't be written, no more orders are placed and the search is aborted. If it can't be
  saved at the end, it's printed.
- Only one run at a time can use a folder of orders.
- Each visit, including trial and recovery ones, takes the account that's been free longest, at first
  in the file's order, and holds it until it ends, however it ends.
- The accounts' file is UTF-8 with commas. Blank lines are skipped, and cells aren't trimmed. It's
  refused if it has no accounts, a row of the wrong length, an empty or repeated id or column name, or
  a column named `visit`, `order` or anything that a step keeps.
- Cookies go by name alone, and a later value replaces an earlier. A `Max-Age` of 0 or less removes
  one, as does a past `Expires` with no `Max-Age`. That's judged as it arrives, so none runs out
  during a visit. Other attributes are ignored, as are those two if they can't be read.
- A cookie is malformed, and ignored, if it has no `=` or no name, has a control character or isn't
  UTF-8.
- Nothing is kept from a reply that isn't UTF-8, or that repeats a name in an object.
- A TLS handshake times out after 10 s, even if `timeout_ms` is longer.
- A body's string that's just `${name}` becomes a number if the store sent a number.
- Rates go up to 60,000,000 a minute, and a setting in seconds up to a day, as do a visit's pauses
  in all. A reply over 16 MiB is a failure.
