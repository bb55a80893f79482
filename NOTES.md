# Notes

## Rules that must always hold
1. The rate that I'm given is the highest one that was really run and met every target.
2. A level that the worker couldn't generate in full never passes.
3. A slow store can't hide. Visits start on the timetable whatever it does, delay counts from when a
   request was due, and timeouts stay in the statistics.
4. Every test order that the worker learns of is canceled or listed for cleanup, with its account,
   even after a kill, and nobody else's order is canceled. None is canceled by a plan with another
   checkout than its line's. No order leaves the list on a 4xx in a run in which no cancel has worked,
   and a sign-in isn't a cancel.
5. My store gets no more than I allowed. The search keeps to my rates and my number of levels, stops
   on heavy errors, and starts no level until the store has recovered from the last.
6. Each shopper uses their own cart.
7. A step that met its targets is never blamed for missing them.
8. No two open visits have the same account, and no request carries another visit's or account's
   cookies or values.
9. No secret is printed or written to the cleanup list. The secrets are cookies' values and, at any
   length, an account's columns other than its id and whatever sign-in steps keep. There are two
   exceptions. A cookie's value of under 8 bytes isn't a secret. And a cart's id that's also a cookie
   is still listed, and shown in an invalid path.
10. A failed trial's `Request:` and `Reply:` lines are about the same request as the line above them.
    Whatever the store answers, they add two lines at most, and the store gets no request for them.

## Other rules
These are the ones that neither SPEC.md nor README.md gives.

### Visits
- A visit stops at its first failed request. A redirect is a failure, as is a reply over 16 MiB.
- Shoppers share connections. One is reused if it's been idle for up to 4 s, but for a POST or PATCH
  only up to 1 s, unless the store's `Keep-Alive` header has a timeout. None is kept if that timeout is
  under 5 s. If the store closes one just as a request is sent, that request has failed.
- A TLS handshake times out after 10 s, even if `timeout_ms` is longer.
- Nothing is kept from a reply that isn't UTF-8, or that repeats a name in an object.
- A body's string that's just `${name}` becomes a number if the store sent a number.
- A later cookie replaces an earlier of the same name. A `Max-Age` of 0 or less removes one, as does a
  past `Expires` with no `Max-Age`. That's judged as it arrives, so none runs out during a visit. Other
  attributes are ignored, as are those two if they can't be read. A cookie is ignored if it has no `=`
  or no name, has a control character or isn't UTF-8.
- Each visit, including trial and recovery ones, takes the account that's been free longest, at first
  in the file's order.

### Levels
- A warm-up lasts at least as long as a visit's pauses. A level measures the visits that are due in
  its measuring time, and keeps the load up until they've all ended. It doesn't pass if a signal
  stopped its load before then.
- The percentile is by nearest rank, over all of a step's measured requests, including failed ones.
- A level ends at the worker's first shortfall, even in the warm-up, and the search goes on below that
  rate. A visit that's late by more than `max_lag_ms` when a measured one ends is a shortfall too.
- Overdue requests include the warm-up's, and on a tie the earlier step is named. They're also counted
  when ports or memory to connect run out, as the worker can't tell that from descriptors. If open
  visits and accounts run out together, the level's line names `max_open_visits`.
- Being too busy is a shortfall only once a request is slow or times out, so a busy worker's level can
  still pass, or miss on errors. Its idle time is read as each request ends, and the second runs from
  the latest reading that's at least that old. If the next visit is late by then, that's the reason given.
- Heavy errors outrank any shortfall, as rule 5 needs. Checkouts are waited for after a level has
  ended, so ones that then time out can still be heavy errors, with no overdue count. Each step has its
  own stretches, which end as soon as they have `over_s` and `min_requests`. So failures that are split
  between two stretches, or spread over several steps, may not count.
- Recovery visits have a second's pause between them.

### Orders and their list
- A request that places an order is always waited for, even after Ctrl-C. A second Ctrl-C ends the
  program at once, and leaves the list for `cleanup`.
- A checkout with no id that was never sent, or got a 4xx or a 503 with Retry-After, is taken to have
  placed nothing and isn't listed, though not after a 408 or a 499. Any other with no id, as when it
  times out, is listed as unconfirmed. So is one with an id in an error's body, which is never canceled.
- The list is only synced between levels and at the end. A power cut can lose the lines since then, or
  the whole file if it's since been edited. A damaged line is kept and reported.
- Whenever a run lists an order or takes one off, it checks that the file is the same one, with the
  size and time that it left. Orders are listed even while no file descriptor is free, but a file that's
  moved away then is only missed once one is. A deleted folder is made and locked again. If another run
  has taken it by then, or no descriptor is free to undo an edit, the list can't be written.
- If the list can't be written, no more orders are placed and the search is aborted. If it can't be
  saved at the end, it's printed.
- Only one run at a time can use a folder of orders.

### Canceling
- A search cancels only its own orders, and `cleanup` those of any run. Each makes up to three passes,
  5 s apart.
- A pass first signs in for its accounts, and then cancels. It does each 16 at a time, in a random
  order, and gives up on the rest if all 16 time out. If it gives up on signing in, it still cancels for
  those that have signed in. A request that runs out of time partway through its reply has timed out,
  whatever its status.
- A 4xx in `already_canceled_statuses` is believed if any cancel of the same run, earlier or later, gets
  a status below 400 that confirms it. Until then the order stays listed as placed, and is tried in each
  pass. In a search, the trial's cancel is that one, and none is believed if the search ends before it
  has a level to report. Those statuses never apply to a sign-in.
- Checkouts are compared letter for letter, with any query, and a method that's left out is `GET`. A
  plan with no `cancel` still counts the orders that it skipped, and one with no checkout skips every
  line that has one.
- A sign-in for canceling starts with no cookies, skips pauses, and has the `${visit}` of any of its
  orders. Orders with no account share one, with no columns.
- An order whose sign-in fails is tried again in the next pass. One whose account wasn't supplied isn't
  retried or waited for. "Couldn't sign in" counts the orders that are left whose account is missing,
  or whose latest sign-in failed or was given up on.
- If a listed value has the name of a column, or of something that a sign-in step keeps, as a token
  in an older list may, the cancel uses the new value.

### A failed trial's lines
- A path's `#fragment` isn't sent, so it isn't shown. A checkout that's held back because the list
  can't be written gets neither line, and a reply over 16 MiB gets no line.
- The control characters that a reply's line shows as spaces are U+0000 to U+001F, U+007F to U+009F,
  and the line and paragraph separators. Its 200 characters are counted before secrets are hidden.
- The secrets that those lines hide are every account's and every trial visit's, even one that's since
  been replaced or removed. A cookie's 8 bytes are counted as `Set-Cookie` has its value, with any
  quotes and escapes. In the path, a value that holds a secret stays as `${name}`, even a cart's id, but
  the account's id and `${visit}` are always filled in.

### Inputs
- Rates go up to 60,000,000 a minute, and a setting in seconds up to a day, as do a visit's pauses
  in all.
- The accounts' file is UTF-8 with commas. Blank lines are skipped, and cells aren't trimmed. It's
  refused if it has no accounts, a row of the wrong length, an empty or repeated id or column name, or
  a column named `visit`, `order` or anything that a step keeps.
