# Reviews

## 2027-01-08, at 93aac1c

I read the program and ran its build against scripted stores on the loopback address. I tried:
- failed trials, with odd statuses, bodies, headers, paths, ids, cookies and addresses, replies at 200
  characters and at 16 MiB, and secrets under a dozen kinds of escaping
- Ctrl-C, a kill, a closed terminal, a frozen worker, full output and two runs at once
- a cleanup list that's cut short, linked or edited, and checkouts and cancels that fail or stall
- both demo plans, 4,000 open requests, and cleanups of 200,000 orders (4 s) and 50,000 accounts (2 s).

I didn't try real TLS. Apart from secrets, I found no fault in the `Request:` and `Reply:` lines.

### Bugs, worst first

Unless it says otherwise, the plan has the steps cart, add and checkout, a `cancel`, and a
`timeout_ms` of 1000.

1. **Orders are lost without warning if the list is edited during a level, and the run is then killed.**
   - Input: the list has an earlier run's `unconfirmed` line, for visit `old-1`. Search at 600 visits a
     minute with no warm-up and `measure_s` 5. After 1 s, delete that line, as README.md advises:
     `sed -i /old-1/d test-orders/cleanup.jsonl`. After 3 s more, `kill -9` the search. Run `cleanup`.
   - Right: all 41 orders are canceled or listed, "even after a kill" (rule 4). They are without the
     edit. Nothing tells the user to leave the file alone during a run.
   - Got: "Canceled 10 test orders. Nothing is left to clean up.", exit code 0, and 31 orders open in
     the store. Without the kill no order is lost, but the deleted line comes back.
2. **A cookie's value is printed and listed if a step also keeps it.**
   - Input: `POST /carts` answers `{"id": "9f8e7d6c5b4a39281706f5e4"}`, and sets the cookie `cart` to the
     same. (a) Add's path is `/carts/${cart}/items?q=blue mug`. (b) The path is valid, and there's no `cancel`.
   - Right: no cookie is printed or listed (rule 9), and README.md says that both can be shared. The
     `Request:` line does hide such a value. In (b) the rule clashes with listing an order's cart, so
     the owner has to say which wins.
   - Got: (a) `… step add: /carts/9f8e7d6c5b4a39281706f5e4/items?q=blue mug isn't a valid path`.
     (b) The list has `"cart":"9f8e7d6c5b4a39281706f5e4"`.
3. **A password that's repeated whole, with URL and JSON escapes, is printed.**
   - Input: an account's password is `correct horse!`. A sign-in step gets a 400 with
     `{"got":"p=correct\u002Bhorse%21"}`, which is the password form-encoded, in JSON that escapes `+`.
   - Right: `Reply: {"got":"p=***"}`, by rule 9 and README.md's "with JSON, URL or HTML escapes".
   - Got: the body as it came. A password with a space, `&` and `"` also showed when it was form-encoded
     twice, as in a `?next=` link, or JSON-escaped three times.
4. **Canceling doesn't give up on a store whose replies stall partway.**
   - Input: `cleanup` of 640 placed orders. Each cancel gets a 503's headers and part of its body, and
     then nothing.
   - Right: 48 requests in 13 s, as when the store sends nothing. "A pass ends if all 16 time out"
     (NOTES.md), and "running out of time, even partway through a reply, is a timeout" (README.md).
   - Got: 1,920 requests in 130 s, which would be 20 minutes at the default timeout. No order was lost.

### For the owner to decide

I saw each of these. README.md or NOTES.md allows or names most of them, but they could hurt a user.

Orders can stay open while the report says "Nothing is left to clean up":
- A store that refuses a cancel with a 200 and `{"errors": […]}`, as GraphQL does, kept 11 orders of 11.
  So did one that redirects to its sign-in page, with 302 in `already_canceled_statuses`.
- With 404 in that list, a store that saves each order 0.5 s after its reply kept 5 of 11.
- A checkout that places an order, and answers 402, 409 or 429 with no id, isn't listed.

A report that "you can share" can hold a credential:
- A sign-in's 200 shows its live token if the body isn't quite JSON and has a space, as with a PHP
  warning or `)]}'` before it, or a `NaN` in it. So does a token that isn't where the plan says, if it's
  written `JWT …` or `bearer …`, or comes in a 302. README.md's warning covers none of these.
- If a step keeps `Bearer abc…` and the store repeats just `abc…`, it's shown. So is a password whose
  `'` comes back as `\'`, and a key that's written in the plan's own `Authorization` header.
- An accounts file with semicolons and a repeated row gets "line 3 repeats the id a@x;hunter2".

The report can mislead:
- With a cookie `items_in_cart=1` and the cart `c13`, the ticket's own example becomes
  `POST /carts/${cart}/items` and `quantity must be at least ***`.
- At 30 visits a minute, freezing the worker for 0.5 s made a 100 ms reply count as 502 ms. The level
  failed, and the store's step was blamed.
- A path such as `/s?q=café` is refused with "its address isn't a whole http or https one that the
  program chose. For one from data, use web.send_public…", which a user can't act on.
- If a plan sends `Accept-Encoding: gzip`, the reply isn't unpacked, so its line is unreadable.
